#!/usr/bin/env python3
"""Runs a large tender through the built server.

It has 2,000 items, and ten bidders query one of them with as many rows as they may. Those rows have
long names that are all alike, which is the most work that matching can be given.
"""
import csv
import json
import os
import re
import subprocess
import time
import urllib.request
from pathlib import Path

URL = os.environ["URL"]
LOG = Path("server.log")
PASSWORD = "a long enough password"
ROWS = 300
PLACE = " ".join(first + second for first in "bcf" for second in "bcdfghjklm")


class Person:
    def __init__(self):
        self.opener = urllib.request.build_opener(urllib.request.HTTPCookieProcessor())

    def call(self, export, **arguments):
        headers = {"content-type": "application/json", "origin": URL}
        request = urllib.request.Request(f"{URL}/_calls/{export}", json.dumps(arguments).encode(), headers)
        started = time.monotonic()
        with self.opener.open(request, timeout=60) as reply:
            print(f"{export}: {time.monotonic() - started:.2f} s")
            return json.load(reply)


def wait_for(find):
    for _ in range(300):
        try:
            if found := find():
                return found
        except OSError:
            pass
        time.sleep(0.1)
    raise TimeoutError(LOG.read_text())


def issue_bill():
    estimator = Person()
    estimator.call("account/sign_in", email="eve@example.com", password=PASSWORD)
    details = {"title": "School", "client": "Council", "queries_close": "2999-01-01T12:00:00Z"}
    estimator.call("preparing/start", details=details)
    lines = [f"F1,Masonry,Brickwork,m2,A-1,{PLACE},1,10,,3"] * ROWS
    lines += [f"E{item},Roof,Deck,m2,A-2,Bay {bay},1,4,5" for item in range(1999) for bay in range(5)]
    estimator.call("importing/add_items", text="\n".join(lines))
    estimator.call("preparing/issue", seen=estimator.call("bill/whole")["items"])
    return estimator


def send_query(name):
    bidder = Person()
    account = {"name": name, "email": f"{name}@example.com", "password": PASSWORD}
    bidder.call("account/join", **account)
    mail = wait_for(lambda: re.search(rf"{name}@example.com.*? (\w+-\w+-\w+)\n", LOG.read_text(), re.S))
    bidder.call("account/join", code=mail[1], **account)
    row = {"drawing": "A-1", "location": PLACE, "length": 11, "depth": 3}
    entries = [{"id": number, "row": row} for number in range(ROWS)]
    bidder.call("queries/raise", reference="F1", working={"entries": entries})


def review_and_publish(estimator):
    query_id = estimator.call("review/queue")[0]["queries"][0]["id"]
    findings = estimator.call("review/one", id=query_id)["findings"]
    assert [finding["effect"] for finding in findings] == [3] * ROWS
    assert len(findings[0]["seconded_by"]) == 9
    estimator.call("deciding/adopt", id=query_id, seen=findings[0]["pair"])
    estimator.call("publishing/publish", seen=estimator.call("publishing/pending"))
    items = Person().call("bill/whole")["items"]
    assert len(items) == 2000 and items[-1]["quantity"] == 9003
    with urllib.request.urlopen(f"{URL}/bill.csv", timeout=60) as reply:
        lines = list(csv.reader(reply.read().decode("utf-8-sig").splitlines()))
    assert [cells[0] for cells in lines[1:]] == [item["reference"] for item in items]


settings = {"ADMIN_EMAIL": "eve@example.com", "ADMIN_PASSWORD": PASSWORD, "SMTP": "log"}
with LOG.open("w") as log:
    server = subprocess.Popen([os.environ["PROGRAM"]], env=os.environ | settings, stdout=log, stderr=log)
    try:
        wait_for(lambda: urllib.request.urlopen(f"{URL}/healthz"))
        eve = issue_bill()
        for number in range(10):
            send_query(f"bidder{number}")
        review_and_publish(eve)
    finally:
        server.terminate()
        server.wait()
