"""What the scripts share to run the built server and call it."""
import contextlib
import json
import os
import re
import subprocess
import time
import urllib.request
from pathlib import Path

URL = os.environ["URL"]
LOG = Path("server.log")
PASSWORD = "a long enough password"


class Person:
    def __init__(self):
        self.opener = urllib.request.build_opener(urllib.request.HTTPCookieProcessor())

    def call(self, export, **arguments):
        headers = {"content-type": "application/json", "origin": URL}
        request = urllib.request.Request(f"{URL}/_calls/{export}", json.dumps(arguments).encode(), headers)
        started = time.monotonic()
        with self.opener.open(request, timeout=60) as reply:
            print(f"{export}: {time.monotonic() - started:.2f} s")
            return json.load(reply)


def wait_for(find):
    for _ in range(300):
        try:
            if found := find():
                return found
        except OSError:
            pass
        time.sleep(0.1)
    raise TimeoutError(LOG.read_text())


@contextlib.contextmanager
def running_server():
    settings = {"ADMIN_EMAIL": "eve@example.com", "ADMIN_PASSWORD": PASSWORD, "SMTP": "log"}
    with LOG.open("w") as log:
        server = subprocess.Popen([os.environ["PROGRAM"]], env=os.environ | settings, stdout=log, stderr=log)
        try:
            wait_for(lambda: urllib.request.urlopen(f"{URL}/healthz"))
            yield
        finally:
            server.terminate()
            server.wait()


def issued(lines):
    """Issues a bill from a spreadsheet's lines, and returns its estimator."""
    estimator = Person()
    estimator.call("account/sign_in", email="eve@example.com", password=PASSWORD)
    details = {"title": "School", "client": "Council", "queries_close": "2999-01-01T12:00:00Z"}
    estimator.call("preparing/start", details=details)
    estimator.call("importing/add_items", text="\n".join(lines))
    estimator.call("preparing/issue", seen=estimator.call("bill/whole")["items"])
    return estimator


def joined(name):
    bidder = Person()
    account = {"name": name, "email": f"{name}@example.com", "password": PASSWORD}
    bidder.call("account/join", **account)
    mail = wait_for(lambda: re.search(rf"{name}@example.com.*? (\w+-\w+-\w+)\n", LOG.read_text(), re.S))
    bidder.call("account/join", code=mail[1], **account)
    return bidder


def entries_of(rows):
    return [{"id": number, "row": row} for number, row in enumerate(rows)]


def send_query(bidder, reference, rows):
    bidder.call("queries/raise", reference=reference, working={"entries": entries_of(rows)})


def send_report(bidder, description, rows):
    missing = {"description": description, "unit": "m2"}
    bidder.call("queries/report", typed={"missing": missing, "working": {"entries": entries_of(rows)}})
