#!/usr/bin/env python3
"""Runs a large tender through the built server.

It has 2,000 items, and ten bidders query one of them with as many rows as they may. Those rows have
long names that are all alike, which is the most work that matching can be given.
"""
import csv
import urllib.request

from served import URL, Person, issued, joined, running_server, send_query

ROWS = 300
PLACE = " ".join(first + second for first in "bcf" for second in "bcdfghjklm")


def issue_bill():
    lines = [f"F1,Masonry,Brickwork,m2,A-1,{PLACE},1,10,,3"] * ROWS
    lines += [f"E{item},Roof,Deck,m2,A-2,Bay {bay},1,4,5" for item in range(1999) for bay in range(5)]
    return issued(lines)


def paste_again(estimator):
    """Replaces all of her rows with the same on another drawing, so that only their place links them."""
    was = estimator.call("measuring/entries", reference="F1")
    now = [{"id": number, "row": entry["row"] | {"drawing": "A-2"}} for number, entry in enumerate(was)]
    estimator.call("measuring/save", reference="F1", change={"was": was, "now": now})


def review_and_publish(estimator):
    query_id = estimator.call("review/queue")[0]["queries"][0]["id"]
    findings = estimator.call("review/one", id=query_id)["findings"]
    assert [finding["effect"] for finding in findings] == [3] * ROWS
    assert len(findings[0]["seconded_by"]) == 9
    estimator.call("deciding/adopt", id=query_id, seen=findings[0]["pair"])

    # A change to her rows matches them again with each query that she has accepted.
    for query in estimator.call("review/queue")[0]["queries"]:
        estimator.call("deciding/decide", id=query["id"], verdict="accepted", note="")
    estimator.call("deciding/adopt", id=query_id, seen=findings[1]["pair"])
    line = findings[1]["pair"]["line"]
    adopted = findings[1]["pair"]["theirs"] | {"drawing": line["working"]["drawing"]}
    estimator.call("deciding/undo", reference="F1", seen=line | {"working": adopted})
    assert len(estimator.call("publishing/pending")["replies"]) == 10

    estimator.call("publishing/publish", seen=estimator.call("publishing/pending"))
    items = Person().call("bill/whole")["items"]
    assert len(items) == 2000 and items[-1]["quantity"] == 9003
    with urllib.request.urlopen(f"{URL}/bill.csv", timeout=60) as reply:
        lines = list(csv.reader(reply.read().decode("utf-8-sig").splitlines()))
    assert [cells[0] for cells in lines[1:]] == [item["reference"] for item in items]


with running_server():
    eve = issue_bill()
    row = {"drawing": "A-1", "location": PLACE, "length": 11, "depth": 3}
    for number in range(10):
        send_query(joined(f"bidder{number}"), "F1", [row] * ROWS)
    paste_again(eve)
    review_and_publish(eve)
