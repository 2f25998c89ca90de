#!/usr/bin/env python3
"""Buries one honest report under the largest junk reports, and has the estimator add its item.

She also files junk under that item, until it's more than one request has the memory to hold, and
keeps the item back from one round of replies.
"""
from served import issued, joined, running_server, send_report

WALL = {"drawing": "A-1", "location": "North wall", "length": 11, "depth": 3}
LARGEST = [WALL | {"drawing": "🧱" * 40, "location": "🧱" * 100}] * 200
PLINTH = {"section": "Masonry", "description": "Plinth", "unit": "m2"}
JUNK_BIDDERS = 50


def file_all(eve, ids):
    for query_id in ids:
        eve.call("filing/file", id=query_id, reference="F2")


def review_and_publish(eve):
    """Makes each of her calls that reads reports."""
    ids = [report["id"] for report in eve.call("review/queue")[0]["queries"]]
    assert len(ids) == 1 + JUNK_BIDDERS * 50
    assert len(eve.call("review/one", id=ids[-1])["findings"]) == 200

    eve.call("drafting/add", reference="F2", details=PLINTH)
    file_all(eve, ids)
    eve.call("drafting/discard", seen=eve.call("drafting/one", reference="F2"))
    assert "item" not in eve.call("review/queue")[0]

    eve.call("drafting/add", reference="F2", details=PLINTH)
    file_all(eve, ids[:101])
    finding = eve.call("review/one", id=ids[0])["findings"][0]
    eve.call("deciding/adopt", id=ids[0], seen=finding["pair"])
    eve.call("deciding/decide", id=ids[0], verdict="accepted", note="")
    file_all(eve, ids[101:])
    eve.call("filing/unfile", id=ids[-1])

    eve.call("drafting/set_kept_back", reference="F2", is_kept_back=True)
    for query_id in ids[1:11]:
        eve.call("deciding/decide", id=query_id, verdict="declined", note="Junk")
    pending = eve.call("publishing/pending")
    assert pending["corrections"] == [] and len(pending["replies"]) == 10
    eve.call("publishing/publish", seen=pending)

    eve.call("drafting/set_kept_back", reference="F2", is_kept_back=False)
    pending = eve.call("publishing/pending")
    assert [reply["decision"]["verdict"] for reply in pending["replies"]] == ["accepted"]
    eve.call("publishing/publish", seen=pending)
    assert [(new["item"]["added_by"], new["total"]) for new in eve.call("drafting/new_items")] == [(1, 33)]


with running_server():
    eve = issued(["F1,Masonry,Brickwork,m2,A-1,North wall,1,10,,3"])
    send_report(joined("honest"), "No plinth", [WALL])
    for account in range(JUNK_BIDDERS):
        bidder = joined(f"junk{account}")
        for _ in range(50):
            send_report(bidder, "🧱" * 500, LARGEST)
    review_and_publish(eve)
