#!/usr/bin/env python3
"""Buries thirty honest queries under junk on the same item, which anyone who can join could send.

The junk is more than one request has the memory to hold, and the estimator has to carry on anyway.
"""
from served import issued, joined, running_server, send_query

WALL = {"drawing": "A-1", "location": "North wall", "length": 11, "depth": 3}
LARGEST = [WALL | {"drawing": "🧱" * 40, "location": "🧱" * 100}] * 300
WORDIEST = [WALL | {"location": f"{number} " + "x " * 48} for number in range(300)]


def send_and_withdraw(bidder):
    for number in range(1, 20):
        send_query(bidder, "F1", LARGEST)
        bidder.call("queries/withdraw", number=number)


def review_and_publish(eve):
    """Makes each of her calls that reads the item's queries."""
    queries = eve.call("review/queue")[0]["queries"]
    assert len(queries) == 30 + 75 * 19 + 160
    query_id = queries[0]["id"]
    finding = eve.call("review/one", id=query_id)["findings"][0]
    assert finding["seconded_by"] == [f"honest{number}" for number in range(1, 30)]

    eve.call("deciding/adopt", id=query_id, seen=finding["pair"])
    line = eve.call("review/one", id=query_id)["findings"][0]["pair"]["line"]
    eve.call("deciding/undo", reference="F1", seen=line)
    eve.call("deciding/adopt", id=query_id, seen=finding["pair"])
    eve.call("deciding/decide", id=query_id, verdict="accepted", note="")

    junk_id = queries[-1]["id"]
    eve.call("people/set_disabled", id=junk_id["bidder_id"], is_disabled=True)
    assert eve.call("review/queue")[0]["queries"][-1]["is_bidder_disabled"]
    assert len(eve.call("review/emails", bidder_ids=[query["id"]["bidder_id"] for query in queries])) == 190
    assert len(eve.call("review/one", id=junk_id)["findings"]) == 301
    eve.call("deciding/decide", id=junk_id, verdict="declined", note="That isn't a measurement.")
    eve.call("publishing/publish", seen=eve.call("publishing/pending"))
    assert eve.call("bill/whole")["items"][0]["quantity"] == 33


with running_server():
    eve = issued(["F1,Masonry,Brickwork,m2,A-1,North wall,1,10,,3"])
    for account in range(30):
        send_query(joined(f"honest{account}"), "F1", [WALL])
    for account in range(160):
        bidder = joined(f"junk{account}")
        if account < 75:
            send_and_withdraw(bidder)
        send_query(bidder, "F1", WORDIEST)
    review_and_publish(eve)
