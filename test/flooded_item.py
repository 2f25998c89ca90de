#!/usr/bin/env python3
"""Buries one honest query under junk on the same item, which anyone who can join could send.

The junk is more than one request has the memory to hold, and the estimator has to carry on anyway.
"""
from served import issued, joined, running_server, send_query

WALL = {"drawing": "A-1", "location": "North wall", "length": 11, "depth": 3}
LARGEST = [WALL | {"drawing": "🧱" * 40, "location": "🧱" * 100}] * 300


def send_and_withdraw(bidder):
    for number in range(1, 21):
        send_query(bidder, "F1", LARGEST)
        bidder.call("queries/withdraw", number=number)


with running_server():
    eve = issued(["F1,Masonry,Brickwork,m2,A-1,North wall,1,10,,3"])
    send_query(joined("ash"), "F1", [WALL])
    for account in range(70):
        send_and_withdraw(joined(f"junk{account}"))
    assert len(eve.call("review/queue")[0]["queries"]) == 1 + 70 * 20
