#!/usr/bin/env python3
"""Checks that a burst of writes to one large wedding doesn't hold up a write to another.

A simulation can't show this, since the delay is the CPU time that it takes to save a large wedding.
"""
import os
from concurrent.futures import FIRST_COMPLETED, ThreadPoolExecutor, wait

from built_server import Client, Server

WRITERS = 40

with Server():
    call = Client().call
    busy, quiet = (call(None, "POST", "/weddings", {"name": name})["token"] for name in "ab")
    parties = [
        call(busy, "POST", "/parties", {"name": "Party", "guests": ["Guest"] * (2000 // WRITERS)})
        for _ in range(WRITERS)
    ]
    for party in parties:
        answers = [
            {"id": guest["id"], "attending": True, "allergies": [os.urandom(50).hex() for _ in range(20)]}
            for guest in party["guests"]
        ]
        call(party["token"], "POST", "/invitation/reply", {"guests": answers})

    with ThreadPoolExecutor(WRITERS) as pool:
        burst = [
            pool.submit(Client().call, party["token"], "POST", "/invitation/reply", {"guests": []})
            for party in parties
        ]
        wait(burst, return_when=FIRST_COMPLETED)
        Client().call(quiet, "PATCH", "/wedding", {"name": "Kim and Lee"})
        went_first = sum(write.done() for write in burst)
        for write in burst:
            write.result()

    print(f"{went_first} of {WRITERS} writes went first")
    assert went_first <= WRITERS // 2, "the other wedding waited for most of the burst"
