#!/usr/bin/env python3
"""Checks that one wedding's idempotency keys can't fill the memory that other weddings need.

Set PROGRAM to the built server's full path, and PORT to a free port.
"""
import os, sys, uuid
from concurrent.futures import ThreadPoolExecutor

sys.path.append(os.path.join(os.path.dirname(__file__), "..", "test"))
from built_server import Client, Server


def use_keys(token):
    """Returns how many writes were accepted. The store's own limit starts at 1,000 a token."""
    client = Client()
    for accepted in range(900):
        key = {"idempotency-key": str(uuid.uuid4())}
        if client.send(token, "POST", "/meals/reopen", headers=key)[0] != 204:
            return accepted
    return 900


with Server(STET_MEMORY="48M"):
    call = Client().call
    greedy, other = (call(None, "POST", "/weddings", {"name": name})["token"] for name in "ab")
    spare = {"role": "couple", "label": "Spare"}
    tokens = [call(greedy, "POST", "/tokens", spare)["token"] for _ in range(200)]
    with ThreadPoolExecutor(8) as pool:
        accepted = sum(pool.map(use_keys, tokens))

    print(f"{accepted} keys were accepted")
    village = {"name": "Village", "guests": [os.urandom(100).hex() for _ in range(1000)]}
    status, reply = Client().send(other, "POST", "/parties", village)
    assert status == 201, (status, reply)
    assert accepted >= 20_000, "that's too few to fill a wedding's quotas"
