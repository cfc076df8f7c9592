#!/usr/bin/env python3
"""Checks that one wedding's idempotency keys can't fill the memory that other weddings need.

Set PROGRAM to the built server's full path, and PORT to a free port.
"""
import http.client, json, os, subprocess, tempfile, uuid
from concurrent.futures import ThreadPoolExecutor


def connect():
    return http.client.HTTPConnection("127.0.0.1", int(os.environ["PORT"]), timeout=60)


def post(connection, token, path, body=None, key=None):
    headers = {"content-type": "application/json"}
    if token:
        headers["authorization"] = f"Bearer {token}"
    if key:
        headers["idempotency-key"] = key
    connection.request("POST", path, body and json.dumps(body), headers)
    response = connection.getresponse()
    return response.status, json.loads(response.read() or "{}")


def use_keys(token):
    """Returns how many writes were accepted. The store's own limit starts at 1,000 a token."""
    connection = connect()
    for accepted in range(900):
        if post(connection, token, "/meals/reopen", key=str(uuid.uuid4()))[0] != 204:
            return accepted
    return 900


with tempfile.TemporaryDirectory() as folder:
    server = subprocess.Popen(
        [os.environ["PROGRAM"]],
        cwd=folder,
        env={**os.environ, "STET_MEMORY": "48M"},
        stdout=subprocess.PIPE,
        stderr=subprocess.DEVNULL,
    )
    try:
        assert server.stdout.readline(), "the server didn't start"
        connection = connect()
        greedy, other = (post(connection, None, "/weddings", {"name": name})[1]["token"] for name in "ab")
        spare = {"role": "couple", "label": "Spare"}
        tokens = [post(connection, greedy, "/tokens", spare)[1]["token"] for _ in range(200)]
        with ThreadPoolExecutor(8) as pool:
            accepted = sum(pool.map(use_keys, tokens))

        print(f"{accepted} keys were accepted")
        village = {"name": "Village", "guests": [os.urandom(100).hex() for _ in range(1000)]}
        status, reply = post(connect(), other, "/parties", village)
        assert status == 201, (status, reply)
        assert accepted >= 20_000, "that's too few to fill a wedding's quotas"
    finally:
        server.kill()
        server.wait()
