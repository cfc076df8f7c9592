#!/usr/bin/env python3
"""Seats 2,000 guests at 500 tables in two requests on the built server, and then moves them all.

Set PROGRAM to the built server's full path, and PORT to a free port.
"""
import http.client, json, os, subprocess, tempfile

GUESTS, TABLES = 2000, 500


def send(token, method, path, body):
    headers = {"content-type": "application/json"}
    if token:
        headers["authorization"] = f"Bearer {token}"
    connection.request(method, path, body, headers)
    response = connection.getresponse()
    return response.status, json.loads(response.read() or "null")


def post(token, path, body):
    status, reply = send(token, "POST", path, json.dumps(body))
    assert status < 300, (path, status, reply)
    return reply


def tables_of_guests():
    parties = send(couple, "GET", "/wedding", None)[1]["parties"]
    return [party["guests"][0]["table"] for party in parties]


folder = tempfile.TemporaryDirectory()
server = subprocess.Popen(
    [os.environ["PROGRAM"]], cwd=folder.name, stdout=subprocess.PIPE, stderr=subprocess.DEVNULL
)
try:
    assert server.stdout.readline(), "the server didn't start"
    connection = http.client.HTTPConnection("127.0.0.1", int(os.environ["PORT"]), timeout=60)
    couple = post(None, "/weddings", {"name": "Kim and Lee"})["token"]
    dish = post(couple, "/dishes", {"name": "Trout"})["id"]
    tables = [post(couple, "/tables", {"name": "Table", "seats": 4})["id"] for _ in range(TABLES)]
    guests = []
    for _ in range(GUESTS):
        party = post(couple, "/parties", {"name": "Party", "guests": ["Guest"]})
        guests.append(party["guests"][0]["id"])
        answer = {"id": guests[-1], "attending": True, "dish": dish}
        post(party["token"], "/invitation/reply", {"guests": [answer]})
    for first, second in zip(guests, guests[1:]):
        post(couple, "/keep-apart", {"first": first, "second": second})

    dealt = [tables[n % TABLES] for n in range(GUESTS)]
    moves = [{"guest": guest, "from": None, "to": to} for guest, to in zip(guests, dealt)]
    assert post(couple, "/seating/suggest", {}) == {"moves": moves, "left_out": []}
    assert send(couple, "POST", "/seating/moves", json.dumps({"moves": moves})) == (204, None)
    assert tables_of_guests() == dealt

    # Every table is full, and everyone goes to the next.
    onward = dealt[1:] + dealt[:1]
    body = json.dumps({"moves": [{"guest": g, "from": a, "to": b} for g, a, b in zip(guests, dealt, onward)]})
    assert send(couple, "POST", "/seating/moves", body) == (204, None)
    assert tables_of_guests() == onward
finally:
    server.kill()
    server.wait()
    folder.cleanup()
