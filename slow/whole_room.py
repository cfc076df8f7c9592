#!/usr/bin/env python3
"""Seats 2,000 guests at 500 tables in two requests on the built server, and then moves them all.

Set PROGRAM to the built server's full path, and PORT to a free port.
"""
import os, sys

sys.path.append(os.path.join(os.path.dirname(__file__), "..", "test"))
from built_server import Client, Server

GUESTS, TABLES = 2000, 500
client = Client()
call, send = client.call, client.send


def tables_of_guests(couple):
    parties = call(couple, "GET", "/wedding")["parties"]
    return [party["guests"][0]["table"] for party in parties]


with Server():
    couple = call(None, "POST", "/weddings", {"name": "Kim and Lee"})["token"]
    dish = call(couple, "POST", "/dishes", {"name": "Trout"})["id"]
    tables = [call(couple, "POST", "/tables", {"name": "Table", "seats": 4})["id"] for _ in range(TABLES)]
    guests = []
    for _ in range(GUESTS):
        party = call(couple, "POST", "/parties", {"name": "Party", "guests": ["Guest"]})
        guests.append(party["guests"][0]["id"])
        answer = {"id": guests[-1], "attending": True, "dish": dish}
        call(party["token"], "POST", "/invitation/reply", {"guests": [answer]})
    for first, second in zip(guests, guests[1:]):
        call(couple, "POST", "/keep-apart", {"first": first, "second": second})

    dealt = [tables[n % TABLES] for n in range(GUESTS)]
    moves = [{"guest": guest, "from": None, "to": to} for guest, to in zip(guests, dealt)]
    assert call(couple, "POST", "/seating/suggest", {}) == {"moves": moves, "left_out": []}
    assert send(couple, "POST", "/seating/moves", {"moves": moves}) == (204, None)
    assert tables_of_guests(couple) == dealt

    # Every table is full, and everyone goes to the next.
    onward = dealt[1:] + dealt[:1]
    body = {"moves": [{"guest": g, "from": a, "to": b} for g, a, b in zip(guests, dealt, onward)]}
    assert send(couple, "POST", "/seating/moves", body) == (204, None)
    assert tables_of_guests(couple) == onward
