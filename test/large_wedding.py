#!/usr/bin/env python3
"""Plans a large wedding on the built server, kills it, and checks that the plan is still there.

It has the most guests and dishes, with the longest names and allergies. Each table, seat and rule
takes a request of its own, so it has few of those unless it's run with --full, as slow/ does.
"""
import json, sys

from built_server import Client, Server

FULL = "--full" in sys.argv
GUESTS, DISHES = 2000, 100
PARTIES, TABLES, SEATED, RULES = (2000, 500, 2000, 5000) if FULL else (2, 10, 40, 20)
MIB = 1 << 20

client = Client()
call = client.call


def longest(word, size=200, filler="x"):
    return word + filler * ((size - len(word.encode())) // len(filler.encode()))


def moves(before, after):
    return {"moves": [{"guest": id, "from": before.get(id), "to": after.get(id)} for id in before | after]}


with Server() as server:
    couple = call(None, "POST", "/weddings", {"name": longest("Wedding")})["token"]
    cook = call(couple, "POST", "/tokens", {"role": "caterer", "label": "Cook"})["token"]
    dishes = [call(couple, "POST", "/dishes", {"name": longest(f"Dish {n} ")})["id"] for n in range(DISHES)]
    call(couple, "POST", "/dishes", {"name": "One more"}, refusal="over_quota")
    table = {"name": longest("Table"), "seats": SEATED // TABLES}
    tables = [call(couple, "POST", "/tables", table)["id"] for _ in range(TABLES)]
    party = {"name": longest("Party"), "guests": [longest("Guest")] * (GUESTS // PARTIES)}
    parties = [call(couple, "POST", "/parties", party) for _ in range(PARTIES)]
    guests = [guest["id"] for party in parties for guest in party["guests"]]

    for n in range(SEATED):
        call(couple, "PUT", f"/guests/{guests[n]}/seat", {"table": tables[n % TABLES]})
    for n in range(RULES):
        pair = {"first": guests[n % GUESTS], "second": guests[(n + 1 + n // GUESTS) % GUESTS]}
        call(couple, "POST", "/keep-apart", pair)

    allergies = [[longest(f"allergy {n} {i} ", 100) for i in range(20)] for n in range(GUESTS)]
    answers = {
        guest: {"id": guest, "attending": True, "dish": dishes[n % DISHES], "allergies": allergies[n]}
        for n, guest in enumerate(guests)
    }
    for party in parties:
        for at in range(0, len(party["guests"]), 100):  # A body may take 256 KiB.
            some = [answers[guest["id"]] for guest in party["guests"][at : at + 100]]
            call(party["token"], "POST", "/invitation/reply", {"guests": some})

    # Clear the room, try everyone at one table, fill it as suggested, and put it back as it was.
    seating = {guests[n]: tables[n % TABLES] for n in range(SEATED)}
    call(couple, "POST", "/seating/moves", moves(seating, {}))
    crowd = call(couple, "POST", "/seating/moves", moves({}, dict.fromkeys(guests, tables[0])), "kept_apart")
    assert len(crowd["rules"]) == RULES
    everything = {"parties": [party["id"] for party in parties], "tables": tables}
    suggestion = call(couple, "POST", "/seating/suggest", everything)
    suggested = {move["guest"]: move["to"] for move in suggestion["moves"]}
    assert (len(suggested), len(suggestion["left_out"])) == ((GUESTS, 0) if FULL else (0, PARTIES))
    call(couple, "POST", "/seating/moves", {"moves": suggestion["moves"]})
    call(couple, "POST", "/seating/moves", moves(suggested, seating))

    # A body of exactly 1 MiB is read, and a longer one is refused for its length alone.
    filler = "x" * (MIB - len(json.dumps(moves({"": None}, {}))))
    call(couple, "POST", "/seating/moves", moves({filler: None}, {}), refusal="no_such_guest")
    assert client.send(couple, "POST", "/seating/moves", headers={"content-length": MIB + 1})[0] == 413
    client.close()

    call(couple, "POST", "/swaps", {"first": guests[0], "second": guests[TABLES]})
    assert call(couple, "GET", "/meals/names") == {"dishes": [], "guests": [], "texts": []}
    call(couple, "POST", "/meals/close")
    plan = call(couple, "GET", "/wedding")

    server.kill()
    client.close()
    server.start()
    assert call(couple, "GET", "/wedding") == plan
    assert len(call(parties[0]["token"], "GET", "/invitation")["guests"]) == GUESTS // PARTIES
    assert len(call(couple, "GET", "/tokens")["tokens"]) == PARTIES + 2
    order = call(cook, "GET", "/order")["dishes"]
    for n, line in enumerate(order):
        assert line["total"] == GUESTS // DISHES and line["allergies"] == sorted(allergies[n::DISHES])

    # One new name holds every dish and allergy, and one request can allow them all.
    call(couple, "POST", "/meals/reopen")
    call(couple, "PATCH", f"/guests/{guests[0]}", {"name": "Dish Allergy"})
    texts = sorted([line["dish"] for line in order] + [text for plate in allergies for text in plate])
    assert call(couple, "GET", "/meals/names") == {"dishes": dishes, "guests": guests, "texts": texts}
    call(couple, "POST", "/meals/close", {"allow": texts[:-1]}, refusal="name_in_order")
    call(couple, "POST", "/meals/close", {"allow": texts})
    assert call(cook, "GET", "/order") == {"revision": 2, "dishes": order}

    # The couple rewords every allergy, so that the name is only found by dropping an invisible
    # character and an İ's dot. The full run's filler is among the slowest letters to normalize.
    call(couple, "POST", "/meals/reopen")
    call(couple, "PATCH", f"/guests/{guests[0]}", {"name": "Aylin Yılmaz"})
    accented = "ᾂ" if FULL else "ş"
    for n, answer in enumerate(answers.values()):
        answer["may_remove"] = answer["allergies"]
        answer["allergies"] = [longest(f"\u200eAYLİN {n} {i} ", 100, accented) for i in range(20)]
    for party in parties:
        for at in range(0, len(party["guests"]), 50):
            some = [answers[guest["id"]] for guest in party["guests"][at : at + 50]]
            call(couple, "POST", f"/parties/{party['id']}/reply", {"guests": some})

    # Neither the longest list of other texts nor a DELETE's body takes any of them away.
    reply_path = f"/parties/{parties[0]['id']}/reply"
    stale = {"guests": [answers[guests[0]] | {"allergies": [], "may_remove": [""] * 65_000}]}
    call(couple, "POST", reply_path, stale, refusal="allergy_would_be_lost")
    call(couple, "DELETE", reply_path, stale, refusal="bad_request")

    texts = sorted(text for answer in answers.values() for text in answer["allergies"])
    assert call(couple, "GET", "/meals/names") == {"dishes": [], "guests": guests, "texts": texts}
    call(couple, "POST", "/meals/close", {"allow": texts[:-1]}, refusal="name_in_order")
    call(couple, "POST", "/meals/close", {"allow": texts})
    order = call(cook, "GET", "/order")["dishes"]
    assert sorted(text for line in order for plate in line["allergies"] for text in plate) == texts

    # Taking back a reply clears that party's answers, and changes nothing else in the plan.
    call(couple, "POST", "/meals/reopen")
    plan = call(couple, "GET", "/wedding")
    call(couple, "DELETE", reply_path)
    for guest in plan["parties"][0]["guests"]:
        guest.update(attendance="awaited", dish=None, allergies=[])
    assert call(couple, "GET", "/wedding") == plan

    call(couple, "PUT", f"/guests/{guests[0]}/seat", {"table": tables[1]}, refusal="kept_apart")
    call(couple, "DELETE", f"/parties/{parties[0]['id']}", refusal="guest_has_rule")
    call(couple, "DELETE", f"/tables/{tables[0]}")
    call(couple, "DELETE", "/wedding")

    server.stop()

for route, seconds in ({"startup": server.startup_seconds} | client.slowest).items():
    print(f"{seconds * 1000:7.0f} ms  {route}")
