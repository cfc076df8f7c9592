#!/usr/bin/env python3
"""Takes a large wedding through its whole life on the built server, and prints each route's worst time.

It's invited, seated and replied to, and the whole room is moved. Meals close, and the plan has to
outlast a kill. Then every text is held for a name and allowed, every allergy is reworded, a reply is
taken back, and the wedding is removed. `main` lists these stages, and each builds on those before.

It has the most guests and dishes, with the longest names and allergies. Each table, seat and rule
takes a request of its own, so it has few of those unless it's run with --full, as slow/ does.
"""
import json, sys
from dataclasses import dataclass

from built_server import Client, Server

FULL = "--full" in sys.argv
GUESTS, DISHES = 2000, 100
PARTIES, TABLES, SEATED, RULES = (2000, 500, 2000, 5000) if FULL else (2, 10, 40, 20)
MIB = 1 << 20

client = Client()
call = client.call


def longest(word, size=200, filler="x"):
    return word + filler * ((size - len(word.encode())) // len(filler.encode()))


# Each guest's allergies, as their party reports them and as the couple rewords them. A reworded one
# has the name Aylin, but only if an invisible character and an İ's dot are dropped. The full run's
# filler is among the slowest letters to normalize.
REPORTED = [[longest(f"allergy {n} {i} ", 100) for i in range(20)] for n in range(GUESTS)]
ACCENTED = "ᾂ" if FULL else "ş"
REWORDED = [[longest(f"\u200eAYLİN {n} {i} ", 100, ACCENTED) for i in range(20)] for n in range(GUESTS)]
MENU = [longest(f"Dish {n} ") for n in range(DISHES)]


@dataclass
class Wedding:
    couple: str  # These two are tokens.
    cook: str
    parties: list  # the responses to their invitations
    guests: list  # These three are ids.
    dishes: list
    tables: list

    def first_seating(self):
        return {self.guests[n]: self.tables[n % TABLES] for n in range(SEATED)}

    def answer(self, n, **fields):
        return {"id": self.guests[n], "attending": True, "dish": self.dishes[n % DISHES]} | fields

    def batches(self, size):
        """Yields each party with its guests' numbers, a few at a time, since a body may take 256 KiB."""
        places = GUESTS // PARTIES
        for at, party in enumerate(self.parties):
            numbers = range(at * places, (at + 1) * places)
            for first in range(0, places, size):
                yield party, numbers[first : first + size]


def moves(before, after):
    return {"moves": [{"guest": id, "from": before.get(id), "to": after.get(id)} for id in before | after]}


def all_texts(plates):
    return sorted(text for plate in plates for text in plate)


def close_allowing(wedding, held, dishes):
    """Checks that just these texts are held, and that it takes all of them to close meals."""
    report = call(wedding.couple, "GET", "/meals/names")
    assert report == {"dishes": dishes, "guests": wedding.guests, "texts": held}
    call(wedding.couple, "POST", "/meals/close", {"allow": held[:-1]}, refusal="name_in_order")
    call(wedding.couple, "POST", "/meals/close", {"allow": held})


# The stages


def invite_everyone():
    couple = call(None, "POST", "/weddings", {"name": longest("Wedding")})["token"]
    cook = call(couple, "POST", "/tokens", {"role": "caterer", "label": "Cook"})["token"]
    dishes = [call(couple, "POST", "/dishes", {"name": name})["id"] for name in MENU]
    call(couple, "POST", "/dishes", {"name": "One more"}, refusal="over_quota")
    table = {"name": longest("Table"), "seats": SEATED // TABLES}
    tables = [call(couple, "POST", "/tables", table)["id"] for _ in range(TABLES)]
    new_party = {"name": longest("Party"), "guests": [longest("Guest")] * (GUESTS // PARTIES)}
    parties = [call(couple, "POST", "/parties", new_party) for _ in range(PARTIES)]
    guests = [guest["id"] for party in parties for guest in party["guests"]]
    return Wedding(couple, cook, parties, guests, dishes, tables)


def seat_and_keep_apart(wedding):
    couple, guests = wedding.couple, wedding.guests
    for guest, table in wedding.first_seating().items():
        call(couple, "PUT", f"/guests/{guest}/seat", {"table": table})
    for n in range(RULES):
        pair = {"first": guests[n % GUESTS], "second": guests[(n + 1 + n // GUESTS) % GUESTS]}
        call(couple, "POST", "/keep-apart", pair)


def reply_for_everyone(wedding):
    for party, numbers in wedding.batches(100):
        answers = [wedding.answer(n, allergies=REPORTED[n]) for n in numbers]
        call(party["token"], "POST", "/invitation/reply", {"guests": answers})


def move_the_whole_room(wedding):
    """Clears the room, tries everyone at one table, fills it as suggested, and puts it back."""
    couple, seating = wedding.couple, wedding.first_seating()
    call(couple, "POST", "/seating/moves", moves(seating, {}))
    crowded = moves({}, dict.fromkeys(wedding.guests, wedding.tables[0]))
    assert len(call(couple, "POST", "/seating/moves", crowded, refusal="kept_apart")["rules"]) == RULES

    everything = {"parties": [party["id"] for party in wedding.parties], "tables": wedding.tables}
    suggestion = call(couple, "POST", "/seating/suggest", everything)
    suggested = {move["guest"]: move["to"] for move in suggestion["moves"]}
    assert (len(suggested), len(suggestion["left_out"])) == ((GUESTS, 0) if FULL else (0, PARTIES))
    call(couple, "POST", "/seating/moves", {"moves": suggestion["moves"]})
    call(couple, "POST", "/seating/moves", moves(suggested, seating))


def send_the_longest_list_of_moves(wedding):
    """A body of exactly 1 MiB is read, and a longer one is refused for its length alone."""
    filler = "x" * (MIB - len(json.dumps(moves({"": None}, {}))))
    call(wedding.couple, "POST", "/seating/moves", moves({filler: None}, {}), refusal="no_such_guest")
    status, _ = client.send(wedding.couple, "POST", "/seating/moves", headers={"content-length": MIB + 1})
    assert status == 413
    client.close()


def swap_and_close_meals(wedding):
    call(wedding.couple, "POST", "/swaps", {"first": wedding.guests[0], "second": wedding.guests[TABLES]})
    assert call(wedding.couple, "GET", "/meals/names") == {"dishes": [], "guests": [], "texts": []}
    call(wedding.couple, "POST", "/meals/close")


def outlast_a_kill(wedding, server):
    plan = call(wedding.couple, "GET", "/wedding")
    server.kill()
    client.close()
    server.start()

    assert call(wedding.couple, "GET", "/wedding") == plan
    assert len(call(wedding.parties[0]["token"], "GET", "/invitation")["guests"]) == GUESTS // PARTIES
    assert len(call(wedding.couple, "GET", "/tokens")["tokens"]) == PARTIES + 2
    assert call(wedding.cook, "GET", "/order")["dishes"] == [
        {"dish": name, "total": GUESTS // DISHES, "allergies": sorted(REPORTED[n::DISHES])}
        for n, name in enumerate(MENU)
    ]


def hold_and_allow_every_text(wedding):
    """One new name holds every dish and allergy, and one request can allow them all."""
    lines = call(wedding.cook, "GET", "/order")["dishes"]
    call(wedding.couple, "POST", "/meals/reopen")
    call(wedding.couple, "PATCH", f"/guests/{wedding.guests[0]}", {"name": "Dish Allergy"})
    close_allowing(wedding, all_texts([MENU] + REPORTED), wedding.dishes)
    assert call(wedding.cook, "GET", "/order") == {"revision": 2, "dishes": lines}


def reword_every_allergy(wedding):
    call(wedding.couple, "POST", "/meals/reopen")
    call(wedding.couple, "PATCH", f"/guests/{wedding.guests[0]}", {"name": "Aylin Yılmaz"})
    for party, numbers in wedding.batches(50):
        answers = [wedding.answer(n, allergies=REWORDED[n], may_remove=REPORTED[n]) for n in numbers]
        call(wedding.couple, "POST", f"/parties/{party['id']}/reply", {"guests": answers})


def fail_to_erase_an_allergy(wedding):
    """Neither the longest list of other texts nor a DELETE's body takes any of them away."""
    path = f"/parties/{wedding.parties[0]['id']}/reply"
    stale = {"guests": [wedding.answer(0, allergies=[], may_remove=[""] * 65_000)]}
    call(wedding.couple, "POST", path, stale, refusal="allergy_would_be_lost")
    call(wedding.couple, "DELETE", path, stale, refusal="bad_request")


def order_the_reworded_allergies(wedding):
    close_allowing(wedding, all_texts(REWORDED), dishes=[])
    lines = call(wedding.cook, "GET", "/order")["dishes"]
    assert all_texts(plate for line in lines for plate in line["allergies"]) == all_texts(REWORDED)


def take_back_a_reply(wedding):
    """It clears that party's answers, and changes nothing else in the plan."""
    call(wedding.couple, "POST", "/meals/reopen")
    expected = call(wedding.couple, "GET", "/wedding")
    for guest in expected["parties"][0]["guests"]:
        guest.update(attendance="awaited", dish=None, allergies=[])
    call(wedding.couple, "DELETE", f"/parties/{wedding.parties[0]['id']}/reply")
    assert call(wedding.couple, "GET", "/wedding") == expected


def fail_to_get_around_a_rule(wedding):
    couple, rivals_table = wedding.couple, {"table": wedding.tables[1]}
    call(couple, "PUT", f"/guests/{wedding.guests[0]}/seat", rivals_table, refusal="kept_apart")
    call(couple, "DELETE", f"/parties/{wedding.parties[0]['id']}", refusal="guest_has_rule")


def remove_a_table_and_the_wedding(wedding):
    call(wedding.couple, "DELETE", f"/tables/{wedding.tables[0]}")
    call(wedding.couple, "DELETE", "/wedding")


def main():
    with Server() as server:
        wedding = invite_everyone()
        seat_and_keep_apart(wedding)
        reply_for_everyone(wedding)
        move_the_whole_room(wedding)
        send_the_longest_list_of_moves(wedding)
        swap_and_close_meals(wedding)
        outlast_a_kill(wedding, server)
        hold_and_allow_every_text(wedding)
        reword_every_allergy(wedding)
        fail_to_erase_an_allergy(wedding)
        order_the_reworded_allergies(wedding)
        take_back_a_reply(wedding)
        fail_to_get_around_a_rule(wedding)
        remove_a_table_and_the_wedding(wedding)
        server.stop()

    for route, seconds in ({"startup": server.startup_seconds} | client.slowest).items():
        print(f"{seconds * 1000:7.0f} ms  {route}")


main()
