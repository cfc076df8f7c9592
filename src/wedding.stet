// One wedding's plan, and the rules that it always follows. The parts have every way to change it.
// They know nothing of HTTP or of the store, and an edit that's refused changes nothing.
part guest_list, menu, invitation, replies, seating, moves, keep_apart
part suggestion, groups, placing, lemmas/turns
part held_texts, closing, order

import json { Json }
import unicode
import server/store
import ./lemmas/allergy_order
import ./names { Names }
import ./refusal { Refusal }

// Quotas, so that one couple can't fill the server.
const max_parties = 2_000
const max_guests = 2_000
const max_dishes = 100
const max_tables = 500
const max_rules = 5_000

pub type Name = Text
  where it.size <= 200 and not unicode.trim(it).is_empty(), "must be 1 to 200 bytes, and not blank"

pub type Allergy = Text
  where it.size <= 100 and not unicode.trim(it).is_empty(), "must be 1 to 100 bytes, and not blank"

pub type Allergies = List<Allergy> where it.size <= 20, "must be at most 20"

pub type Attendance = awaited | attending | declined
pub Attendance is Json

// A named place in a party. A party's head count is just its places that are attending.
pub data Guest {
  party_id: Text,
  name: Name,
  attendance: Attendance = :awaited,
  dish_id: Text? = none,
  allergies: Allergies = [],
  table_id: Text? = none,  // A guest who declines keeps this, and returns to it if they accept.
}

pub type Seats = Int where 1 <= it <= max_guests
pub data Table { name: Name, seats: Seats }

// The ids of two guests.
pub data Pair { first: Text, second: Text }

// Each map is keyed by id, and is in the order that its entries were added.
pub type Wedding {
  pub readonly name: Name,
  pub readonly parties: Map<Text, Name> = Map(),
  pub readonly guests: Map<Text, Guest> = Map(),
  pub readonly dishes: Map<Text, Name> = Map(),
  pub readonly tables: Map<Text, Table> = Map(),
  pub readonly keep_apart: Map<Text, Pair> = Map(),
  pub readonly are_meals_closed: Bool = false,
  pub readonly order_revision: Int = 0,  // how many times meals have been closed
}
  claim every _, guest in @guests { @parties.has(guest.party_id) }
  // Only a guest who's coming has a dish, and it's on the menu.
  claim every _, guest in @guests {
    if guest.dish_id is some(id) { guest.attendance is :attending and @dishes.has(id) }
  }
  claim every _, guest in @guests {
    if guest.table_id is some(id) { @tables.has(id) }
  }
  // No table has more guests than seats.
  // allow(slow-guard): the quotas keep both maps small, and only the store reads a Wedding.
  claim every id, table in @tables {
    @guests.count((_, guest) => guest.table_id == id and guest.attendance is not :declined)
      <= table.seats
  }
  // Both guests of a rule are on the list, and they share a table only if one has declined.
  claim every _, pair in @keep_apart {
    pair.first != pair.second
      and @guests.get(pair.first) is some(first)
      and @guests.get(pair.second) is some(second)
      and (first.table_id is none
        or first.table_id != second.table_id
        or first.attendance is :declined
        or second.attendance is :declined)
  }
  // No other edit erases or alters a rule.
  claim every method except [remove_rule] {
    every id, pair in old @keep_apart { @keep_apart.get(id) == pair }
  }
  // Once meals are closed, everyone who's coming has a dish.
  claim if @are_meals_closed {
    every _, guest in @guests {
      guest.attendance is not :attending or guest.dish_id is not none
    }
  }
  // Only closing closes meals or raises the revision, and only reopening opens them.
  claim every method except [close_meals] {
    @order_revision == old @order_revision and (old @are_meals_closed or not @are_meals_closed)
  }
  claim every method except [reopen_meals] { @are_meals_closed or not old @are_meals_closed }
  // An edit that finds them closed changes nothing that's in the order.
  claim every method {
    if old @are_meals_closed {
      @order_revision == old @order_revision
        and identical(@dishes, old @dishes)
        and has_plates_of(@guests, old @guests)
        and has_plates_of(old @guests, @guests)
    }
  }
  // An edit that's refused changes nothing.
  claim every method {
    if fails { identical(self, old self) }
  }
  // No other edit makes a place, takes one away or gives it to another party. Each exception, here
  // and below, has claims of its own that say just whom it touches.
  claim every method except [add_guest] {
    every id, guest in @guests { (old @guests).get(id)?.party_id == guest.party_id }
  }
  claim every method except [remove_guest, remove_party] {
    every id, _ in old @guests { @guests.has(id) }
  }
  // Only a reply, or taking one back, changes whether a guest is coming, their dish or allergies.
  claim every method except [reply, record_reply, take_back_reply] {
    every id, was in old @guests {
      if @guests.get(id) is some(now) {
        now.attendance == was.attendance
          and now.dish_id == was.dish_id
          and now.allergies == was.allergies
      }
    }
  }
  // No other edit changes a guest's table, or their name.
  claim every method except [move_guest, move_guests, swap_guests, remove_table] {
    every id, was in old @guests {
      if @guests.get(id) is some(now) { now.table_id == was.table_id }
    }
  }
  claim every method except [rename_guest] {
    every id, was in old @guests {
      if @guests.get(id) is some(now) { now.name == was.name }
    }
  }

// Says that each of `others` who has a dish is among `guests`, with the same dish and allergies.
pub spec fn has_plates_of(guests: Map<Text, Guest>, others: Map<Text, Guest>) -> Bool {
  every id, other in others {
    other.dish_id is none
      or (guests.get(id) is some(guest)
        and guest.dish_id == other.dish_id
        and guest.allergies == other.allergies)
  }
}

pub Wedding is store.Row

pub fn Wedding.new(take name: Name) -> Wedding {
  claim not result.are_meals_closed

  Wedding { name }
}

pub fn Wedding.rename(edit self, take name: Name) { @name = name }
