// Gathering each party's guests who need a seat, and what limits where they can sit.
part of wedding

data Group {
  members: List<Text> = [],
  rivals: List<Text> = [],   // the guests whom any member must be kept from
  joins: Set<Text> = Set(),  // the offered tables where the rest of the party sit
}

spec fn is_group_of(group: Group, wedding: Wedding, scope: Scope, party_id: Str) -> Bool {
  group.members.size == group_size(wedding, scope, party_id)
    and (every id: Text {
      group.members.has(id) == is_in_group(wedding, scope, party_id, id)
    })
    and (every id: Text {
      group.rivals.has(id) == is_rival(wedding, scope, party_id, id)
    })
    and (every id: Text {
      group.joins.has(id) == is_joined(wedding, scope, party_id, id)
    })
}

// Returns the groups that aren't empty, keyed by party and in the order that those were invited.
fn Wedding.groups(self, scope: Scope) -> Map<Text, Group> {
  claim every _, guest in @guests { result.has(guest.party_id) or not guest.needs_seat(scope) }
  claim every party_id, group in result {
    group.members.size > 0 and is_group_of(group, self, scope, party_id)
  }

  (members, rivals, joins) =
    (@members_by_party(scope), @rivals_by_party(scope), @joins_by_party(scope))
  prove every id, guest in @guests {
    if guest.needs_seat(scope) {
      is_in_group(self, scope, guest.party_id, id) and members.has(guest.party_id)
    }
  }

  var groups = Map<Text, Group>()
  for id, _ in @parties {
    invariant every done, _ in @parties {
      _rest.has(done) or groups.has(done) or not members.has(done)
    }

    if members.get(id) is some(found) {
      groups[id] = Group {
        members: found,
        rivals: rivals.get(id) else [],
        joins: joins.get(id) else Set(),
      }
    }
  }

  groups
}

fn Wedding.members_by_party(self, scope: Scope) -> Map<Text, List<Text>> {
  claim every party_id: Text {
    (result.get(party_id)?.size else 0) == group_size(self, scope, party_id)
  }

  claim every _, ids in result { ids.size > 0 }
  claim every party_id: Text {
    every id: Text {
      (result.get(party_id) is some(ids) and ids.has(id)) == is_in_group(self, scope, party_id, id)
    }
  }

  var members = Map<Text, List<Text>>()
  for id, guest in @guests {
    invariant every party_id: Text {
      (members.get(party_id)?.size else 0) == @guests.count(
        (other, done) => not _rest.has(other)
          and done.party_id == party_id
          and done.needs_seat(scope)
      )
    }

    invariant every party_id: Text {
      every done: Text {
        (members.get(party_id) is some(ids) and ids.has(done))
          == (not _rest.has(done) and is_in_group(self, scope, party_id, done))
      }
    }

    if guest.needs_seat(scope) { members.get_or_insert(guest.party_id, []).push(id) }
  }

  members
}

fn Wedding.rivals_by_party(self, scope: Scope) -> Map<Text, List<Text>> {
  claim every party_id: Text {
    every id: Text {
      (result.get(party_id) is some(ids) and ids.has(id)) == is_rival(self, scope, party_id, id)
    }
  }

  var rivals = Map<Text, List<Text>>()
  for _, pair in @keep_apart {
    invariant every party_id, ids in rivals {
      every id in ids { is_rival(self, scope, party_id, id) }
    }

    invariant every rule_id, done in @keep_apart {
      if not _rest.has(rule_id)
          and @guests.get(done.first) is some(one)
          and @guests.get(done.second) is some(other) {
        (if one.needs_seat(scope) {
          rivals.get(one.party_id) is some(ids) and ids.has(done.second)
        })
          and (if other.needs_seat(scope) {
            rivals.get(other.party_id) is some(ids) and ids.has(done.first)
          })
      }
    }

    (first, second) = (@guests[pair.first], @guests[pair.second])
    if first.needs_seat(scope) { rivals.get_or_insert(first.party_id, []).push(pair.second) }
    if second.needs_seat(scope) { rivals.get_or_insert(second.party_id, []).push(pair.first) }
  }

  rivals
}

fn Wedding.joins_by_party(self, scope: Scope) -> Map<Text, Set<Text>> {
  claim every party_id: Text {
    every id: Text {
      (result.get(party_id) is some(ids) and ids.has(id)) == is_joined(self, scope, party_id, id)
    }
  }

  var joins = Map<Text, Set<Text>>()
  for _, guest in @guests {
    invariant every party_id, ids in joins {
      every id in ids { is_joined(self, scope, party_id, id) }
    }

    invariant every id, done in @guests {
      if not _rest.has(id) and done.seat() is some(seat) and scope.has_table(seat) {
        joins.get(done.party_id) is some(ids) and ids.has(seat)
      }
    }

    if guest.seat() is some(table_id) and scope.has_table(table_id) {
      joins.get_or_insert(guest.party_id, Set()).add(table_id)
    }
  }

  joins
}
