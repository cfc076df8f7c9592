// Finding the texts that would show a caterer a guest's name. names.stet compares their words.
part of wedding

// Says that the text is a dish's name, or an allergy of a guest who's coming.
spec fn is_for_caterers(text: Str, wedding: Wedding) -> Bool {
  (any _, name in wedding.dishes { name == text }) or any _, guest in wedding.guests {
    guest.attendance is :attending and any allergy in guest.allergies { allergy == text }
  }
}

spec fn names_a_guest(text: Str, guests: Map<Text, Guest>) -> Bool {
  any _, guest in guests { names.mentions(text, guest.name) }
}

// The dishes' names and the allergies that meals can't close on, unless the couple allows them.
fn Wedding.held_texts(self) -> Set<Text> {
  claim every text: Text {
    result.has(text) == (is_for_caterers(text, self) and names_a_guest(text, @guests))
  }

  (everyone, texts) = (@guest_names(), @texts_for_caterers())
  var held = Set<Text>()
  for text in texts {
    invariant every done: Text {
      held.has(done) == (texts.has(done) and not _rest.has(done) and names_a_guest(done, @guests))
    }

    if everyone.appear_in(text) { held.add(text) }
  }

  held
}

fn Wedding.guest_names(self) -> Names {
  claim every text: Text { result.appear_in(text) == names_a_guest(text, @guests) }

  var everyone = Names()
  for _, guest in @guests {
    invariant every text: Text {
      everyone.appear_in(text)
        == any id, done in @guests { not _rest.has(id) and names.mentions(text, done.name) }
    }

    everyone.add(guest.name)
  }

  everyone
}

fn Wedding.texts_for_caterers(self) -> Set<Text> {
  claim every text: Text { result.has(text) == is_for_caterers(text, self) }

  var texts = Set<Text>()
  for _, name in @dishes { texts.add(name) }
  for _, guest in @guests {
    if guest.attendance is :attending { texts.extend(guest.allergies) }
  }

  texts
}

// The held texts, and the ids of the dishes and the guests that have one.
pub data NamesInOrder is Json { dishes: List<Text>, guests: List<Text>, texts: List<Text> }

pub fn Wedding.names_in_order(self) -> NamesInOrder {
  claim every text: Text {
    result.texts.has(text) == (is_for_caterers(text, self) and names_a_guest(text, @guests))
  }

  held = @held_texts()
  NamesInOrder {
    dishes: @dishes.filter((_, name) => held.has(name)).keys(),
    guests: @guests
      .filter((_, guest) => {
        guest.attendance is :attending and guest.allergies.any(allergy => held.has(allergy))
      })
      .keys(),
    texts: held.keys().sorted(),
  }
}
