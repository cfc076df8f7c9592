// Spots a guest's name in the free text that caterers read, which is allergies and dishes' names.
import unicode

fn words(text: Str) -> List<Text> {
  key = unicode.name_key(text)
  unicode
    .split_where(key, c => c.is_space() or unicode.is_punctuation_or_symbol(c))
    .filter_map(word => if word.is_empty() { none } else { some(copy word) })
}

// A place may be described, as in "Friend of the bride" or "Ann's plus one". These of its words
// name nobody, and are likely in an allergy.
const common_words: Set<Text> =
  Set.of(["and", "for", "of", "the", "to", "with", "plus", "one", "baby", "child", "guest"])

// Initials are left out, or Ann D. Smith couldn't mention vitamin D.
fn name_words(name: Str) -> List<Text> {
  words(name).filter(word => {
    word.char_count() > 1 and not common_words.has(word) and word.to_u64() is none
  })
}

// Says that a word of the text is a word of the name.
pub spec fn mentions(text: Str, name: Str) -> Bool {
  any word in words(text) { name_words(name).has(word) }
}

pub type Names { words: Set<Text> = Set() }

pub fn Names.new() -> Names { Names {} }

pub fn Names.add(edit self, name: Str) { @words.extend(name_words(name)) }

pub fn Names.appear_in(self, allergy: Str) -> Bool { @are_among(words(allergy)) }

// A single word is never taken for a name, so that Ginger can always report an allergy to ginger.
fn Names.are_among(self, written: [Text]) -> Bool {
  written.size > 1 and written.any(word => @words.has(word))
}

// Spots two of one guest's names together. That suits a whole guest list, where so many are called
// Rice or Olive that one name alone would match ordinary food.
pub type FullNames { next_words: Map<Text, Set<Text>> = Map() }

pub fn FullNames.new() -> FullNames { FullNames {} }

pub fn FullNames.add(edit self, name: Str) {
  parts = name_words(name)
  if parts.size < 2 { return }
  for i in 1..parts.size { @add_pair(parts[i - 1], parts[i]) }

  // A middle name may be left out, and the surname may come first.
  @add_pair(parts[0], parts[parts.size - 1])
  @add_pair(parts[parts.size - 1], parts[0])
}

fn FullNames.add_pair(edit self, first: Str, second: Str) {
  @next_words.get_or_insert(first, Set()).add(second)
}

pub fn FullNames.appear_in(self, text: Str) -> Bool { @are_among(words(text)) }

fn FullNames.are_among(self, written: [Text]) -> Bool {
  var previous: Str = ""
  for word in written {
    if word.char_count() == 1 { continue }
    if @next_words.get(previous) is some(next) and next.has(word) { return true }
    previous = word
  }

  false
}

// Splitting is the slow part, and a wedding may have 40,000 allergies, so this does it once for
// both.
pub fn either_appears_in(party: Names, everyone: FullNames, allergy: Str) -> Bool {
  written = words(allergy)
  party.are_among(written) or everyone.are_among(written)
}
