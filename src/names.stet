// Spots a guest's name in an allergy, which is the one thing that a party writes for caterers.
import unicode

fn words(text: Str) -> List<Text> {
  key = unicode.name_key(text)
  unicode
    .split_where(key, c => c.is_space() or unicode.is_punctuation_or_symbol(c))
    .filter_map(word => if word.is_empty() { none } else { some(copy word) })
}

pub type Names { words: Set<Text> = Set() }

pub fn Names.new() -> Names { Names {} }

// Initials are left out, or Ann D. Smith couldn't mention vitamin D.
pub fn Names.add(edit self, name: Str) {
  for word in words(name) {
    if word.char_count() > 1 { @words.add(word) }
  }
}

// A single word is never taken for a name, so that Ginger can always report an allergy to ginger.
pub fn Names.appear_in(self, allergy: Str) -> Bool {
  written = words(allergy)
  written.size > 1 and written.any(word => @words.has(word))
}
