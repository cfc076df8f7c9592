// Spots a guest's name in an allergy, which is the one thing that a party writes for caterers.
import unicode

fn words(text: Str) -> List<Text> {
  key = unicode.name_key(text)
  unicode
    .split_where(key, c => c.is_space() or unicode.is_punctuation_or_symbol(c))
    .filter_map(word => if word.is_empty() { none } else { some(copy word) })
}

// A place may be described, as in "Friend of the bride" or "Ann's plus one". These of its words
// name nobody, and are likely in an allergy.
const common_words: Set<Text> =
  Set.of(["and", "for", "of", "the", "to", "with", "plus", "one", "baby", "child", "guest"])

// Initials are left out, or Ann D. Smith couldn't mention vitamin D.
fn name_words(name: Str) -> List<Text> {
  words(name).filter(word => {
    word.char_count() > 1 and not common_words.has(word) and word.to_u64() is none
  })
}

pub type Names { words: Set<Text> = Set() }

pub fn Names.new() -> Names { Names {} }

pub fn Names.add(edit self, name: Str) { @words.extend(name_words(name)) }

// A single word is never taken for a name, so that Ginger can always report an allergy to ginger.
pub fn Names.appear_in(self, allergy: Str) -> Bool {
  written = words(allergy)
  written.size > 1 and written.any(word => @words.has(word))
}
