// Finds the words of guests' names in the free text that caterers read, which is allergies and
// dishes' names. It can't tell a name from a food, so the couple decides that when they close
// meals.
import unicode

fn words(text: Str) -> List<Text> {
  // These go first, since one between a letter and its accent would keep the two from combining.
  visible = Text.from_chars(text.char_list().filter(c => not unicode.is_default_ignorable(c)))
  key = comparison_key(visible)
  unicode
    .split_where(key, c => c.is_space() or unicode.is_punctuation_or_symbol(c))
    .filter_map(word => if word.is_empty() { none } else { some(copy word) })
}

// This is `unicode.name_key`, but with I, i, İ and ı as one letter. It doesn't start from that key,
// since normalizing every allergy twice would slow the closing of a large wedding.
fn comparison_key(text: Str) -> Text {
  unicode.nfc(with_one_i(unicode.fold_full(unicode.nfd(text))))
}

// The text is folded and decomposed, so İ is an i with a combining dot among its accents.
fn with_one_i(take text: Text) -> Text {
  if not text.contains("ı") and not text.contains("\u{307}") { return text }

  var unified = "", is_on_an_i = false
  for c in text.chars {
    is_on_an_i = c is 'i' | 'ı' or (is_on_an_i and unicode.category(c) is :nonspacing_mark)
    if is_on_an_i and c == '\u{307}' { continue }
    unified.push_char(if c == 'ı' { 'i' } else { c })
  }

  unified
}

// A place may be described, as in "Friend of the bride" or "Ann's plus one". These of its words
// name nobody, and are likely in an allergy.
const common_words: Set<Text> =
  Set.of(["and", "for", "of", "the", "to", "with", "plus", "one", "baby", "child", "guest"])

// Initials are left out, or Ann D. Smith couldn't mention vitamin D.
fn name_words(name: Str) -> List<Text> {
  words(name).filter(word => {
    not is_initial(word) and not common_words.has(word) and word.to_u64() is none
  })
}

// One Han, kana or Hangul character can be a whole name.
fn is_initial(word: Str) -> Bool {
  [letter] = word.char_list() else return false
  unicode.script(letter) is not :han | :hiragana | :katakana | :hangul
}

// Says that a word of the text is a word of the name.
pub spec fn mentions(text: Str, name: Str) -> Bool {
  opaque  // The proofs about held texts are quicker if they don't look at how words are found.
  any word in words(text) { name_words(name).has(word) }
}

// Invisible characters make no difference to a text, or to a name.
pub proof fn invisible_characters_are_ignored(a: Str, b: Str, other: Str) {
  require a.char_list().filter(c => not unicode.is_default_ignorable(c))
    == b.char_list().filter(c => not unicode.is_default_ignorable(c))
  claim mentions(a, other) == mentions(b, other)
  claim mentions(other, a) == mentions(other, b)
}

pub type Names { words: Set<Text> = Set() }

pub fn Names.new() -> Names { Names {} }

pub fn Names.add(edit self, name: Str) {
  claim every text: Text {
    @appear_in(text) == ((old self).appear_in(text) or mentions(text, name))
  }

  @words.extend(name_words(name))
}

pub fn Names.appear_in(self, text: Str) -> Bool { words(text).any(word => @words.has(word)) }
