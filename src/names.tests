// Returns whether the text is held in a wedding whose guests have these names.
fn is_held(guests: [Text], text: Str) -> Bool {
  var names = Names()
  for name in guests { names.add(name) }
  names.appear_in(text)
}

const family: List<Text> = ["Ann D. Smith", "Zoë O'Neil", "Ginger", "Bo"]
const friends: List<Text> = ["Ann Marie Smith", "Jones, Di", "Olive D. Rice", "Ginger", "Plus one"]

test "a name is held whatever its case, punctuation or accents' encoding" {
  text =
    each("Ann: nuts", "nuts (ann)", "MRS SMITH can't eat egg", "Bo’s EpiPen", "Zoe\u{308} - soy")
  expect is_held(family, text)
}

test "any word of a name is enough, by itself or among other words" {
  for text in ["ginger", "Ginger.", "Ann"] { expect is_held(family, text) }
  for text in [
    "for ann smith", "Ann Marie's pie", "Di Jones: soy", "(Olive D. Rice)", "Rice, Olive",
  ] {
    expect is_held(friends, text)
  }
}

test "food that shares a word with a name is held too, unless it's a common word" {
  expect is_held(friends, each("Ginger chicken", "Granny Smith apples", "Olive and rice salad"))
  expect not is_held(friends, "Soup plus one side")
}

test "a text that only resembles a name isn't held" {
  expect not is_held(family, each("", "annatto dye", "vitamin D", "bok choy"))
}

test "the words that describe a place aren't taken for a name, but the name in it is" {
  place = each(
    "Mr and Mrs Lee",
    "Lee, friend of the bride",
    "Lee's plus one",
    "Baby Lee",
    "Guest of Lee",
    "Lee's child (10)",
    "Carer for Lee",
    "Nanny with Lee",
    "Lee, aunt to the groom",
  )

  expect is_held([place], "Lee: nuts")
  text = each(
    "nuts and eggs",
    "oil of peppermint",
    "all the nuts",
    "carries one EpiPen",
    "egg plus milk",
    "baby corn",
    "this guest is coeliac",
    "child dose, 10 mg",
    "watch for sesame",
    "anything with soy",
    "allergic to fish",
  )
  expect not is_held([place], text)
}

test "every letter that has another case is held in it" {
  for code in 0..=0x1ffff {
    letter = Char.of(u32(code)) else continue
    if not unicode.is_letter(letter) { continue }
    if not unicode.is_lower(letter) and not unicode.is_upper(letter) { continue }
    name = "a{letter}a"
    expect is_held([name], unicode.upper(name)) and is_held([name], unicode.lower(name))
  }
}

table Letter       | written: Str | counts_as: Str {
  small_i          | "i"          | "i"
  capital_i        | "I"          | "i"
  dotless_i        | "ı"          | "i"
  dotted_capital_i | "İ"          | "i"
  dotted_small_i   | "i\u{307}"   | "i"
  small_z          | "z"          | "z"
  capital_z        | "Z"          | "z"
  dotted_z         | "Ż"          | "ż"
}

// Normalizing puts an accent that's below a letter before its dot, and one that's above after it.
table Accent | written: Str {
  plain      | ""
  acute      | "\u{301}"
  dot_below  | "\u{323}"
}

test "two spellings match just if their letters and accents do, with every i as one letter" {
  (ours, theirs) = (each(Letter.all), each(Letter.all))
  for our_accent in Accent.all {
    for their_accent in Accent.all {
      name = "Li{ours.written}{our_accent.written}a"
      text = "Li{theirs.written}{their_accent.written}a"
      for form in [copy text, unicode.nfc(text), unicode.nfd(text)] {
        expect is_held([name], form)
          == (ours.counts_as == theirs.counts_as and our_accent == their_accent)
      }
    }
  }
}

test "a letter by itself is an initial, with or without its dot" {
  initial = each(Letter.all).written
  expect not is_held(["Ann {initial}. Smith"], "type {initial}")
}

// These are Unicode's blocks, so that they share nothing with the scripts that names.stet asks for.
table Block          | first: u32 | last: u32 | has_words: Bool {
  han                | 0x4e00     | 0x9fff    | true
  han_extension_a    | 0x3400     | 0x4dbf    | true
  han_extension_b    | 0x20000    | 0x2a6df   | true
  han_compatibility  | 0xf900     | 0xfa6d    | true
  hiragana           | 0x3041     | 0x3096    | true
  katakana           | 0x30a1     | 0x30fa    | true
  halfwidth_katakana | 0xff71     | 0xff9d    | true
  hangul_syllables   | 0xac00     | 0xd7a3    | true
  hangul_letters     | 0x3131     | 0x3163    | true
  latin              | 0x41       | 0x5a      | false
  accented_latin     | 0xc0       | 0xd6      | false
  fullwidth_latin    | 0xff21     | 0xff3a    | false
  greek              | 0x3b1      | 0x3c9     | false
  cyrillic           | 0x400      | 0x45f     | false
  hebrew             | 0x5d0      | 0x5ea     | false
  arabic             | 0x621      | 0x63a     | false
  devanagari         | 0x905      | 0x939     | false
  thai               | 0xe01      | 0xe2e     | false
  bopomofo           | 0x3105     | 0x312f    | false
}

test "each Han, kana or Hangul character is a word of a name, and each other letter an initial" {
  block = each(Block.all)
  for code in block.first..=block.last {
    character = Char.of(code) else panic("no block has a surrogate")
    text = "{character}: nuts"
    for form in [copy text, unicode.nfd(text)] {
      expect is_held(["Ann {character}"], form) == block.has_words
    }
  }
}
