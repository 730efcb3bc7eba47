test "a name that's only spaces of any kind is refused, since nobody could see it" {
  blank = each("", " ", "\u{3000}", "\u{a0}")
  expect BusinessName.of(blank) is none and MaterialName.of(blank) is none
}

test "a name can't be seen if it has only spaces, controls, fillers or marks" {
  unseen = each(
    "\u{200b}",
    "\u{2060}",
    "\u{ad}",
    "\u{202e}",
    "\u{3164}",
    "\u{2800}",
    "\u{fe0f}",
    "\u{e0041}",
    "\u{7}",
    "\u{301}",
  )
  expect not is_visible(unseen) and not is_visible(" {unseen}\u{a0}{unseen}")
  expect is_visible("{unseen}Mill")
}

test "a name in any script can be seen, even if it needs a joiner" {
  expect is_visible(each("3", "&", "纺织厂", "कपड़ा", "نخ\u{200c}ریسی", "🧵"))
}

test "a label loses what would set a direction, and keeps what a script needs" {
  control =
    Char.of(each(0x202a, 0x202b, 0x202c, 0x202d, 0x202e, 0x2066, 0x2067, 0x2068, 0x2069)) else never
  expect label_of("{control} Indus{control} Mill {control}") == "Indus Mill"
  expect label_of("نخ\u{200c}ریسی") == "نخ\u{200c}ریسی"
}

// All the characters that have a Unicode property, or are in a category.
pub fn characters_in(property: Str) -> List<Char> {
  ranges = unicode.property_ranges(property) else panic("Unicode has {property}")
  var found = List<Char>()
  for range in ranges.chunks(2) {
    for code in range[0]..=range[1] { found.push(Char.of(code) else never) }
  }

  found
}

test "no blank or unseen character in Unicode gives a name another key" {
  for c in characters_in(each("Z", "Cc", "Default_Ignorable_Code_Point")) {
    expect key_of("{c}Cotton{c} {c}yarn{c}") == key_of("Cotton yarn")
  }
}

test "but an accent does, and so does a space in another place" {
  expect key_of("Lamé") != key_of("Lame") and key_of("Yarn 2 40") != key_of("Yarn 24 0")
}

// Each row has the ways to write one letter.
const alphabet: List<List<Text>> = [
  ["i", "I", "İ", "ı", "I\u{307}", "i\u{307}"],
  ["î", "Î", "i\u{302}", "ı\u{302}"],
  ["ị", "Ị", "İ\u{323}", "I\u{323}\u{307}"],
  ["z", "Z"],
  ["ż", "Ż", "z\u{307}"],
  ["s", "S"],
  ["ş", "Ş", "S\u{327}"],
]

type Letter = Int where 0 <= it <= 6
type Letters = List<(Letter, u8, u8)> where 1 <= it.size <= 6

fn written(letter: Letter, way: u8) -> Text { alphabet[letter][way % alphabet[letter].size] }

test "two names have one key just when they have the same letters, however those are written" (
  letters: Letters,
  other_letter: Letter,
) {
  (first, second) = (letters.map(it => written(it.0, it.1)), letters.map(it => written(it.0, it.2)))
  expect key_of(first.join("")) == key_of(second.join(""))
  changed = written(other_letter, letters[0].2) + second[1..].join("")
  expect (key_of(first.join("")) == key_of(changed)) == (other_letter == letters[0].0)
}

test "every letter has one key in either case, by the usual rules and by Turkish ones" {
  for c in characters_in("Cased") {
    turkish_upper = unicode.upper(unicode.nfd("{c}").replace("i", "İ"))
    turkish_lower = unicode.lower(unicode.nfd("{c}").replace("I", "ı"))
    for spelling in [unicode.upper("{c}"), unicode.lower("{c}"), turkish_upper, turkish_lower] {
      expect key_of(spelling) == key_of("{c}")
    }
  }
}

// A map's link has a town's key, and that's keyed again when the link is read.
test "a key is its own key, and an earlier release's leads to it" {
  for c in characters_in(each("Cased", "M")) {
    for name in ["{c}", "İ{c}", "a {c}ı"] {
      expect key_of(key_of(name)) == key_of(name) and key_of(unicode.name_key(name)) == key_of(name)
    }
  }
}
