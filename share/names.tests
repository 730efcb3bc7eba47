test "a name that's only spaces of any kind is refused, since nobody could see it" {
  blank = each("", " ", "\u{3000}", "\u{a0}")
  expect BusinessName.of(blank) is none and MaterialName.of(blank) is none
}

test "a name can't be seen if it has only spaces, controls, fillers or marks" {
  unseen = each(
    "\u{200b}",
    "\u{2060}",
    "\u{ad}",
    "\u{202e}",
    "\u{3164}",
    "\u{2800}",
    "\u{fe0f}",
    "\u{e0041}",
    "\u{7}",
    "\u{301}",
  )
  expect not is_visible(unseen) and not is_visible(" {unseen}\u{a0}{unseen}")
  expect is_visible("{unseen}Mill")
}

test "a name in any script can be seen, even if it needs a joiner" {
  expect is_visible(each("3", "&", "纺织厂", "कपड़ा", "نخ\u{200c}ریسی", "🧵"))
}

test "a label loses what would set a direction, and keeps what a script needs" {
  control =
    Char.of(each(0x202a, 0x202b, 0x202c, 0x202d, 0x202e, 0x2066, 0x2067, 0x2068, 0x2069)) else never
  expect label_of("{control} Indus{control} Mill {control}") == "Indus Mill"
  expect label_of("نخ\u{200c}ریسی") == "نخ\u{200c}ریسی"
}

// All the characters that have a Unicode property, or are in a category.
pub fn characters_in(property: Str) -> List<Char> {
  ranges = unicode.property_ranges(property) else panic("Unicode has {property}")
  var found = List<Char>()
  for range in ranges.chunks(2) {
    for code in range[0]..=range[1] { found.push(Char.of(code) else never) }
  }

  found
}

test "no blank or unseen character in Unicode gives a name another key" {
  for c in characters_in(each("Z", "Cc", "Default_Ignorable_Code_Point")) {
    expect key_of("{c}Cotton{c} {c}yarn{c}") == key_of("Cotton yarn")
  }
}

test "but an accent does, and so does a space in another place" {
  expect key_of("Lamé") != key_of("Lame") and key_of("Yarn 2 40") != key_of("Yarn 24 0")
}
