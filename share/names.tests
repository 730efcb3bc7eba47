test "a name that's only spaces of any kind is refused, since nobody could see it" {
  blank = each("", " ", "\u{3000}", "\u{a0}")
  expect BusinessName.of(blank) is none and MaterialName.of(blank) is none
}
