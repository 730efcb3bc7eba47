import ./place { typed_place }

// `typed` is as in "tir", or "tir, India" if a country is chosen.
fn offered(known: List<Text>, typed: Str) -> List<Text> {
  (town, label) = typed.cut_text(", ")
  country = Country.all.first_where(it => label == it.label)
  offers(known.filter_map(it => typed_place(it).place()), country, town).map(it => it.label())
}

test "case, accents and extra blanks are ignored, in the town and in what's typed" {
  matches: List<(Text, Text)> = [
    ("İzmir, Türkiye", "izm"),
    ("Izmir, Türkiye", "İZM"),
    ("Aydın, Türkiye", "aydin"),
    ("Đà Nẵng, Vietnam", "da nang"),
    ("Łódź, Poland", "LODZ"),
    ("Corlu, Türkiye", "C\u{327}or"),
    ("New\u{a0} Del\u{200b}hi, India", " new  delh"),
  ]
  for (town, typed) in matches { expect offered([town, "Surat, India"], typed) == [town] }
}

test "nothing is offered before the first letter, and never a country alone" {
  expect offered(["New Delhi, India"], each("", " ", "\u{200b}", "\u{301}")).is_empty()
  expect offered(["India"], "i").is_empty() and offered([], "i").is_empty()
}

test "a town is offered once, in its first spelling, but two spellings are two towns" {
  known: List<Text> = ["Tirupur, India", "TIRUPUR, India", "Tiruppur, India", "tirupur, India"]
  expect offered(known, "tir") == ["Tiruppur, India", "Tirupur, India"]
  expect offered(["Izmir, Türkiye", "İzmir, Türkiye"], "izm") == ["Izmir, Türkiye"]
  expect offered(["Usak, Türkiye", "Uşak, Türkiye"], "usa").size == 2
}

test "the order is by town and then country, whatever the case or the accents" {
  known: List<Text> = [
    "Denizli, Türkiye", "Lima, Turkmenistan", "LIMA, Türkiye", "Çaliş, Türkiye", "lima, Peru",
    "bali, Indonesia",
  ]
  expect offered(known, "li") == [
    "lima, Peru", "LIMA, Türkiye", "Lima, Turkmenistan", "bali, Indonesia", "Çaliş, Türkiye",
    "Denizli, Türkiye",
  ]
}

test "the eight are chosen after the country, the repeats and the order are dealt with" {
  middles = List.filled_by(9, i => Text("Az{i + 1}, India"))
  known = List.filled(9, Text("Za, Peru")) + middles + List.filled(9, Text("Zz, India"))
  expect offered(known, "z, India") == [Text("Zz, India")] + middles[..7]
  expect offered(known, "z") == [Text("Za, Peru"), "Zz, India"] + middles[..6]
}
