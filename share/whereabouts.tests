import ./chain { Business, business }
import ./place { typed_place }

fn agreed_of(labels: List<Text>) -> Text {
  agreed(labels.filter_map(label => typed_place(label).place()))?.label() else "no place"
}

test agreed_of {
  []                                    => "no place"
  ["", "Erode, India"]                  => "Erode, India"
  ["India", "Erode, India"]             => "Erode, India"
  ["India", "India"]                    => "India"
  ["New Delhi, India", " NEW\u{a0} DEL\u{200b}HI, India"] => "New Delhi, India"
  ["Tirupur, India", "Tiruppur, India"] => "India"
  ["Erode, India", "Surat, India", "Erode, India"] => "India"
  ["Hyderabad, India", "Hyderabad, Pakistan"] => "no place"
  ["Erode, India", "Pakistan", "Erode, India"] => "no place"
}

// Each area, with its members.
fn areas_of(labels: List<Text>) -> List<Text> {
  businesses = labels.map(it => Business { ..business("mill"), own_place: typed_place(it).place() })
  areas(Chain { businesses }).map(area => {
    "{area.place.label()}: {area.members.map(it => "{it}").join(" ")}"
  })
}

test "a country has its towns' businesses, and a town never has one with only the country" {
  expect areas_of([]).is_empty()
  expect areas_of(["Hyderabad, Pakistan", "", "India", "Hyderabad, India"])
    == ["Hyderabad, India: 3", "Hyderabad, Pakistan: 0", "India: 2 3", "Pakistan: 0"]
}

test "the order is alphabetical whatever the case or the accents" {
  expect areas_of(["Denizli, Türkiye", "Çorlu, Türkiye", "bursa, Türkiye"])
    == ["bursa, Türkiye: 2", "Çorlu, Türkiye: 1", "Denizli, Türkiye: 0", "Türkiye: 0 1 2"]
}

test best_spelling {
  ["TIRUPUR", "TIRUPUR", "tirupur", "Tirupur"] => "Tirupur"
  ["TIrupur", "Tirupur", "Tirupur"]            => "Tirupur"
  ["TIRUPUR", "tirupur", "tirupur"]            => "tirupur"
}
