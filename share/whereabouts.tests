import ./place { typed_place }

fn agreed_of(labels: List<Text>) -> Text {
  agreed(labels.filter_map(label => typed_place(label).place()))?.label() else "no place"
}

test agreed_of {
  []                                    => "no place"
  ["", "Erode, India"]                  => "Erode, India"
  ["India", "Erode, India"]             => "Erode, India"
  ["India", "India"]                    => "India"
  ["New Delhi, India", " NEW\u{a0} DEL\u{200b}HI, India"] => "New Delhi, India"
  ["Tirupur, India", "Tiruppur, India"] => "India"
  ["Erode, India", "Surat, India", "Erode, India"] => "India"
  ["Hyderabad, India", "Hyderabad, Pakistan"] => "no place"
  ["Erode, India", "Pakistan", "Erode, India"] => "no place"
}
