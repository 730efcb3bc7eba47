// The chains that scenes in several files start from.
import server/scenarios { TestClient }
import ./account_helpers { joined }
import ./helpers { answered, brand_with, buying, submit }

// East and West both spin from the mill, so Seems-safe only seems to have an alternative. Safe has
// a real one, and Needy needs two materials. Silent, the mill and Other haven't answered.
pub fn brand_with_hidden_mill() -> TestClient {
  admin = brand_with(["seems-safe", "safe", "needy", "silent"])
  answered("seems-safe", [["east", "west"]])
  answered("safe", [["east", "other"]])
  answered("needy", [["other"], ["west"]])
  answered("east", [["mill"]])
  answered("west", [["mill"]])
  admin
}

// The factory buys from a mill at old@example.com, which buys from a spinner. Returns the admin and
// the mill's contact.
pub fn brand_with_answered_mill() -> (TestClient, TestClient) {
  admin = brand_with(["factory"])
  answered("factory", [["old"]])
  contact = joined("old")
  submit(contact, buying("mill", [["spinner"]]))
  (admin, contact)
}

// The `risks` of that chain.
pub const mill_and_spinner: List<Text> = ["mill stops factory", "spinner stops factory"]

// The brand's admin, and the contacts at the businesses that change their answers.
pub data Jersey {
  admin: TestClient,
  f: TestClient,
  g: TestClient,
  a: TestClient,
  b: TestClient,
  c: TestClient,
}

// F's two sources are both in Tirupur, where H is too. S hasn't answered, and has no place.
pub fn jersey_chain() -> Jersey {
  admin = brand_with(["F", "G", "H"])
  f = answered("F", [["A", "B"]], at: "Dhaka, Bangladesh")
  g = answered("G", [["A", "C"]], at: "Izmir, Türkiye")
  answered("H", [["C"]], at: "Tirupur, India")
  a = answered("A", [], at: "Tirupur, India")
  b = answered("B", [], at: "TIRUPUR, India")
  Jersey { admin, f, g, a, b, c: answered("C", [["S"]], at: "Surat, India") }
}

pub fn Jersey.c_says(self, place: Str) {
  submit(@c, buying("C", [["S in {place}"]], at: "Surat, India"))
}

// A and B tie, with two factories each, and C has one. None of the three has answered, and the
// factories give no place of their own.
pub fn brand_with_tied_mills() -> TestClient {
  admin = brand_with(["F1", "F2", "F3", "F4", "F5"])
  for factory in ["F1", "F2"] { answered(factory, [["A in Erode, India"]]) }
  for factory in ["F3", "F4"] { answered(factory, [["B in Çorlu, Türkiye"]]) }
  answered("F5", [["C in Surat, India"]])
  admin
}
