// The towns that are offered as one is typed.
import test_tabs { BrowserTab, css }
import server/scenarios { TestClient, wait }
import ../share/place { typed_place }
import ./account_helpers { joined }
import ./helpers { answered, brand_with, id_of, placing_call, saved_answer }
import ./main { play }
import ./page_helpers {
  add_first_source, country_field, ranked_towns, source_country, source_town, town_field, where_is,
}

with scenarios, test_tabs

// The factory F has these sources, and S too, which has no answer and no place.
fn brand_in(places: List<Text>) -> TestClient {
  admin = brand_with(["F"])
  mills = List.filled_by(places.size, i => Text("mill-{i} in {places[i]}"))
  answered("F", [mills, ["S"]])
  admin
}

fn brand_in_six_towns() -> TestClient {
  brand_in([
    "TIRUPUR, India", "Tirupur, India", "Tirupur, India", "Tiruchirappalli, India", "Surat, India",
    "Hyderabad, Pakistan", "Hyderabad, India", "İzmir, Türkiye",
  ])
}

fn setting_of(admin: TestClient, name: Str) -> BrowserTab {
  tab = admin.open_tab("/businesses/{id_of(admin, name)}")
  tab.click("Set its place…")
  tab
}

fn choose_country(tab: BrowserTab, label: Str) {
  tab.type(country_field, label)
  pick(tab, label)
}

fn offers_for(tab: BrowserTab, typed: Str, field: Str = town_field) -> List<Text> {
  tab.type(field, typed)
  tab.texts(css("[role=option]"))
}

fn pick(tab: BrowserTab, offer: Str) { tab.click(css("[role=option]", text: offer)) }

fn has_businesses(admin: TestClient, town: Str, count: Int) -> Bool {
  ranked_towns(admin).any(row => row.contains("| {town} | {count} |"))
}

test "the brand's setting offers the country's towns, and Enter picks one without saving" {
  play(() => {
    admin = brand_in_six_towns()
    (before, tab) = (ranked_towns(admin), setting_of(admin, "S"))
    choose_country(tab, "India")
    expect offers_for(tab, "ra") == ["Hyderabad", "Surat", "Tiruchirappalli"]
    expect offers_for(tab, "t") == ["Tiruchirappalli", "Tirupur", "Surat"]
    expect offers_for(tab, "tir") == ["Tiruchirappalli", "Tirupur"]
    for key in ["down", "down", "enter"] { tab.press(key) }
    expect tab.value(town_field) == "Tirupur" and tab.count(css("[role=option]")) == 0
    expect ranked_towns(admin) == before and where_is(admin, "S") == ["It has no place yet."]
    tab.click("Set the place")
    expect has_businesses(admin, "Tirupur, India", 4)
  })
}

test "any town can be typed, and is offered for as long as it's on Places" {
  play(() => {
    admin = brand_in_six_towns()
    tab = setting_of(admin, "S")
    choose_country(tab, "India")
    tab.type(town_field, "Tiru")
    tab.press("tab")
    tab.click("Set the place")
    expect tab.is_visible("In Tiru, India, as your brand has set.")
    expect has_businesses(admin, "Tirupur, India", 3)

    tab.click("Set its place…")
    expect offers_for(tab, "Karur").is_empty() and not tab.screen().contains("No matches")
    tab.click("Set the place")
    for name in ["F", "S"] {
      other = setting_of(admin, name)
      choose_country(other, "India")
      expect offers_for(other, "kar") == ["Karur"]
      expect offers_for(other, "tir") == ["Tiruchirappalli", "Tirupur"]
    }
  })
}

test "Enter saves what's typed, unless the person has just moved to an offer" {
  play(() => {
    tab = setting_of(brand_in_six_towns(), "S")
    choose_country(tab, "India")
    tab.type(town_field, "su")
    tab.press("down")
    typed = each("sur", "sURAT")
    expect offers_for(tab, typed) == ["Surat"]
    tab.press("enter")
    expect tab.is_visible("In {typed}, India, as your brand has set.")
  })
}

test "a pointer that's resting where the offers open picks none, and a finger can pick one" {
  play(() => {
    tab = setting_of(brand_in_six_towns(), "S")
    tab.type(town_field, "sur")
    tab.hover(css("[role=option]"))
    tab.press("escape")
    expect offers_for(tab, "izm") == ["İzmir, Türkiye"]
    tab.press("enter")
    expect tab.value(town_field) == "izm" and tab.value(country_field) == ""

    tab.type(town_field, "izmi")
    tab.tap(css("[role=option]"))
    expect tab.value(town_field) == "İzmir" and tab.is_focused(town_field)
  })
}

test "leaving the offers picks none, and keeps the dialog open" {
  play(() => {
    tab = setting_of(brand_in_six_towns(), "S")
    tab.type(town_field, "sur")
    tab.press("down")
    tab.press(each("tab", "escape"))
    expect tab.value(town_field) == "sur" and tab.value(country_field) == ""
    expect tab.count(css("[role=option]")) == 0
  })
}

test "with nothing on offer, Escape closes the dialog" {
  play(() => {
    tab = setting_of(brand_in_six_towns(), "S")
    tab.type(town_field, "Karur")
    tab.press("escape")
    expect not tab.is_visible("Set the place")
  })
}

test "with no country chosen, an offer shows its country, and fills that in too" {
  play(() => {
    tab = setting_of(brand_in_six_towns(), "S")
    expect offers_for(tab, "izm") == ["İzmir, Türkiye"]
    expect offers_for(tab, "hyd") == ["Hyderabad, India", "Hyderabad, Pakistan"]
    pick(tab, "Hyderabad, Pakistan")
    expect tab.value(town_field) == "Hyderabad" and tab.value(country_field) == "Pakistan"
    expect tab.is_visible("It has no place yet.") and tab.count(css("[role=option]")) == 0
    expect offers_for(tab, "hyd") == ["Hyderabad"]
    pick(tab, "Hyderabad")
    tab.click("Set the place")
    expect tab.is_visible("In Hyderabad, Pakistan, as your brand has set.")
  })
}

test "a pick replaces words that aren't a country, and clears a refusal" {
  play(() => {
    tab = setting_of(brand_in_six_towns(), "S")
    if each(false, true) { choose_country(tab, "India") }
    tab.type(country_field, each("", "Ind"))
    tab.type(town_field, "Surat")
    tab.press("enter")
    expect tab.count(css(".field-error")) == 1
    tab.type(town_field, "sur")
    for key in ["down", "enter"] { tab.press(key) }
    expect tab.value(country_field) == "India" and tab.count(css(".field-error")) == 0
    tab.click("Set the place")
    expect tab.is_visible("In Surat, India, as your brand has set.")
  })
}

test "eight towns are offered at most" {
  play(() => {
    towns = List.filled_by(10, i => Text("Town {"ABCDEFGHIJ"[i..i + 1]}"))
    tab = setting_of(brand_in(towns.reversed().map(it => "{it}, India")), "S")
    choose_country(tab, "India")
    expect offers_for(tab, "town") == towns[..8] and offers_for(tab, "town j") == ["Town J"]
  })
}

// ## On the form

test "a town that's typed elsewhere on the form is offered before it's sent" {
  play(() => {
    (admin, s) = (brand_in_six_towns(), joined("S"))
    tab = s.open_tab("/")
    tab.type("Business name", "S")
    choose_country(tab, "Pakistan")
    expect offers_for(tab, "Multan").is_empty()
    add_first_source(tab)
    tab.type(source_country, each("", "Pak"))
    expect offers_for(tab, "mu", field: source_town) == ["Multan, Pakistan"]
    pick(tab, "Multan, Pakistan")
    expect tab.value(source_town) == "Multan" and tab.value(source_country) == "Pakistan"

    // A pick outlasts a reload, as typing does.
    wait(2s)
    tab.reload()
    expect tab.value(source_country) == "Pakistan" and saved_answer(s) is none
    tab.click("Send answer")
    expect has_businesses(admin, "Multan, Pakistan", 2)
  })
}

test "the offers follow the form's rows as they change, go or are put away" {
  play(() => {
    _ = brand_with(["F"])
    factory =
      answered("F", [["a in Erode, India"], ["b in ERODE, India", "c in Ernakulam, India", "d"]])
    tab = factory.open_tab("/")
    expect offers_for(tab, "er") == ["Ernakulam, India", "Erode, India"]
    tab.type("Town of source 3 for material 2", "Erbil")  // It has no country.
    tab.type("Town of source 2 for material 2", "Eruvadi")
    tab.press("escape")
    tab.click("Remove material 1")
    expect offers_for(tab, "er") == ["ERODE, India", "Eruvadi, India"]
    tab.press("escape")
    tab.click("We're the origin")
    expect offers_for(tab, "er").is_empty()
  })
}

test "the brand is offered the towns on Places and on the form, when it enters an answer" {
  play(() => {
    admin = brand_in_six_towns()
    tab = admin.open_tab("/businesses/{id_of(admin, "S")}/answer")
    tab.type("Business name", "S")
    add_first_source(tab)
    choose_country(tab, "India")
    tab.type(town_field, "Suri")
    expect offers_for(tab, "sur", field: source_town) == ["Surat, India", "Suri, India"]
    tab.type(town_field, "SURAT")
    expect offers_for(tab, "sur", field: source_town) == ["Surat, India"]

    tab.type(town_field, "")
    tab.type(source_town, "sur")
    for key in ["down", "enter"] { tab.press(key) }
    expect tab.value(source_country) == "India" and has_businesses(admin, "Surat, India", 1)
    tab.click("Send answer")
    expect has_businesses(admin, "Surat, India", 2)
  })
}

test "a supplier is offered no town from the rest of the chain, and its page is sent none" {
  play(() => {
    admin = brand_in_six_towns()
    _ = admin.send(placing_call(id_of(admin, "S"), "Karur, India"))
    tab = joined("S").open_tab("/")
    add_first_source(tab)
    for field in [town_field, source_town] { expect offers_for(tab, "r", field: field).is_empty() }

    received = tab.received_text()
    expect received.contains("Heron")
    for town in ["Karur", "Tirupur", "Surat", "Hyderabad"] { expect not received.contains(town) }
  })
}

test "a town that's too long is refused at its field" {
  play(() => {
    _ = brand_with(["F"])
    factory = answered("F", [["a in Erode, India"]], at: "Erode, India")
    tab = factory.open_tab("/")
    field = each(town_field, source_town)
    expect offers_for(tab, "e".repeat(61), field: field).is_empty()
    tab.click("Save changes")
    expect tab.texts(css(".field-error")) == ["Keep the town to 60 characters."]
    expect tab.is_focused(field) and saved_answer(factory)?.place == typed_place("Erode, India")
  })
}
