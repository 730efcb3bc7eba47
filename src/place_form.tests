// Giving places on the form, and what becomes of a location that an earlier release saved.
import test_tabs { css }
import server/scenarios { wait }
import ../share/answer { Answer }
import ../share/place { typed_place, TypedPlace }
import ./account_helpers { joined }
import ./helpers {
  answer_old_form, answered, answering_call, brand_with, buying, id_of, origin, saved_answer,
}
import ./main { play }
import ./page_helpers { type_source }

with scenarios, test_tabs

test "a form gives a place for its business and for a source, and can take them back" {
  play(() => {
    _ = brand_with(["factory"])
    factory = joined("factory")
    tab = factory.open_tab("/")
    expect not tab.screen().contains("Location")
    tab.type("Country (optional)", "turk")
    tab.click(css("[role=option]", text: "Türkiye"))
    tab.type("Town (optional)", "Izmir")
    tab.click("We buy them in")
    tab.type("Material 1", "Denim")
    type_source(tab, 1, 1, "east")
    tab.type("Country of source 1 for material 1", "ind")
    tab.press("enter")
    tab.type("Town of source 1 for material 1", "Erode")

    // They outlast a reload, both before they're sent and after.
    wait(2s)
    tab.reload()
    tab.click("Send answer")
    expect saved_answer(factory)?.place == typed_place("Izmir, Türkiye")
    expect saved_answer(factory)?.sources().map(it => it.place) == [typed_place("Erode, India")]
    tab.reload()
    expect tab.value("Country (optional)") == "Türkiye"
    expect tab.value("Country of source 1 for material 1") == "India"

    for field in ["Country (optional)", "Town (optional)", "Town of source 1 for material 1"] {
      tab.type(field, "")
    }

    tab.click("Save changes")
    expect saved_answer(factory)?.place == TypedPlace {}
    expect saved_answer(factory)?.sources().map(it => it.place) == [typed_place("India")]
  })
}

test "a town without a country is refused at that field, and nothing is saved" {
  play(() => {
    _ = brand_with(["factory"])
    factory = answered("factory", [["east"], ["west", "north"]])
    tab = factory.open_tab("/")
    field = each("Town (optional)", "Town of source 2 for material 2")
    tab.type(field, "Hyderabad")
    tab.click("Save changes")
    expect tab.texts(css(".field-error")) == ["Choose this town's country too."]
    expect tab.is_focused(field)
    expect saved_answer(factory) == buying("factory", [["east"], ["west", "north"]])
  })
}

test "a country that isn't listed is refused, by the page and by the server" {
  play(() => {
    _ = brand_with(["factory"])
    factory = answered("factory", [])
    tab = factory.open_tab("/")
    tab.type("Country (optional)", "Atlantis")
    tab.click("Save changes")
    expect tab.texts(css(".field-error")) == ["Choose a country from the list."]

    unlisted = Answer { ..origin("factory"), place: TypedPlace { country: "atlantis" } }
    expect factory.post_call(answering_call(factory, unlisted)).contains("from the list")
    expect saved_answer(factory) == origin("factory")
  })
}

test "Enter picks the country that's meant, by its listed name or its other one" {
  play(() => {
    _ = brand_with(["factory"])
    tab = joined("factory").open_tab("/")
    meanings: List<(Text, Text)> = [
      ("turkey", "Türkiye"),
      ("Turke", "Türkiye"),
      ("Viet Nam", "Vietnam"),
      ("UK", "United Kingdom"),
      ("usa", "United States"),
      ("UAE", "United Arab Emirates"),
      (" uk ", "United Kingdom"),
      ("Ukr", "Ukraine"),
      ("India", "India"),
    ]
    for (typed, meant) in meanings {
      tab.type("Country (optional)", typed)
      tab.press("enter")
      expect tab.value("Country (optional)") == meant
    }
  })
}

test "a form opens with its old location filled in as a place, which can be cleared" {
  play(() => {
    admin = brand_with(["mill"])
    answer_old_form("mill", "Gazipur, bangladesh")
    tab = admin.open_tab("/businesses/{id_of(admin, "mill")}/answer")
    expect tab.value("Country (optional)") == "Bangladesh"
    expect tab.value("Town (optional)") == "Gazipur"
    tab.click("Save changes")
    expect tab.has_text(css(".facts"), "Gazipur, Bangladesh")

    tab.click("Edit its answer")
    tab.type("Country (optional)", "")
    tab.type("Town (optional)", "")
    tab.click("Save changes")
    expect tab.is_visible("Edit its answer") and not tab.screen().contains("Gazipur")
  })
}

test "an old location that gives no place is shown until the answer gives one" {
  play(() => {
    admin = brand_with(["mill"])
    answer_old_form("mill", "near Tirupur")
    tab = admin.open_tab("/businesses/{id_of(admin, "mill")}/answer")
    expect tab.value("Country (optional)") == "" and tab.value("Town (optional)") == ""
    expect tab.has_text(css(".old-location"), "near Tirupur")
    tab.type("Business name", "The Mill")
    tab.click("Save changes")
    expect tab.has_text(css(".facts"), "near Tirupur")

    tab.click("Edit its answer")
    tab.type("Country (optional)", "India")
    tab.click("Save changes")
    expect tab.has_text(css(".facts"), "India") and not tab.screen().contains("near Tirupur")
  })
}

test "each source keeps its own place when a row above it is removed" {
  play(() => {
    _ = brand_with(["factory"])
    factory =
      answered("factory", [["zips in Peru"], ["east in Nepal", "west in Erode, India", "north"]])
    tab = factory.open_tab("/")
    tab.type("Country of source 1 for material 2", "Chad")
    tab.click("Remove source 1 for material 2")
    tab.type("Country of source 2 for material 2", "Mali")
    tab.click("Remove material 1")
    expect tab.value("Country of source 1 for material 1") == "India"
    tab.click("Save changes")
    expect saved_answer(factory)?.sources().map(it => it.place)
      == [typed_place("Erode, India"), typed_place("Mali")]
  })
}
