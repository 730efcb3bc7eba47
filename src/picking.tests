// Picking a country or a town never saves or sends anything.
import test_tabs { BrowserTab, css }
import server/scenarios { checkpoint }
import ../share/place { typed_place }
import ./account { joined }
import ./form_mail { letters_to }
import ./form_page { type_source }
import ./helpers { answered, brand_with, id_of, saved_answer }
import ./main { play }
import ./places_page { ranking }

with scenarios, test_tabs

const own_country = "Country (optional)"
const source_country = "Country of source 1 for material 1"

// Fills in all that the form needs, so that nothing stops it from being sent.
fn fill_in_form(tab: BrowserTab) {
  tab.click("We buy them in")
  tab.type("Material 1", "Cotton")
  type_source(tab, 1, 1, "farm")
}

test "Enter after a country's whole name leaves the dialog open for the town" {
  play(() => {
    factories = List.filled_by(6, i => Text("F{i}"))
    admin = brand_with(factories)
    for name in factories { answered(name, [["M in Tirupur, India"]]) }
    tab = admin.open_tab("/businesses/{id_of(admin, "M")}")
    tab.click("Set its place…")
    tab.type(own_country, "India")
    for _ in 0..2 { tab.press("enter") }
    expect tab.is_visible("Set the place") and tab.value(own_country) == "India"
    expect tab.is_visible("In Tirupur, India, as its customers say.")
    places = admin.open_tab("/places")
    expect ranking(places, "towns")[0].starts_with("1 | Tirupur, India | 1 | 6 of 6")

    tab.type("Town (optional)", "Erode")
    tab.click("Set the place")
    places.reload()
    expect ranking(places, "towns")[0].starts_with("1 | Erode, India | 1 | 6 of 6")
  })
}

test "nor does it send a form, whether a supplier or the brand is filling it in" {
  play(() => {
    (admin, factory, since) = (brand_with(["F"]), joined("F"), checkpoint())
    tab = if each(true, false) {
      factory.open_tab("/")
    } else {
      admin.open_tab("/businesses/{id_of(admin, "F")}/answer")
    }

    fill_in_form(tab)
    tab.type(source_country, "niger")
    tab.press("enter")
    tab.type(own_country, "Pakistan")
    tab.press("enter")
    expect letters_to("farm", since).is_empty() and saved_answer(factory) is none
    expect tab.value(source_country) == "Niger" and tab.value(own_country) == "Pakistan"

    tab.click("Send answer")
    expect saved_answer(factory)?.place == typed_place("Pakistan")
    expect saved_answer(factory)?.sources().map(it => it.place) == [typed_place("Niger")]
  })
}
