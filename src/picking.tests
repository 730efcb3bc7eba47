// Picking a country or a town never saves or sends anything.
import test_tabs { BrowserTab, css }
import server/scenarios { checkpoint, wait }
import ../share/place { typed_place }
import ./account_helpers { joined }
import ./helpers { answered, brand_with, id_of, letters_to, saved_answer, whole_chain }
import ./main { play }
import ./page_helpers { add_first_source, country_field, ranked_places, source_country }

with scenarios, test_tabs

test "Enter after a country's whole name leaves the dialog open for the town" {
  play(() => {
    factories = List.filled_by(6, i => Text("F{i}"))
    admin = brand_with(factories)
    for name in factories { answered(name, [["M in Tirupur, India"]]) }
    tab = admin.open_tab("/businesses/{id_of(admin, "M")}")
    tab.click("Set its place…")
    tab.type(country_field, "India")
    for _ in 0..2 { tab.press("enter") }
    expect tab.is_visible("Set the place") and tab.value(country_field) == "India"
    expect tab.is_visible("In Tirupur, India, as its customers say.")
    places = admin.open_tab("/places")
    expect ranked_places(places, "towns")[0].starts_with("1 | Tirupur, India | 1 | 6 of 6")

    tab.type("Town (optional)", "Erode")
    tab.click("Set the place")
    places.reload()
    expect ranked_places(places, "towns")[0].starts_with("1 | Erode, India | 1 | 6 of 6")
  })
}

test "nor does it send a form, whether a supplier or the brand is filling it in" {
  play(() => {
    (admin, factory, since) = (brand_with(["F"]), joined("F"), checkpoint())
    tab = if each(true, false) {
      factory.open_tab("/")
    } else {
      admin.open_tab("/businesses/{id_of(admin, "F")}/answer")
    }

    add_first_source(tab)
    tab.type(source_country, "niger")
    tab.press("enter")
    tab.type(country_field, "Pakistan")
    tab.press("enter")
    expect letters_to("farm", since).is_empty() and saved_answer(factory) is none
    expect tab.value(source_country) == "Niger" and tab.value(country_field) == "Pakistan"

    tab.click("Send answer")
    expect saved_answer(factory)?.place == typed_place("Pakistan")
    expect saved_answer(factory)?.sources().map(it => it.place) == [typed_place("Niger")]
  })
}

// ## Any way of picking, in any field

table Fields  | country: Str                         | town: Str                         | button: Str {
  own_place   | "Country (optional)"                 | "Town (optional)"                 | "Save changes"
  of_a_source | "Country of source 1 for material 1" | "Town of source 1 for material 1" | "Save changes"
  setting     | "Country (optional)"                 | "Town (optional)"                 | "Set the place"
}

type Move = enter | shift_enter | held_enter | down | up | click

fn make(tab: BrowserTab, move: Move) {
  match move {
    :enter | :down | :up => tab.press(move.name)
    :shift_enter => tab.press("shift+enter")
    :held_enter => {
      tab.key_down("enter")
      tab.key_repeat("enter")
      tab.key_up("enter")
    }
    :click => if tab.texts(css("[role=option]")).first() is some(offer) {
      tab.click(css("[role=option]", text: offer))
    }
  }
}

// Runs `pick` on a form that has a change to save, and checks that only its button saves that.
fn check_only_button_saves(fields: Fields, pick: fn(BrowserTab)) {
  play(() => {
    admin = brand_with(["F"])
    factory = answered("F", [["a"], ["b in Erode, India"]])
    before = whole_chain(admin)
    tab = if fields is :setting {
      admin.open_tab("/businesses/{id_of(admin, "F")}")
    } else {
      factory.open_tab("/")
    }

    if fields is :setting { tab.click("Set its place…") } else { tab.type("Material 1", "Cotton") }
    pick(tab)
    wait(10s)
    expect whole_chain(admin) == before and tab.is_visible(fields.button)

    tab.type(fields.country, "Peru")
    make(tab, :click)
    tab.click(fields.button)
    expect whole_chain(admin) != before
  })
}

test "whatever is typed and pressed in a country's field, nothing is saved" {
  set_time_limit(5m)
  fields = Fields.all[each(0..3)]
  typed = each("India", "niger", "TÜRKİYE", "turkey", "Ind", "", "Atlantis")
  check_only_button_saves(fields, tab => {
    for first in Move.all {
      for second in Move.all {
        tab.type(fields.country, typed)
        for move in [first, second] { make(tab, move) }
      }
    }
  })
}

test "nor is it when a town is picked, however much of its name was typed" {
  set_time_limit(5m)
  (fields, typed) = (Fields.all[each(0..3)], each("e", "Erode"))
  move = each(Move.enter, Move.held_enter, Move.click)
  check_only_button_saves(fields, tab => {
    tab.type(fields.town, typed)
    tab.press("down")
    make(tab, move)
    expect tab.value(fields.town) == "Erode" and tab.value(fields.country) == "India"
  })
}
