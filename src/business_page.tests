// The brand's screen for one business, and answering for it.
import calls { Edit }
import test_tabs { css }
import server/scenarios { wait }
import ./account_helpers { joined }
import ./duplicates
import ./helpers {
  answered, brand_with, buying, first_answer_call, id_of, origin, saved_answer, submit, whole_chain,
}
import ./main { play }
import ./on_behalf
import ./page_helpers { type_source }
import ./sample_chains { brand_with_hidden_mill }
import ../share/answer { Answer }

with scenarios, test_tabs

test "a business's screen has its sources, its customers and what could stop it" {
  play(() => {
    tab = brand_with_hidden_mill().open_tab("/businesses")
    tab.click("seems-safe")
    expect tab.texts(css(".purchases li")) == ["Material 1 from east or west"]
    expect tab.texts(css(".threats a")) == ["mill"] and tab.count(css(".customers li")) == 0
    expect tab.screen().contains("Entered by seems-safe on")

    tab.click("west")
    expect tab.has_text(css(".alert"), "If west closed, 1 of your 4 factories would stop.")
    expect tab.texts(css(".purchases li")) == ["Material 1 from mill One source"]
    expect tab.texts(css(".customers li")) == ["needy Material 2", "seems-safe Material 1"]

    tab.click("needy")
    expect tab.texts(css(".threats a")) == ["mill", "other", "west"]
  })
}

test "the brand enters an answer for a supplier, who can then correct it" {
  play(() => {
    admin = brand_with(["factory"])
    answered("factory", [["mill"]])
    office = admin.open_tab("/chase")
    office.click("mill")
    office.click("Enter its answer")
    office.type("Business name", "Mill")
    office.click("We buy them in")
    office.type("Material 1", "Cotton")
    type_source(office, 1, 1, "factory")
    office.click("Send answer")
    expect office.screen().contains("That would make a supply loop")
    type_source(office, 1, 1, "farm")
    office.click("Send answer")
    expect office.texts(css(".purchases a")) == ["farm"]
      and office.screen().contains("Entered by Admin")

    tab = joined("mill").open_tab("/")
    expect tab.has_text(css(".alert"), "This answer was entered for you")
    tab.click("We're the origin")
    tab.click("Save changes")
    expect tab.has_text(css(".alert"), "You answered on")
    office.reload()
    expect office.is_visible("Nothing. It has declared itself the origin.")
  })
}

test "the brand is told which source would make a loop, and no other is blamed" {
  play(() => {
    admin = brand_with(["factory"])

    // The farm is new, or is known, or has answered.
    (is_known, has_answered) = each((false, false), (true, false), (true, true))
    answered("factory", if is_known { [["mill"], ["farm"]] } else { [["mill"]] })
    if has_answered { answered("farm", []) }
    before = whole_chain(admin)
    office = admin.open_tab("/businesses/{id_of(admin, "mill")}/answer")
    office.type("Business name", "Mill")
    office.click("We buy them in")
    office.type("Material 1", "Cotton")
    type_source(office, 1, 1, "farm")
    office.click("Add an alternative source for material 1")
    (source, refusal) = each(
      ("factory", "That would make a supply loop, since factory already depends on Mill."),
      ("mill", "A business can't be its own source. Leave out what it makes itself."),
    )

    type_source(office, 1, 2, source)
    office.click("Send answer")
    expect office.texts(css(".field-error")) == [refusal]
    expect office.is_focused("Email of source 2 for material 1")
    expect whole_chain(admin) == before
  })
}

test "an answer that the brand cancels isn't saved, or kept as a draft" {
  play(() => {
    office = brand_with(["factory"]).open_tab("/businesses")
    office.click("factory")
    office.click("Enter its answer")
    office.click("We're the origin")
    office.click("Cancel")
    office.click("Enter its answer")
    expect not office.is_checked("We're the origin")
  })
}

test "what the brand typed can still be read after a colleague has merged the business" {
  play(() => {
    admin = brand_with(["north", "south"])
    north = id_of(admin, "north")
    office = admin.open_tab("/businesses/{north}/answer")
    office.click("We buy them in")
    office.type("Material 1", "Selvedge denim")
    wait(2s)
    admin.send(Server.duplicates.merge(north, id_of(admin, "south")))
    office.reload()
    expect office.is_visible("That business has been merged into another.")
    expect office.is_visible("Selvedge denim")
  })
}

test "the brand doesn't overwrite an answer that arrives while it's typing one" {
  play(() => {
    admin = brand_with(["factory"])
    office = admin.open_tab("/businesses/{id_of(admin, "factory")}/answer")
    office.click("We're the origin")
    factory = answered("factory", [["mill"]])
    wait(each(0s, 15s))
    office.click(css("footer .primary"))
    expect saved_answer(factory) == buying("factory", [["mill"]])
  })
}

test "a supplier can't read or fill in a form as the brand does, even its own source's" {
  play(() => {
    admin = brand_with(["factory"])
    factory = answered("factory", [["mill"]])
    mill = id_of(admin, "mill")
    expect factory.send(Server.on_behalf.form(mill)) fails e and e.kind is :forbidden
    answering = first_answer_call(mill, origin("mill"))
    expect factory.send(answering) fails e and e.kind is :forbidden
    expect admin.send(Server.on_behalf.form("nobody")) fails e and e.kind is :not_found
  })
}

test "the brand's copy of a form goes by the name on the map, and has no customer's words in it" {
  play(() => {
    admin = brand_with(["factory"])
    factory = joined("factory")
    var materials = buying("factory", [["mill"]]).materials()
    for name in ["Our cheap backup", "Indus Mill"] {
      materials[0].sources[0].name = name
      submit(factory, Answer { name: "factory", supply: :buys(materials) })
    }

    office = admin.open_tab("/chase")
    office.click("Indus Mill")
    office.click("Enter its answer")
    expect office.texts(css("h1")) == ["Answer for Indus Mill"]
    expect office.value("Business name") == ""
  })
}
