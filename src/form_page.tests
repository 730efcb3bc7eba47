// Suppliers filling in the form on the page.
import test_tabs { BrowserTab, css, open_tab }
import server/scenarios { wait }
import ./account_helpers { join_by_form, joined }
import ./helpers { answered, brand_with, change_contact, saved_answer }
import ./main { play }
import ./page_helpers { type_source }
import ../share/answer { Answer }

with scenarios, test_tabs

// Gives each material as in "Denim: east or west".
fn summary(answer: Answer?) -> List<Text> {
  (answer else return []).materials().map(material => {
    "{material.name}: {material.sources.map(source => source.address.local_part).join(" or ")}"
  })
}

test "a factory lists materials and alternatives, and later takes one away" {
  play(() => {
    _ = brand_with(["factory"])
    factory = joined("factory")
    tab = factory.open_tab("/")
    expect tab.is_visible("Who supplies your fabric?") and tab.value("Business name") == "factory"
    tab.click("We buy them in")
    tab.type("Material 1", "Denim")
    type_source(tab, 1, 1, "east")
    tab.click("Add an alternative source for material 1")
    type_source(tab, 1, 2, "west")
    tab.click("Add another material")
    tab.type("Material 2", "Zips")
    type_source(tab, 2, 1, "zipper")
    tab.click("Send answer")
    expect summary(saved_answer(factory)) == ["Denim: east or west", "Zips: zipper"]
    expect tab.has_text(css(".alert"), "You answered on")

    tab.reload()
    tab.click("Remove source 1 for material 1")
    tab.click("Remove material 2")
    tab.click("Save changes")
    expect summary(saved_answer(factory)) == ["Denim: west"]
  })
}

test "a named supplier joins and declares itself the origin" {
  play(() => {
    _ = brand_with(["factory"])
    answered("factory", [["farm"]])
    tab = open_tab("/")
    join_by_form(tab, "farm")
    expect tab.is_visible("Who supplies your materials?") and not tab.screen().contains("factory")
    tab.type("Business name", "Green Farm")
    tab.click("We're the origin")
    tab.click("Send answer")
    tab.reload()
    expect tab.is_checked("We're the origin") and tab.value("Business name") == "Green Farm"
  })
}

test "a loop is explained without naming the source that makes it, and what was typed stays" {
  play(() => {
    _ = brand_with(["factory"])
    answered("factory", [["weaver"]])
    weaver = joined("weaver")
    tab = weaver.open_tab("/")
    tab.type("Business name", "Weaver")
    tab.click("We buy them in")
    tab.type("Material 1", "Yarn")
    type_source(tab, 1, 1, "spinner")
    tab.click("Add an alternative source for material 1")
    type_source(tab, 1, 2, "factory")
    tab.click("Send answer")
    expect tab.has_text(css("form"), "since one of these sources already depends on Weaver.")
    expect tab.count(css("[aria-invalid=true]")) == 0

    tab.click("Remove source 2 for material 1")
    tab.click("Send answer")
    expect summary(saved_answer(weaver)) == ["Yarn: spinner"]
  })
}

test "a form isn't sent until it's complete" {
  play(() => {
    _ = brand_with(["factory"])
    factory = joined("factory")
    tab = factory.open_tab("/")
    tab.click("Send answer")
    expect tab.count(css(".field-error")) == 1
    tab.click("We buy them in")
    tab.click("Send answer")
    expect tab.count(css(".field-error")) == 3 and saved_answer(factory) is none
  })
}

test "a half-filled form outlasts a reload, and is saved whatever the network does" {
  play(() => {
    _ = brand_with(["factory"])
    factory = joined("factory")
    tab = factory.open_tab("/")
    tab.click("We buy them in")
    tab.type("Material 1", "Denim")
    type_source(tab, 1, 1, "east")
    wait(2s)
    tab.reload()
    tab.set_network(each(:lost_request(1), :lost_reply(1), :repeat(5s)))
    tab.click("Send answer")
    wait(45s)
    expect summary(saved_answer(factory)) == ["Denim: east"] and tab.is_visible("Save changes")
  })
}

test "someone whom nobody has named is told so, and is kept from the brand's screens" {
  play(() => {
    tab = joined("stranger").open_tab("/")
    expect tab.is_visible("There's no form for you yet") and not tab.is_visible("People")
    tab.visit("/businesses")
    expect tab.texts(css("h1")) == ["You don't have permission to do that."]
  })
}

test "what was typed can still be read after the form has gone to another contact" {
  play(() => {
    admin = brand_with(["factory"])
    tab = joined("factory").open_tab("/")
    tab.click("We buy them in")
    tab.type("Material 1", "Selvedge denim")
    wait(2s)
    change_contact(admin, from: "factory", to: "successor")
    tab.reload()
    expect tab.is_visible("There's nothing for you to fill in")
    expect tab.screen().contains("Selvedge denim")
  })
}
