import test_tabs { css }
import server/scenarios { TestClient, checkpoint }
import ./account_helpers { joined }
import ./duplicates
import ./factories
import ./forms
import ./helpers {
  address_of, answered, brand_with, buying, change_contact, email_of, id_of, letters_to, origin,
  risks, saved_answer, separating, submit, whole_chain,
}
import ./main { play }
import ./sample_chains { brand_with_answered_mill, mill_and_spinner }

with scenarios

test "a new contact takes over the form, and the chain stays joined" with test_tabs {
  play(() => {
    admin = brand_with(["factory"])
    answered("factory", [["mill"]])
    (former, since) = (answered("mill", [["farm"]]), checkpoint())
    tab = admin.open_tab("/businesses/{id_of(admin, "mill")}")
    tab.click("More")
    tab.click("Change its contact…")
    tab.type("New contact's email", "farm@example.com")
    tab.click("Send the form")
    expect tab.has_text(css("dialog"), "That address belongs to another business in your chain.")
    tab.type("New contact's email", "successor@example.com")
    tab.click("Send the form")
    expect tab.texts(css(".customers a")) == ["factory"]
    expect tab.texts(css(".duplicates small")) == ["mill@example.com"]

    expect letters_to("successor", since).size == 1
    expect saved_answer(joined("successor")) == buying("mill", [["farm"]])
    expect former.open_tab("/").is_visible("There's nothing for you to fill in")
    expect submit(former, origin("mill")) fails e and e.kind is :forbidden
  })
}

test "a contact isn't replaced from a screen that shows an earlier one" {
  play(() => {
    admin = brand_with(["factory"])
    (id, seen) = (id_of(admin, "factory"), Seen.of(Text("factory@example.com")))
    admin.send(Server.contacts.change(id, seen, address_of("ann")))
    expect admin.send(Server.contacts.change(id, seen, address_of("bo"))) fails e
      and e.code == "changed_elsewhere"
  })
}

test "a mill is still suggested as a duplicate by the address that its contact had" {
  play(() => {
    admin = brand_with([])
    for (name, address) in [
      ("Indus", "sales@indus.example"), ("IM Exports", "export@indus.example"),
    ] {
      admin.send(Server.factories.add(name, email_of(address)))
    }

    suggested = admin.send(Server.duplicates.suggestions())
    seen = Seen.of(Text("sales@indus.example"))
    admin.send(Server.contacts.change(id_of(admin, "Indus"), seen, address_of("owner")))
    expect suggested.size == 1 and admin.send(Server.duplicates.suggestions()) == suggested
  })
}

test "the brand is warned before it separates a mill from the address that it's named by"
    with test_tabs {
  play(() => {
    admin = brand_with(["factory"])
    answered("factory", [["mill"]])
    answered("mill", [["farm"]])
    id = id_of(admin, "mill")
    change_contact(admin, from: "mill", to: "successor")
    tab = admin.open_tab("/businesses/{id}")
    tab.click("Separate mill@example.com")
    expect whole_chain(admin).businesses.size == 3
    expect tab.has_text(css("dialog"), "mill leaves the map")
    tab.click("Cancel")
    expect tab.texts(css(".purchases a")) == ["farm"]
  })
}

test "a mistyped contact is put right by changing back" {
  play(() => {
    (admin, contact) = brand_with_answered_mill()
    expect risks(admin) == mill_and_spinner
    change_contact(admin, from: "old", to: "typo")
    expect risks(admin) == mill_and_spinner
    (mistyped, since) = (joined("typo"), checkpoint())
    change_contact(admin, from: "typo", to: "old")
    expect risks(admin) == mill_and_spinner
    expect letters_to("old", since).size == 1
    expect saved_answer(contact) == buying("mill", [["spinner"]])
    expect mistyped.send(Server.forms.mine()) == :handed_over
  })
}

test "a refused contact comes with advice to merge only if the brand could" {
  play(() => {
    admin = brand_with(["factory", "rival"])
    factory = answered("factory", [["mill"], ["dropped"]])
    submit(factory, buying("factory", [["mill"]]))
    answered("mill", [["farm"]])
    expect change_contact(admin, from: "mill", to: "rival") fails e
      and e.message
        == "That address has a form of its own. If it's the same business, merge the two."

    // One isn't on any screen, and a merge with the other would make a loop.
    expect change_contact(admin, from: "mill", to: each("dropped", "farm")) fails e
      and not e.message.contains("merge")
  })
}

test "a merged address can be the contact, unless it has an answer of its own" {
  play(() => {
    admin = brand_with(["factory"])
    answered("factory", [["mill", "agent", "exports"]])
    for name in ["mill", "exports"] { answered(name, []) }
    for name in ["agent", "exports"] {
      admin.send(Server.duplicates.merge(id_of(admin, name), id_of(admin, "mill")))
    }

    expect change_contact(admin, from: "mill", to: "exports") fails e
      and e.message
        == "That address has an answer of its own, which would be lost. Enter another address."
    change_contact(admin, from: "mill", to: "agent")
    expect saved_answer(joined("agent")) == origin("mill")
  })
}

test "a screen from before a change back doesn't separate the other address" {
  play(() => {
    (admin, _) = brand_with_answered_mill()
    change_contact(admin, from: "old", to: "typo")
    [shown] = whole_chain(admin).businesses.flat_map(it => it.duplicates) else never
    change_contact(admin, from: "typo", to: "old")
    expect admin.send(separating(shown.id, "old")) fails e and e.code == "changed_elsewhere"
  })
}
