import calls { Edit, Seen }
import email { Email }
import tasks
import test_tabs { css }
import server/scenarios { TestClient }
import ../share/answer { Answer, Material, Source }
import ../share/names { BusinessName }
import ./account_helpers { joined }
import ./factories
import ./forms
import ./helpers {
  address_of, answered, answering_call, brand_with, business_at, buying, change_contact, email_of,
  enter_answer, id_of, origin, saved_answer, separating, submit, whole_chain,
}
import ./main { play }

with scenarios

fn merge_by_name(admin: TestClient, duplicate: Str, kept: Str) {
  admin.send(Server.duplicates.merge(id_of(admin, duplicate), id_of(admin, kept)))
}

fn suggested_sizes(admin: TestClient) -> List<Int> {
  admin.send(Server.duplicates.suggestions()).map(it => it.ids.size)
}

fn names_in_chain(admin: TestClient) -> List<Text> {
  whole_chain(admin).businesses.map(it => it.name).sorted()
}

test "a merge reveals a mill that had two names, and can be undone" with test_tabs {
  play(() => {
    tab = brand_with(["north", "south"]).open_tab("/businesses")
    answered("north", [["mill", "exports"]])
    answered("south", [["exports"]])
    answered("mill", [])
    tab.reload()
    tab.click("exports")
    tab.click("More")
    tab.click("Merge with a duplicate…")
    tab.type(css("[name=other_id]"), "mil")
    tab.click("mill (mill@example.com)")
    tab.click("Next")
    expect tab.is_checked("Keep mill@example.com") and tab.is_disabled("Keep exports@example.com")
    tab.click("Merge")
    expect tab.has_text(css(".alert"), "If mill closed, every one of your 2 factories would stop.")

    tab.click("north")
    expect tab.texts(css(".purchases li"))
      == ["Material 1 from mill or mill (as “exports”) One source"]
    tab.back()
    tab.click("Separate exports@example.com")
    tab.click("Separate")
    expect tab.has_text(css(".alert"), "If mill closed, no factory would stop.")
  })
}

test "a merge closes the duplicate's form, and doesn't open the other to its contact" {
  play(() => {
    admin = brand_with(["factory"])
    factory = answered("factory", [["mill", "impostor"]])
    (mill, impostor) = (answered("mill", [["farm"]]), answered("impostor", [["dyer"]]))
    impostor_id = id_of(admin, "impostor")
    merge_by_name(admin, "impostor", "mill")
    expect names_in_chain(admin) == ["factory", "farm", "mill"]
    expect impostor.send(Server.forms.mine()) == :handed_over
    expect submit(impostor, origin("mill")) fails e and e.kind is :forbidden
    expect saved_answer(mill) == buying("mill", [["farm"]])
    expect saved_answer(factory) == buying("factory", [["mill", "impostor"]])

    admin.send(separating(impostor_id, "impostor"))
    expect saved_answer(impostor) == buying("impostor", [["dyer"]])
  })
}

test "a loop is refused whether a merge, an answer after one or an undo would make it" {
  play(() => {
    admin = brand_with(["factory"])
    answered("factory", [["weaver"], ["old"]])
    answered("weaver", [["mill"]])
    answered("old", [["dyer"]])
    expect merge_by_name(admin, "mill", "factory") fails e and e.message.contains("supply loop")

    old_id = id_of(admin, "old")
    merge_by_name(admin, "old", "weaver")
    expect submit(joined("mill"), buying("mill", [["old"]])) fails e
      and e.message.contains("supply loop")
    answered("dyer", [["old"]])
    expect admin.send(separating(old_id, "old")) fails e and e.message.contains("supply loop")
  })
}

test "of a merge and an answer that would make a loop together, exactly one is refused" {
  play(() => {
    admin = brand_with(["weaver", "dyer"])
    weaver = joined("weaver")
    merging = Server.duplicates.merge(id_of(admin, "dyer"), id_of(admin, "weaver"))
    answering = answering_call(weaver, buying("weaver", [["dyer"]]))
    simulate(only: [], () => {
      replies = tasks.map_index(2, i => if i == 0 {
        admin.post_call(merging)
      } else {
        weaver.post_call(answering)
      })

      expect replies.count(reply => reply.status() == 200) == 1
      expect replies.count(reply => reply.contains("supply loop")) == 1
    })
  })
}

test "a factory that's merged still counts as one, however many merges follow" {
  play(() => {
    admin = brand_with(["sewer", "knitter"])
    answered("sewer", [["first", "second"]])
    knitter_id = id_of(admin, "knitter")
    merge_by_name(admin, "knitter", "first")
    merge_by_name(admin, "knitter", "second")  // The first merge left it the factory's name.
    [second, _] = whole_chain(admin).businesses else panic("two should be left")
    expect second.is_factory and second.duplicates.size == 2

    admin.send(separating(knitter_id, "knitter"))
    factories = whole_chain(admin).businesses.filter(it => it.is_factory)
    expect factories.map(it => it.name).sorted() == ["knitter", "sewer"]
  })
}

test "an undo gives a business back the address that its customers know it by" {
  play(() => {
    admin = brand_with(["north", "south"])
    answered("north", [["mill"]])
    answered("south", [["dyer"]])
    mill_id = id_of(admin, "mill")
    change_contact(admin, from: "mill", to: "successor")
    before = whole_chain(admin)
    merge_by_name(admin, "mill", "dyer")
    admin.send(separating(mill_id, "successor"))
    expect whole_chain(admin) == before
  })
}

test "a factory that's added at a merged address is the one that's a factory after an undo" {
  play(() => {
    admin = brand_with(["sewer"])
    answered("sewer", [["knitter"], ["mill"]])
    knitter_id = id_of(admin, "knitter")
    merge_by_name(admin, "knitter", "mill")
    admin.send(Server.factories.add("Knit Works", address_of("knitter")))
    admin.send(separating(knitter_id, "knitter"))
    factories = whole_chain(admin).businesses.filter(it => it.is_factory)
    expect factories.map(it => "{it.name}: {it.address}").sorted()
      == ["Knit Works: knitter@example.com", "sewer: sewer@example.com"]
  })
}

test "removing a merged factory removes it under both its names" {
  play(() => {
    admin = brand_with(["north", "north-ltd"])
    merge_by_name(admin, "north-ltd", "north")
    admin.send(Server.factories.remove(id_of(admin, "north")))
    expect names_in_chain(admin).is_empty()
  })
}

test "a merge from a screen that's out of date is refused, with the reason" {
  play(() => {
    admin = brand_with(["factory"])
    answered("factory", [["east", "west"]])
    (east, west) = (id_of(admin, "east"), id_of(admin, "west"))
    answered("east", [])
    expect admin.send(Server.duplicates.merge(east, west)) fails e
      and e.message.contains("Keep that one")
    expect admin.send(Server.duplicates.merge(east, east)) fails e and e.kind is :invalid
    admin.send(Server.duplicates.merge(west, east))
    expect admin.send(Server.duplicates.merge(east, west)) fails e
      and e.message.contains("has been merged")
  })
}

test "lookalikes are suggested until the brand merges them or tells them apart" with test_tabs {
  play(() => {
    admin = brand_with(["factory"])

    // There are enough at example.com, even after the merge, to be one group.
    answered("factory", [["mill", "mill-ltd"], ["farm", "the-farm"], ["dyer", "printer"]])
    tab = admin.open_tab("/map")
    expect tab.has_text(css(".alert"), "1 group and 2 pairs of businesses may be the same")
    tab.click("Review")
    expect tab.texts(css(".lookalikes .pair a")).sorted()
      == ["farm", "mill", "mill-ltd", "the-farm"]
    tab.click("farm@example.com and the-farm@example.com are different")
    tab.click("Merge mill@example.com and mill-ltd@example.com")
    tab.click("Keep mill-ltd@example.com")
    tab.click("Merge")
    expect tab.texts(css(".duplicates small")) == ["mill@example.com"]
    expect suggested_sizes(admin) == [6]
  })
}

fn rep(number: Int) -> Email { email_of("rep{number}@indus.example") }

// Adds a factory at a domain of its own, whose only source of denim is Indus Mill.
fn add_customer_of_indus(admin: TestClient, number: Int) {
  name: BusinessName = "Factory {number}"
  admin.send(Server.factories.add(name, email_of("office@factory{number}.example")))
  sources = [Source { id: 1, name: "Indus Mill", address: rep(number) }]
  answer = Answer { name, supply: :buys([Material { id: 1, name: "Denim", sources }]) }
  enter_answer(admin, id_of(admin, name), answer)
}

test "the warning stays when a sixth factory names the same mill" with test_tabs {
  play(() => {
    admin = brand_with([])
    for number in 1..=each(5, 6, 7) { add_customer_of_indus(admin, number) }
    expect admin.open_tab("/map").screen().contains("may be the same")
  })
}

fn brand_with_seven_reps() -> TestClient {
  admin = brand_with([])
  for number in 1..=7 { add_customer_of_indus(admin, number) }
  admin
}

fn merge_reps(admin: TestClient, duplicate: Int, kept: Int) {
  ids = [duplicate, kept].map(number => business_at(admin, "{rep(number)}").id)
  admin.send(Server.duplicates.merge(ids[0], ids[1]))
}

test "a mill at seven addresses is one suggestion, from which any two can be merged"
    with test_tabs {
  play(() => {
    admin = brand_with_seven_reps()
    tab = admin.open_tab("/map")
    expect tab.has_text(css(".alert"), "1 group of businesses may be the same")
    tab.click("Review")
    expect tab.count(css(".lookalikes > li")) == 1
    expect tab.texts(css(".members small")) == List.filled_by(7, i => "{rep(i + 1)}")
    tab.click("Merge rep7@indus.example with another")
    tab.type(css("[name=other_id]"), "example")
    expect tab.count(css("[role=option]")) == 6
    tab.click("Indus Mill (rep3@indus.example)")
    tab.click("Next")
    tab.click("Keep rep3@indus.example")
    tab.click("Merge")
    expect suggested_sizes(admin) == [6]

    for number in 2..=6 { merge_reps(admin, number, kept: 1) }
    expect suggested_sizes(admin).is_empty()
    tab.click("Risks")
    expect tab.texts(css(".ranking .two-lines a")) == ["Indus Mill"]
    expect tab.texts(css(".share b")) == ["7 of 7"]
  })
}

test "a group that's said to be all different is suggested again when another joins it"
    with test_tabs {
  play(() => {
    admin = brand_with_seven_reps()
    tab = admin.open_tab("/businesses/lookalikes")
    tab.click("They're all different")
    expect tab.count(css(".lookalikes > li")) == 0
    add_customer_of_indus(admin, 8)
    tab.reload()
    expect tab.count(css(".lookalikes > li")) == 1 and tab.count(css(".members li")) == 8

    // Whichever of the two is kept, nobody is new any more.
    if each(true, false) { merge_reps(admin, 8, kept: 1) } else { merge_reps(admin, 1, kept: 8) }
    expect suggested_sizes(admin).is_empty()
  })
}

test "such a group doesn't come back as its members leave, even as pairs" {
  play(() => {
    admin = brand_with_seven_reps()
    admin.send(Server.duplicates.dismiss_group(admin.send(Server.duplicates.suggestions())[0].ids))
    for number in 1..=5 {
      admin.send(Server.factories.remove(id_of(admin, "Factory {number}")))
      expect suggested_sizes(admin).is_empty()
    }
  })
}
