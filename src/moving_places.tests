// How the rankings of places follow answers, settings and merges. sample_chains.tests describes the
// chain.
import calls { Seen }
import test_tabs { css }
import server/scenarios { TestClient, checkpoint, kill, start, wait }
import ../share/answer { Answer }
import ../share/place { typed_place, TypedPlace }
import ./account_helpers { joined }
import ./duplicates
import ./helpers {
  answer_old_form, answered, answering_call, brand_with, change_contact, id_of, origin,
  placing_call, separating, submit,
}
import ./main { play }
import ./page_helpers { boxes, headline, ranked_places, ranked_towns, unplaced, where_is }
import ./placing
import ./sample_chains { jersey_chain }

with scenarios, test_tabs

test "a mill is placed by its customer, then by its answer, and then by the brand" {
  play(() => {
    (chain, s) = (jersey_chain(), joined("S"))
    (admin, id) = (chain.admin, id_of(chain.admin, "S"))
    with_s = "1 | Tirupur, India | 4 | 3 of 3 | H | F Only together, G Only together"
    chain.c_says("Tirupur, India")
    expect ranked_towns(admin)[0] == with_s
    blank_form = s.open_tab("/")
    expect blank_form.value("Country (optional)") == ""
      and blank_form.value("Town (optional)") == ""
    expect not blank_form.received_text().contains("Tirupur")
    blank_form.close()

    submit(s, origin("S", at: "Multan, Pakistan"))
    in_multan = ranked_towns(admin)
    expect in_multan[0] == "1 | Tirupur, India | 3 | 2 of 3 | H | F Only together"
    expect in_multan.has("2 | Multan, Pakistan | 1 | 1 of 3 |  | H")

    wait(1m)
    since = checkpoint()
    _ = admin.send(placing_call(id, "Tirupur, India"))
    wait(1m)
    expect ranked_towns(admin)[0] == with_s and since.outgoing_calls("").is_empty()
    form = s.open_tab("/")
    expect form.value("Town (optional)") == "Multan"
      and not form.received_text().contains("Tirupur")
    form.click("Save changes")
    form.close()
    kill()
    start([])
    expect ranked_towns(admin)[0] == with_s

    admin.send(Server.placing.clear(id, Seen.of(typed_place("Tirupur, India"))))
    expect ranked_towns(admin) == in_multan
  })
}

test "a merge takes the kept business's place, and a separation gives each its own back" {
  play(() => {
    admin = jersey_chain().admin
    (a, b) = (id_of(admin, "A"), id_of(admin, "B"))
    _ = admin.send(placing_call(b, "Erode, India"))
    expect ranked_towns(admin).has("1 | Tirupur, India | 2 | 1 of 3 | H | ")
    map = admin.open_tab("/map")
    map.click("B: Origin")
    link = map.address()

    admin.send(Server.duplicates.merge(b, a))
    expect ranked_towns(admin)[0] == "1 | Tirupur, India | 2 | 2 of 3 | H | F"
    expect not ranked_towns(admin).any(row => row.contains("Erode"))
    map.visit(link)
    expect headline(map) == "If A closed, 1 of your 3 factories would stop."
    expect boxes(map, "stopped") == ["F"]

    admin.send(separating(b, "B"))
    change_contact(admin, from: "B", to: "successor")
    expect where_is(admin, "B")[0] == "In Erode, India, as your brand has set."
    expect where_is(admin, "A")[0] == "In Tirupur, India, as its own answer says."
  })
}

test "towns of one name in two countries are two, and no supplier can open Places" {
  play(() => {
    chain = jersey_chain()
    before = ranked_towns(chain.admin)
    town_alone = Answer { ..origin("A"), place: TypedPlace { town: "Hyderabad" } }
    expect chain.a.post_call(answering_call(chain.a, town_alone)).contains("answer.place.town")
    expect ranked_towns(chain.admin) == before

    submit(chain.a, origin("A", at: "Hyderabad, India"))
    submit(chain.b, origin("B", at: "Hyderabad, Pakistan"))
    expect ranked_towns(chain.admin) == [
      "1 | Dhaka, Bangladesh | 1 | 1 of 3 | F | ",
      "1 | Izmir, Türkiye | 1 | 1 of 3 | G | ",
      "1 | Surat, India | 1 | 1 of 3 |  | H",
      "1 | Tirupur, India | 1 | 1 of 3 | H | ",
      "5 | Hyderabad, India | 1 | 0 of 3 |  | ",
      "5 | Hyderabad, Pakistan | 1 | 0 of 3 |  | ",
    ]

    for contact in [chain.a, chain.b] {
      tab = contact.open_tab("/places")
      expect tab.texts(css("h1")) == ["You don't have permission to do that."]
      expect not tab.is_visible("Download") and not tab.received_text().contains("Surat")
    }
  })
}

test "an old location places a mill only if it ends in a country" {
  play(() => {
    admin = brand_with(["north", "south"])
    answered("north", [["first"], ["second"], ["third"], ["fourth"]], at: "Lima, Peru")
    answered("south", [["third"]], at: "Lima, Peru")
    tab = admin.open_tab("/risks")
    risks = tab.texts(css(".ranking tbody tr"))
    for (mill, location) in [
      ("first", "Gazipur, bangladesh"),
      ("second", "India"),
      ("third", "near Tirupur"),
      ("fourth", ""),
    ] {
      answer_old_form(mill, location)
    }

    tab.reload()
    expect tab.texts(css(".ranking tbody tr")) == risks and risks.size == 4
    tab.click("Places")
    expect ranked_places(tab, "towns")[1..] == ["2 | Gazipur, Bangladesh | 1 | 1 of 2 |  | north"]
    expect unplaced(tab) == [
      "third | 2 of 2 | No country",
      "fourth | 1 of 2 | No country",
      "second | 1 of 2 | India, with no town",
    ]
    tab.click("Show India on the map")
    expect boxes(tab, "closed") == ["second"]
    expect where_is(admin, "third") == [
      "It has no place yet.",
      "near Tirupur An old location in its answer, which gives no place",
    ]
  })
}
