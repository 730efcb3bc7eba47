import calls { Seen }
import tasks
import test_tabs { css }
import server/scenarios { checkpoint, TestClient, wait }
import ../share/place { typed_place }
import ./account_helpers { invited, joined }
import ./duplicates
import ./helpers {
  answered, brand_with, business_at, change_contact, id_of, origin, placing_call, saved_answer,
  separating, submit, whole_chain,
}
import ./main { play }
import ./page_helpers { where_is }
import ./sample_chains { jersey_chain }

with scenarios, test_tabs

test "the brand's setting counts first, isn't an answer, mails nobody, and can be cleared" {
  play(() => {
    (chain, s) = (jersey_chain(), joined("S"))
    chain.c_says("Erode, India")
    submit(s, origin("S", at: "Multan, Pakistan"))
    wait(1m)
    (since, tab) = (checkpoint(), chain.admin.open_tab("/businesses/{id_of(chain.admin, "S")}"))
    tab.click("Set its place…")
    tab.type("Town (optional)", " Tirupur")
    tab.click("Set the place")
    expect tab.texts(css(".field-error")) == ["Choose this town's country too."]
    tab.type("Country (optional)", "India")
    tab.click("Set the place")
    expect tab.texts(css(".where p, .where li > div")) == [
      "In Tirupur, India, as your brand has set.",
      "Tirupur, India Set by your brand",
      "Multan, Pakistan Its own answer",
      "Erode, India Said by C",
    ]
    wait(1m)
    expect since.outgoing_calls("").is_empty() and tab.screen().contains("Entered by S on")
    expect saved_answer(s) == origin("S", at: "Multan, Pakistan")

    tab.click("Clear the setting")
    expect tab.is_visible("In Multan, Pakistan, as its own answer says.")
  })
}

test "a setting can be changed, and a blank one clears it" {
  play(() => {
    admin = brand_with(["mill"])
    _ = admin.send(placing_call(id_of(admin, "mill"), "Erode, India"))
    tab = admin.open_tab("/businesses/{id_of(admin, "mill")}")
    for (field, verdict) in [
      ("Town (optional)", "In India, as your brand has set."),
      ("Country (optional)", "It has no place yet."),
    ] {
      tab.click("Set its place…")
      expect tab.value("Country (optional)") == "India"
      tab.type(field, "")
      tab.press("tab")
      tab.click("Set the place")
      expect tab.is_visible(verdict) and tab.is_visible("No answer yet")
    }
  })
}

test "of colleagues who set a place at once, one succeeds, and nobody clears one unseen" {
  play(() => {
    (admin, (mia, _)) = (brand_with(["mill"]), invited("mia", :manager))
    id = id_of(admin, "mill")
    attempts: List<(TestClient, Text)> = [(admin, "Peru"), (mia, "Chad"), (admin, "Mali")]
    replies = tasks.map(attempts, ((staff, place)) => staff.post_call(placing_call(id, place)))
    expect replies.count(reply => reply.contains("changed_elsewhere")) == 2
    clearing = Server.placing.clear(id, Seen.of(typed_place("Nepal")))
    expect mia.post_call(clearing).contains("changed_elsewhere")
    winner = attempts[replies.find_where(reply => reply.status() == 200) else never].1
    expect where_is(admin, "mill")[0] == "In {winner}, as your brand has set."
  })
}

test "no supplier can set or clear a place, even its own, and a duplicate can't be given one" {
  play(() => {
    chain = jersey_chain()
    for name in ["A", "B", "F", "S"] {
      id = id_of(chain.admin, name)
      for contact in [chain.a, chain.b] {
        expect contact.send(placing_call(id, "Peru")) fails e and e.kind is :forbidden
        clearing = Server.placing.clear(id, Seen.of(TypedPlace {}))
        expect contact.send(clearing) fails e and e.kind is :forbidden
      }
    }

    b = id_of(chain.admin, "B")
    chain.admin.send(Server.duplicates.merge(b, id_of(chain.admin, "A")))
    expect chain.admin.send(placing_call(b, "Peru")) fails e and e.kind is :not_found
  })
}

test "a duplicate's setting stays with its address, while that's the kept business's contact" {
  play(() => {
    admin = brand_with(["factory"])
    answered("factory", [["mill"], ["agent"]])
    (mill, agent) = (id_of(admin, "mill"), id_of(admin, "agent"))
    _ = admin.send(placing_call(mill, "Peru"))
    _ = admin.send(placing_call(agent, "Chad"))
    admin.send(Server.duplicates.merge(agent, mill))
    change_contact(admin, from: "mill", to: "agent")
    is_changed_back = each(false, true)
    if is_changed_back { change_contact(admin, from: "agent", to: "mill") }
    admin.send(separating(agent, if is_changed_back { "agent" } else { "mill" }))

    businesses = whole_chain(admin).businesses
    settings = businesses.filter_map(it => "{it.address}: {(try it.set_place).label()}").sorted()
    expect settings
      == if is_changed_back {
        ["agent@example.com: Chad", "mill@example.com: Peru"]
      } else {
        ["agent@example.com: Peru"]
      }
  })
}

test "a setting stays with its address when a second business takes that as its contact" {
  play(() => {
    admin = brand_with(["factory"])
    answered("factory", [["mill"], ["agent"], ["group"]])
    (mill, agent, group) = (id_of(admin, "mill"), id_of(admin, "agent"), id_of(admin, "group"))
    _ = admin.send(placing_call(agent, "Chad"))
    admin.send(Server.duplicates.merge(agent, mill))
    change_contact(admin, from: "mill", to: "agent")
    admin.send(Server.duplicates.merge(mill, group))
    change_contact(admin, from: "group", to: "agent")
    change_contact(admin, from: "agent", to: "group")
    admin.send(separating(mill, "agent"))
    expect business_at(admin, "agent@example.com").set_place?.label() == "Chad"
    expect business_at(admin, "group@example.com").set_place is none
  })
}
