// Suppliers calling the server directly, as anyone could.
import tasks
import server/scenarios { anonymous, checkpoint, kill, start }
import ./account_helpers { joined }
import ./helpers {
  answered, answering_call, brand_with, buying, letters_to, origin, saved_answer, submit,
  whole_chain,
}
import ./main { play }

with scenarios

test "a form opens for whoever is named, and for nobody else" {
  play(() => {
    _ = brand_with(["factory"])
    (weaver, stranger) = (joined("weaver"), joined("stranger"))
    expect weaver.send(Server.forms.mine()) == :not_asked
    answered("factory", [["Weaver"]])
    expect weaver.send(Server.forms.mine()) is :open(form)
      and form.suggested_name is none
      and form.answer is none
    submit(weaver, origin("Weaver Ltd"))
    expect saved_answer(weaver) == origin("Weaver Ltd")

    expect stranger.send(Server.forms.mine()) == :not_asked
    expect submit(stranger, origin("Stranger")) fails e and e.kind is :forbidden
    expect anonymous().send(Server.forms.mine()) fails e and e.kind is :signed_out
  })
}

test "a contact who types their address in capitals still gets their form" {
  play(() => {
    _ = brand_with(["factory"])
    expect joined("FACTORY").send(Server.forms.mine()) is :open(_)
  })
}

test "an answer and its sources' forms are saved together, even if the server or its disk fails" {
  play(() => {
    admin = brand_with(["factory"])
    factory = joined("factory")
    same_call = factory.with_header("idempotency-key", "first-answer")
    answering = answering_call(factory, buying("factory", [["east", "west"]]))
    _ = simulate(() => same_call.post_call(answering))
    expect whole_chain(admin).businesses.size is 1 | 3
    _ = same_call.send(answering)
    expect whole_chain(admin).businesses.size == 3
  })
}

test "an answer that would make a loop is refused, and none of it is saved" {
  play(() => {
    _ = brand_with(["factory"])
    answered("factory", [["weaver"]])
    answered("weaver", [["spinner"]])
    (spinner, farm) = (joined("spinner"), joined("farm"))
    for customer in ["weaver", "factory"] {
      expect submit(spinner, buying("spinner", [["farm", customer]])) fails e
        and e.message
          == "That would make a supply loop, since one of these sources already depends on spinner. Leave out any business that it supplies, directly or through others."
        and e.field is none
    }

    expect submit(spinner, buying("spinner", [["farm"], ["Spinner"]])) fails e
      and e.message.contains("can't be its own source")
    expect saved_answer(spinner) is none and farm.send(Server.forms.mine()) == :not_asked
  })
}

test "a source may be named once it no longer depends on the one that names it" {
  play(() => {
    _ = brand_with(["factory"])
    answered("factory", [["weaver"], ["dyer"]])
    (weaver, dyer) = (answered("weaver", [["dyer"]]), joined("dyer"))
    expect submit(dyer, buying("dyer", [["weaver"]])) fails _
    submit(weaver, origin("weaver"))
    submit(dyer, buying("dyer", [["weaver"]]))
  })
}

test "of three suppliers that close a ring at once, exactly one is refused" {
  play(() => {
    names: List<Text> = ["weaver", "dyer", "printer"]
    _ = brand_with(["factory"])
    answered("factory", [names])
    contacts = names.map(name => joined(name))
    answers =
      List.filled_by(3, i => answering_call(contacts[i], buying(names[i], [[names[(i + 1) % 3]]])))
    simulate(only: [], () => {
      replies = tasks.map_index(3, i => contacts[i].post_call(answers[i]))
      expect replies.count(reply => reply.status() == 200) == 2
      expect replies.count(reply => reply.contains("supply loop")) == 1
    })
  })
}

test "two suppliers that name a new mill at once give it one form and one mail" {
  play(() => {
    names: List<Text> = ["north", "south"]
    (admin, contacts) = (brand_with(names), names.map(name => joined(name)))
    answers = [
      answering_call(contacts[0], buying("north", [["mill"]])),
      answering_call(contacts[1], buying("south", [["MILL"]])),
    ]
    since = checkpoint()
    simulate(only: [], () => {
      replies = tasks.map_index(2, i => contacts[i].post_call(answers[i]))
      expect replies.all(reply => reply.status() == 200)
    })

    expect whole_chain(admin).factories_stopped_by([0]) == [1, 2]
    expect letters_to("mill", since).size == 1
  })
}

test "a material or one of its sources can't be listed twice" {
  play(() => {
    _ = brand_with(["factory"])
    factory = joined("factory")
    expect submit(factory, buying("factory", [["weaver", "WEAVER"]])) fails e
      and e.message == "You've listed this address for this material already."

    var materials = buying("factory", [["weaver"], ["weaver"]]).materials()
    submit(factory, Answer { name: "factory", supply: :buys(materials) })
    materials[1].name = each(" material 1", "Mate\u{200b}rial 1", "Material  1", "Material\u{a0}1")
    expect submit(factory, Answer { name: "factory", supply: :buys(materials) }) fails e
      and e.message.contains("listed this material already")
  })
}

test "rows that share an id are refused, since the brand's page couldn't draw them" {
  play(() => {
    _ = brand_with(["factory"])
    var materials = buying("factory", [["east"], ["west"]]).materials()
    if each(true, false) {
      materials[1].id = materials[0].id
    } else {
      materials[1].sources = materials[0].sources
    }

    expect submit(joined("factory"), Answer { name: "factory", supply: :buys(materials) }) fails e
      and e.message.contains("rows got mixed up")
  })
}

test "an answer from a screen that's out of date doesn't replace a newer one" {
  play(() => {
    _ = brand_with(["factory"])
    factory = joined("factory")
    late = answering_call(factory, origin("factory"))
    submit(factory, buying("factory", [["weaver"]]))
    expect factory.send(late) fails e and e.code == "changed_elsewhere"
    kill()
    start([])
    expect saved_answer(factory) == buying("factory", [["weaver"]])
  })
}

test "a form can't go on naming new addresses" {
  set_time_limit(2m)
  play(() => {
    _ = brand_with(["factory"])
    factory = joined("factory")
    for round in 0..4 { submit(factory, naming_a_hundred(round)) }
    expect submit(factory, buying("factory", [["one-more"]])) fails e
      and e.message == "This form has named 400 addresses, and can't name any more."
    submit(factory, naming_a_hundred(0))
  })
}

fn naming_a_hundred(round: Int) -> Answer {
  buying(
    "factory",
    List.filled_by(10, row => List.filled_by(10, column => "mill-{round}{row}{column}")),
  )
}
