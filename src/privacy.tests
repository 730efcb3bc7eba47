// Each test plays a scene twice, changing only a secret, and fails if any route then sends an
// outsider something different.
import calls { Edit, Seen }
import server/scenarios { Reply, TestClient, anonymous, checkpoint }
import server/two_worlds
import ./account_helpers { invited, joined, mailed_code }
import ./duplicates
import ./factories
import ./helpers {
  address_of, answered, answering_call, brand_with, buying, first_answer_call, id_of, origin,
  placing_call, separating, submit,
}
import ./main { play }
import ./people
import ./reminders
import ./reset
import ./separations { Party, Separation }

with scenarios

// two_worlds can't make up arguments for these routes, so each outsider aims them at `name` here.
fn pry_into(name: Str, id: Str, outsiders: [TestClient]) {
  for outsider in outsiders {
    _ = outsider.post_call(separating(id, name))
    _ = outsider.post_call(Server.factories.add(name, address_of(name)))
    _ = outsider.post_call(first_answer_call(id, origin(name)))
    _ = outsider.post_call(Server.reset.set_password("a-guess", "a-password"))
  }

  // Setting a password only gets further with a code that was mailed.
  _ = joined("forgetful")
  since = checkpoint()
  anonymous().send(Server.reset.send_link("forgetful@example.com"))
  anonymous().send(Server.reset.set_password(mailed_code("forgetful", since), "a-password"))
}

fn post_answer(contact: TestClient, name: Str, materials: List<List<Text>>) -> Reply {
  contact.post_call(answering_call(contact, buying(name, materials)))
}

test "only staff can tell what a member's email address is" {
  set_time_limit(5m)
  two_worlds.run(play, worlds => {
    (admin, (bo, _)) = (brand_with(["ann"]), invited("bo"))
    outsiders = [bo, anonymous()]
    _ = worlds.secretly_either(
      owner: admin,
      outsiders: outsiders,
      () => admin.post_call(Server.people.invite("Ann", "ann@example.com", :supplier)),
      () => admin.post_call(Server.people.invite("Ann", "amy@example.com", :supplier)),
    )

    pry_into("ann", id_of(admin, "ann"), outsiders)
  })
}

test "a supplier can't tell what its source or a rival has answered" {
  set_time_limit(5m)
  two_worlds.run(play, worlds => {
    admin = brand_with(["factory"])
    factory = answered("factory", [["weaver", "rival"]])
    (weaver, rival, weaver_id) = (joined("weaver"), joined("rival"), id_of(admin, "weaver"))
    outsiders = [factory, copy rival, joined("stranger"), anonymous()]
    _ = worlds.secretly(
      owner: admin,
      outsiders: outsiders,
      () => post_answer(weaver, "Weaver Ltd", [["mill"]]),
    )

    pry_into("weaver", weaver_id, outsiders)

    // Nor does it learn that the mill was already known by naming it too.
    submit(rival, buying("rival", [["mill"]]))
  })
}

test "a supplier can't tell that a source's form is held" {
  set_time_limit(5m)
  two_worlds.run(play, worlds => {
    admin = brand_with(["north", "south"])
    (north, south, former) = (answered("north", [["former"]]), joined("south"), joined("former"))
    submit(north, origin("north"))
    _ = worlds.secretly(owner: admin, outsiders: [south], () => post_answer(former, "former", [
      ["mill"],
    ]))

    pry_into("north", id_of(admin, "north"), [south])
    submit(south, buying("south", [["mill"]]))
  })
}

// Both factories depend on the mill in both worlds, and that's all that a refused loop may tell it.
// They differ in who named it, in the route between, and in which addresses are known.
test "a supplier can't tell who named it, or through whom a loop runs" {
  set_time_limit(5m)
  two_worlds.run(play, worlds => {
    admin = brand_with(["north", "south"])
    (north, south, weaver, mill) =
      (joined("north"), joined("south"), joined("weaver"), joined("mill"))
    north_id = id_of(admin, "north")
    _ = worlds.secretly_either(
      owner: admin,
      outsiders: [mill],
      () => {
        submit(south, buying("south", [["north"]]))
        post_answer(north, "north", [["mill"]])
      },
      () => {
        submit(north, buying("North Ltd", [["rival"], ["south", "dyer"]]))
        submit(south, buying("South Ltd", [["weaver"]]))
        post_answer(weaver, "weaver", [["MILL", "rival"]])
      },
    )

    pry_into("north", north_id, [mill])
    for (first, second) in [
      ("north", "south"), ("south", "north"), ("rival", "north"), ("farm", "south"),
    ] {
      expect post_answer(mill, "mill", [[first, second]]).contains("supply loop")
    }

    expect post_answer(mill, "mill", [["rival", "rival"]]).contains("already")
    submit(mill, buying("mill", [["rival", "farm"], ["dyer"]]))
  })
}

// Here a different factory depends on the mill in each world, which a refused loop would rightly
// tell it. So the answers that it tries are the scene's, which name neither.
test "a supplier that makes no loop can't tell who depends on it, or what they called it" {
  set_time_limit(5m)
  two_worlds.run(
    play,
    worlds => {
      admin = brand_with(["north", "south"])
      (north, south, mill) = (joined("north"), joined("south"), joined("mill"))
      _ = worlds.secretly_either(
        owner: admin,
        outsiders: [mill],
        () => post_answer(north, "north", [["mill"]]),
        () => post_answer(south, "south", [["MILL", "rival"]]),
      )

      pry_into("north", id_of(admin, "north"), [mill])
      expect post_answer(mill, "mill", [["rival", "mill"]]).contains("its own source")
      submit(mill, buying("mill", [["rival"], ["farm"]]))
    },
    except: ["POST /_calls/forms/answer"],
  )
}

test "a supplier can't tell where another customer has said that its source is" {
  set_time_limit(5m)
  two_worlds.run(play, worlds => {
    admin = brand_with(["factory"])
    answered("factory", [["weaver", "rival"]])
    (weaver, rival) = (joined("weaver"), answered("rival", [["mill"]]))
    outsiders = [copy weaver, joined("mill")]
    _ = worlds.secretly_either(
      owner: admin,
      outsiders: outsiders,
      () => post_answer(rival, "rival", [["mill"]]),
      () => post_answer(rival, "rival", [["mill in Tirupur, India"]]),
    )

    pry_into("mill", id_of(admin, "mill"), outsiders)
    for place in ["Tirupur, India", "Erode, India", "Multan, Pakistan"] {
      submit(weaver, buying("weaver", [["mill in {place}"]]))
    }
  })
}

test "neither a supplier nor its customer can tell where the brand has placed it" {
  set_time_limit(5m)
  two_worlds.run(play, worlds => {
    admin = brand_with(["factory"])
    (factory, mill) = (answered("factory", [["mill"]]), joined("mill"))
    (id, outsiders) = (id_of(admin, "mill"), [factory, copy mill])
    _ = worlds.secretly(
      owner: admin,
      outsiders: outsiders,
      () => admin.post_call(placing_call(id, "Tirupur, India")),
    )

    pry_into("mill", id, outsiders)
    party = Party { id, name: "mill", address: "mill@example.com" }
    separation = Separation { separated: party, other: party, keeps_other: true }
    for outsider in outsiders {
      _ = outsider.post_call(Server.reminders.send(id))
      _ = outsider.post_call(Server.separations.undo(Seen.of(separation)))
    }

    submit(mill, origin("mill", at: "Multan, Pakistan"))
  })
}

fn name_and_merge(admin: TestClient, customer: TestClient, called: Str) -> Reply {
  submit(customer, buying("sewer", [[called]]))
  admin.post_call(Server.duplicates.merge(id_of(admin, "knitter"), id_of(admin, called)))
}

test "a supplier that's merged with a factory still isn't told what its customer called it" {
  set_time_limit(5m)
  two_worlds.run(play, worlds => {
    admin = brand_with(["sewer", "knitter"])
    (sewer, mill, knitter_id) = (joined("sewer"), joined("mill"), id_of(admin, "knitter"))
    _ = worlds.secretly_either(
      owner: admin,
      outsiders: [mill],
      () => name_and_merge(admin, sewer, called: "mill"),
      () => name_and_merge(admin, sewer, called: "MILL"),
    )

    pry_into("knitter", knitter_id, [mill])
  })
}

test "a refused loop doesn't tell a supplier that the brand has merged that source into it" {
  set_time_limit(5m)
  two_worlds.run(play, worlds => {
    admin = brand_with(["factory"])
    answered("factory", [["agent", "mill"]])
    (agent, mill) = (joined("agent"), joined("mill"))
    (agent_id, mill_id) = (id_of(admin, "agent"), id_of(admin, "mill"))
    _ = worlds.secretly_either(
      owner: admin,
      outsiders: [mill],
      () => admin.post_call(Server.duplicates.merge(agent_id, mill_id)),
      () => post_answer(agent, "agent", [["mill"]]),
    )

    pry_into("agent", agent_id, [mill])
    expect post_answer(mill, "mill", [["agent"]]).contains("supply loop")
  })
}

// The mill knows that it supplies the weaver, so it knows that each of these will be refused.
test "a supplier can't test guesses at who depends on it behind a loop that it knows of" {
  play(() => {
    _ = brand_with(["north", "south"])
    answered("north", [["weaver"]])
    answered("weaver", [["mill"]])
    (mill, known) = (joined("mill"), each("weaver", "mill"))
    right_guess = post_answer(mill, "mill", [["north", known]])
    for guess in ["south", "stranger"] {
      wrong_guess = post_answer(mill, "mill", [[guess, known]])
      expect wrong_guess.status() == 400 and wrong_guess.bytes() == right_guess.bytes()
    }
  })
}
