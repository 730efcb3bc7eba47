import calls { Edit }
import server/access_test { Customer }
import server/scenarios { anonymous }
import server/two_worlds
import ./account { joined, signed_in }
import ./helpers { answered, answering_call, brand_with, buying, id_of, origin, submit }
import ./main { play }
import ./on_behalf
import ./people { invited }

// This fails if a supplier can see or change what's another's, or use what's only for the brand. It
// finds each export by itself.
test "each route keeps users apart" with scenarios {
  set_time_limit(5m)
  access_test.run(play, set_up_users, [
    :shared("/_calls/account/join"),
    :shared("/_calls/reset/*"),
  ])
}

// Each of the next tests plays a scene twice, changing only a secret, and fails if any route then
// sends an outsider something different.
test "only staff can tell what a member's email address is" with scenarios {
  set_time_limit(5m)
  two_worlds.run(play, worlds => {
    (admin, (bo, _)) = (signed_in("admin"), invited("bo"))
    _ = worlds.secretly_either(
      owner: admin,
      outsiders: [bo, anonymous()],
      () => admin.post_call(Server.people.invite("Ann", "ann@example.com", :supplier)),
      () => admin.post_call(Server.people.invite("Ann", "amy@example.com", :supplier)),
    )
  })
}

test "a supplier can't tell what its source or a rival has answered" with scenarios {
  set_time_limit(5m)
  two_worlds.run(play, worlds => {
    admin = brand_with(["factory"])
    factory = answered("factory", [["weaver", "rival"]])
    (weaver, rival) = (joined("weaver"), joined("rival"))
    _ = worlds.secretly(
      owner: admin,
      outsiders: [factory, rival, joined("stranger"), anonymous()],
      () => weaver.post_call(answering_call(weaver, buying("Weaver Ltd", [["mill"]]))),
    )

    // Nor does it learn that the mill was already known by naming it too.
    submit(rival, buying("rival", [["mill"]]))
  })
}

// Answering is left out, since the brief has a loop refused. So a supplier that names its own
// customer as a source does learn that it's a customer, as NOTES.md says.
test "nothing that a supplier reads says who named it, or what they called it" with scenarios {
  set_time_limit(5m)
  two_worlds.run(
    play,
    worlds => {
      admin = brand_with(["north", "south"])
      (north, south, mill) = (joined("north"), joined("south"), joined("mill"))
      _ = worlds.secretly_either(
        owner: admin,
        outsiders: [mill],
        () => north.post_call(answering_call(north, buying("north", [["mill"]]))),
        () => south.post_call(answering_call(south, buying("south", [["MILL", "rival"]]))),
      )
    },
    except: ["POST /_calls/forms/answer"],
  )
}

const only_for_the_brand = """
  /_calls/people/* /_calls/brand/* /_calls/factories/* /_calls/mapping/* /_calls/reminders/*
  /_calls/on_behalf/* /_calls/duplicates/* /_calls/contacts/*
  """

// List what a lower role may use after `except`, so that a route that's added later is refused too.
const only_for_admins = """
  /_calls/people/* except /_calls/people/list /_calls/people/invite /_calls/people/withdraw
  /_calls/people/set_disabled
  """

// This is called for each of two users, on one server. If the test can't make an export work, it
// prints a line to add here, and a release waits for that.
fn set_up_users(name: Str) -> Customer {
  (user, signed_out, admin) = (joined(name), joined("old-{name}"), signed_in("admin"))
  expect signed_out.post("/_calls/sign_out", "").status() == 204
  ((clerk, _), (leaver, leaver_id)) =
    (invited("clerk-{name}", :manager), invited("left-{name}", :manager))
  _ = brand_with([name])
  submit(user, buying(name, [["weaver-{name}"]]))
  weaver = id_of(admin, "weaver-{name}")
  _ = admin.send(Server.on_behalf.answer(weaver, Edit.of(none, some(origin("weaver-{name}")))))
  Customer {
    people: [user],
    staff: [copy admin, copy clerk],  // They may see every user's data.
    staff_only: [only_for_the_brand],
    refused: [(signed_out, "/_calls/account/me"), (clerk, only_for_admins)],
    leavers: [(leaver, admin.new_call(Server.people.set_disabled(leaver_id, true)))],
  }
}
