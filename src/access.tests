import calls { Edit }
import server/access_test { Customer }
import server/scenarios
import ./account_helpers { invited, joined, signed_in }
import ./forms
import ./helpers {
  answering_call, brand_with, buying, first_answer_call, id_of, origin, placing_call, submit,
}
import ./main { play }
import ./on_behalf
import ./people

// This fails if a supplier can see or change what's another's, or use what's only for the brand. It
// finds each export by itself.
test "each route keeps users apart" with scenarios {
  set_time_limit(5m)
  access_test.run(play, set_up_users, [
    :shared("/_calls/account/join"),
    :shared("/_calls/reset/*"),
  ])
}

test "a contact who is disabled loses their form, until they're enabled" with scenarios {
  play(() => {
    (admin, (contact, id)) = (brand_with(["factory"]), invited("factory"))
    answering = answering_call(contact, origin("factory"))
    admin.send(Server.people.set_disabled(id, true))
    expect contact.send(Server.forms.mine()) fails e and e.kind is :signed_out
    expect contact.send(answering) fails e and e.kind is :signed_out
    admin.send(Server.people.set_disabled(id, false))
    expect signed_in("factory").send(answering) == origin("factory")
  })
}

const only_for_the_brand = """
  /_calls/people/* /_calls/brand/* /_calls/factories/* /_calls/mapping/* /_calls/reminders/*
  /_calls/on_behalf/* /_calls/duplicates/* /_calls/contacts/* /_calls/holds/*
  /_calls/separations/* /_calls/placing/*
  """

// List what a lower role may use after `except`, so that a route that's added later is refused too.
const only_for_admins = """
  /_calls/people/* except /_calls/people/list /_calls/people/invite /_calls/people/withdraw
  /_calls/people/set_disabled
  """

// This is called for each of two users, on one server. If the test can't make an export work, it
// prints a line to add here, and a release waits for that.
fn set_up_users(name: Str) -> Customer {
  (user, signed_out, admin) = (joined(name), joined("old-{name}"), signed_in("admin"))
  expect signed_out.post("/_calls/sign_out", "").status() == 204
  ((clerk, _), (leaver, leaver_id)) =
    (invited("clerk-{name}", :manager), invited("left-{name}", :manager))
  (demoted, demoted_id) = invited("demoted-{name}", :manager)
  _ = brand_with([name])
  submit(user, buying(name, [["weaver-{name}"]]))
  weaver = id_of(admin, "weaver-{name}")

  // The managers who are about to leave have worked on this user's chain.
  _ = leaver.send(first_answer_call(weaver, origin("weaver-{name}")))
  _ = leaver.send(placing_call(weaver, "Erode, India"))
  for manager in [leaver, demoted] { _ = manager.send(Server.on_behalf.form(weaver)) }
  Customer {
    people: [user],
    staff: [copy admin, copy clerk],  // They may see every user's data.
    staff_only: [only_for_the_brand],
    refused: [(signed_out, "/_calls/account/me"), (clerk, only_for_admins)],
    leavers: [
      (leaver, admin.new_call(Server.people.set_disabled(leaver_id, true))),
      (demoted, admin.new_call(Server.people.set_role(demoted_id, :supplier))),
    ],
  }
}
