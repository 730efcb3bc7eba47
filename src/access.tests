import calls { Edit }
import server/access_test { Customer }
import server/scenarios
import ./account { joined, signed_in }
import ./helpers { brand_with, buying, id_of, origin, submit }
import ./main { play }
import ./on_behalf
import ./people { invited }

// This fails if a supplier can see or change what's another's, or use what's only for the brand. It
// finds each export by itself.
test "each route keeps users apart" with scenarios {
  set_time_limit(5m)
  access_test.run(play, set_up_users, [
    :shared("/_calls/account/join"),
    :shared("/_calls/reset/*"),
  ])
}

const only_for_the_brand = """
  /_calls/people/* /_calls/brand/* /_calls/factories/* /_calls/mapping/* /_calls/reminders/*
  /_calls/on_behalf/* /_calls/duplicates/* /_calls/contacts/*
  """

// List what a lower role may use after `except`, so that a route that's added later is refused too.
const only_for_admins = """
  /_calls/people/* except /_calls/people/list /_calls/people/invite /_calls/people/withdraw
  /_calls/people/set_disabled
  """

// This is called for each of two users, on one server. If the test can't make an export work, it
// prints a line to add here, and a release waits for that.
fn set_up_users(name: Str) -> Customer {
  (user, signed_out, admin) = (joined(name), joined("old-{name}"), signed_in("admin"))
  expect signed_out.post("/_calls/sign_out", "").status() == 204
  ((clerk, _), (leaver, leaver_id)) =
    (invited("clerk-{name}", :manager), invited("left-{name}", :manager))
  _ = brand_with([name])
  submit(user, buying(name, [["weaver-{name}"]]))
  weaver = id_of(admin, "weaver-{name}")
  _ = admin.send(Server.on_behalf.answer(weaver, Edit.of(none, some(origin("weaver-{name}")))))
  Customer {
    people: [user],
    staff: [copy admin, copy clerk],  // They may see every user's data.
    staff_only: [only_for_the_brand],
    refused: [(signed_out, "/_calls/account/me"), (clerk, only_for_admins)],
    leavers: [(leaver, admin.new_call(Server.people.set_disabled(leaver_id, true)))],
  }
}
