// The limits on the mail that suppliers can have sent in the brand's name.
import calls { Edit }
import random
import tasks
import test_tabs { css }
import server/scenarios { Checkpoint, TestClient, becomes_true, checkpoint, kill, start, wait }
import ../share/answer { Answer }
import ./account_helpers { invited, joined, signed_in }
import ./forms
import ./helpers {
  answered, answering_call, brand_with, buying, enter_answer, id_of, letters_to, origin,
  saved_answer, submit, whole_chain,
}
import ./main { play }
import ./reminders

with scenarios

fn numbered(prefix: Str, count: Int) -> List<Text> { List.filled_by(count, i => "{prefix}-{i}") }

fn listing(name: Str, sources: [Text]) -> Answer {
  buying(name, sources.chunks(12).map(chunk => chunk.map(it => copy it)))
}

// Waits for the mail to go, and returns whom each form was sent to.
fn mailed(since: Checkpoint) -> List<Text> {
  wait(1m)
  letters = since.outgoing_calls("MAIL").filter(it => it.contains("/form"))
  letters.map(it => Text(it.header("to").cut('@').0)).sorted()
}

fn held_in_chain(admin: TestClient) -> List<Text> {
  businesses = whole_chain(admin).businesses
  businesses.filter(it => it.delivery is :held).map(it => Text(it.name)).sorted()
}

// The factory buys from a mill, which named Ann and Bo while it was out of the chain. Returns the
// admin and the factory's contact.
fn brand_with_two_held() -> (TestClient, TestClient) {
  admin = brand_with(["factory"])
  factory = answered("factory", [["mill"]])
  submit(factory, origin("factory"))
  answered("mill", [["ann", "bo"]])
  submit(factory, buying("factory", [["mill"]]))
  wait(1m)
  (admin, factory)
}

test "forms that are named from outside the chain wait until the brand sends them" with test_tabs {
  play(() => {
    admin = brand_with(["factory"])
    factory = answered("factory", [["mill"]])
    submit(factory, origin("factory"))
    since = checkpoint()
    mill = answered("mill", [["ann", "bo"]])
    expect saved_answer(mill) == buying("mill", [["ann", "bo"]])
    expect letters_to("ann", since).is_empty() and letters_to("bo", since).is_empty()
    ann = joined("ann")
    expect ann.open_tab("/").is_visible("There's no form for you yet")
    expect submit(ann, origin("ann")) fails e and e.kind is :forbidden
    expect admin.open_tab("/map").count(css(".held")) == 0

    submit(factory, buying("factory", [["mill"]]))
    tab = admin.open_tab("/chase")
    expect tab.texts(css(".ranking .two-lines a")) == ["ann", "bo"]
    expect tab.texts(css(".share b")) == ["1 of 1", "1 of 1"]
    expect tab.texts(css(".reminder")) == ["Not sent yet Send", "Not sent yet Send"]
    tab.click("Map")
    expect tab.has_text(css(".held"), "Forms are held for 2 businesses in your chain.")
    earlier_tab = admin.open_tab("/map")
    earlier_tab.set_network(:late_request(5s))
    earlier_tab.click("Send the held forms")
    tab.click("Send the held forms")
    expect tab.is_visible("2 forms are on their way.") and tab.count(css(".held")) == 0
    expect becomes_true(15s, () => earlier_tab.is_visible("There was nothing left to send."))
    expect letters_to("ann", since).size == 1 and letters_to("bo", since).size == 1
    expect ann.send(Server.forms.mine()) is :open(_)
  })
}

test "a held business is sent its form from its own screen, even if the brand has answered for it"
    with test_tabs {
  play(() => {
    ((admin, _), since) = (brand_with_two_held(), checkpoint())
    id = id_of(admin, "ann")
    expect admin.send(Server.reminders.send(id)) fails e and e.message.contains("haven't been sent")
    tab = admin.open_tab("/businesses/{id}")
    expect tab.is_visible("That isn't known yet. It hasn't been asked.")
    has_answer = each(false, true)
    if has_answer { enter_answer(admin, id, origin("ann")) }
    tab.hide()
    wait(2h)
    tab.show()
    tab.reload()
    expect tab.is_visible("Not sent yet") and not tab.is_visible("Remind ann")
    tab.click("Send ann its form")
    expect tab.texts(css(".reminder")) == if has_answer { [] } else { ["Asked just now Remind"] }
    expect mailed(since) == ["ann"] and held_in_chain(admin) == ["bo"]
  })
}

test "a press sends only the forms that were shown, and that are still in the chain" {
  play(() => {
    ((admin, factory), since) = (brand_with_two_held(), checkpoint())
    shown = [id_of(admin, "ann"), id_of(admin, "bo")]
    submit(factory, origin("factory"))
    submit(signed_in("mill"), buying("mill", [["bo", "cy"]]))
    submit(factory, buying("factory", [["mill"]]))
    expect admin.send(Server.holds.send(shown)) == 1
    expect mailed(since) == ["bo"] and held_in_chain(admin) == ["cy"]
  })
}

test "two managers who send the held forms at once send each one once" {
  play(() => {
    managers = [brand_with_two_held().0, invited("mia", :manager).0]
    (sending, since) =
      (Server.holds.send([id_of(managers[0], "ann"), id_of(managers[0], "bo")]), checkpoint())
    expect tasks.map_index(2, i => managers[i].send(sending)).sorted() == [0, 2]
    expect mailed(since) == ["ann", "bo"]
  })
}

test "two suppliers that answer at once share what's left of the day's 500" {
  set_time_limit(2m)
  play(() => {
    names: List<Text> = ["north", "south"]
    (admin, contacts) = (brand_with(names), names.map(name => joined(name)))
    answers = List.filled_by(
      2,
      i => answering_call(contacts[i], listing(names[i], numbered(names[i], 260))),
    )
    wait(1m)
    since = checkpoint()
    _ = tasks.map_index(2, i => contacts[i].send(answers[i]))
    expect mailed(since).size == 500 and held_in_chain(admin).size == 20
  })
}

test "the chain's suppliers have forms sent for the first 500 addresses that they name in a day" {
  set_time_limit(5m)
  play(() => {
    admin = brand_with(["north", "south"])
    (north, south, south_id) = (joined("north"), joined("south"), id_of(admin, "south"))
    wait(1m)
    (first, second) = (numbered("first", 360), numbered("second", 190))
    var since = checkpoint()
    submit(north, listing("north", first))
    expect mailed(since) == first.sorted()

    wait(1h)
    since = checkpoint()
    var sources: List<Text> = first[..10] + second
    submit(south, listing("south", sources))
    expect mailed(since) == second[..130].sorted()

    kill()
    start([])
    since = checkpoint()
    sources.push("one-more")
    submit(south, listing("south", sources))
    sources.push("by-phone")
    enter_answer(admin, south_id, listing("south", sources))
    expect mailed(since) == ["by-phone"]

    wait(25h)
    since = checkpoint()
    sources.push("next-day")
    submit(south, listing("south", sources))
    expect mailed(since) == ["next-day"]
    expect held_in_chain(admin) == (second[130..] + ["one-more"]).sorted()
  })
}

// Three factories, or the brand for them, name runs of addresses. Each factory has its own 400 to
// choose from, and shares half of them with the next.
test "whoever names what and when, the forms that are mailed are those that a plain count allows" (
  seed: u32,
) {
  set_time_limit(5m)
  play(() => {
    names = numbered("factory", 3)
    (admin, contacts) = (brand_with(names), names.map(name => joined(name)))
    var rng = random.new(seed), known = Set<Text>(), named = Set<(Int, Text)>()
    var hour = 0, hours_counted = List<Int>()
    for _ in 0..6 {
      (form, is_brand, hours) = (rng.below(3), rng.below(6) == 0, [0, 0, 0, 11, 13][rng.below(5)])
      start_at = 200 * form + rng.below(2) * 100
      sources = List.filled_by(200 + rng.below(101), i => "mill-{start_at + i}")
      wait(1m + 1h * hours)
      hour += hours

      var expected = List<Text>()
      for source in sources {
        if named.add((form, source)) and not is_brand { hours_counted.push(hour) }
        is_allowed = is_brand or hours_counted.count(it => hour - it < 24) <= 500
        if known.add(source) and is_allowed { expected.push(source) }
      }

      (since, answer) = (checkpoint(), listing(names[form], sources))
      if is_brand {
        enter_answer(admin, id_of(admin, names[form]), answer)
      } else {
        submit(contacts[form], answer)
      }

      expect mailed(since) == expected.sorted()
    }
  })
}
