// The limits on the mail that suppliers can have sent in the brand's name.
import calls { Edit }
import random
import server/scenarios { Checkpoint, checkpoint, kill, start, wait }
import ../share/answer { Answer }
import ./account { joined }
import ./form_mail { letters_to }
import ./forms
import ./helpers { answered, brand_with, buying, id_of, origin, saved_answer, submit }
import ./main { play }
import ./on_behalf

with scenarios

fn numbered(prefix: Str, count: Int) -> List<Text> { List.filled_by(count, i => "{prefix}-{i}") }

fn listing(name: Str, sources: [Text]) -> Answer {
  buying(name, sources.chunks(12).map(chunk => chunk.map(it => copy it)))
}

// Waits for the mail to go, and returns whom each form was sent to.
fn mailed(since: Checkpoint) -> List<Text> {
  wait(1m)
  letters = since.outgoing_calls("MAIL").filter(it => it.contains("/form"))
  letters.map(it => Text(it.header("to").cut('@').0)).sorted()
}

test "a mill that has left the chain has its answer saved, and nobody is sent a form" {
  play(() => {
    _ = brand_with(["factory"])
    factory = answered("factory", [["mill"]])
    submit(factory, origin("factory"))
    since = checkpoint()
    mill = answered("mill", [["ann", "bo"]])
    expect saved_answer(mill) == buying("mill", [["ann", "bo"]])
    expect letters_to("ann", since).is_empty() and letters_to("bo", since).is_empty()
    expect joined("ann").send(Server.forms.mine()) == :not_asked
  })
}

test "the chain's suppliers have forms sent for the first 500 addresses that they name in a day" {
  set_time_limit(5m)
  play(() => {
    admin = brand_with(["north", "south"])
    (north, south, south_id) = (joined("north"), joined("south"), id_of(admin, "south"))
    wait(1m)
    (first, second) = (numbered("first", 360), numbered("second", 190))
    var since = checkpoint()
    submit(north, listing("north", first))
    expect mailed(since) == first.sorted()

    wait(1h)
    since = checkpoint()
    var sources: List<Text> = first[..10] + second
    submit(south, listing("south", sources))
    expect mailed(since) == second[..130].sorted()

    kill()
    start([])
    since = checkpoint()
    sources.push("one-more")
    submit(south, listing("south", sources))
    sources.push("by-phone")
    typed = Edit.of(saved_answer(south), some(listing("south", sources)))
    _ = admin.send(Server.on_behalf.answer(south_id, typed))
    expect mailed(since) == ["by-phone"]

    wait(25h)
    since = checkpoint()
    sources.push("next-day")
    submit(south, listing("south", sources))
    expect mailed(since) == ["next-day"]
  })
}

// Three factories, or the brand for them, name runs of addresses. Each factory has its own 400 to
// choose from, and shares half of them with the next.
test "whoever names what and when, the forms that are mailed are those that a plain count allows" (
  seed: u32,
) {
  set_time_limit(5m)
  play(() => {
    names = numbered("factory", 3)
    (admin, contacts) = (brand_with(names), names.map(name => joined(name)))
    var rng = random.new(seed), known = Set<Text>(), named = Set<(Int, Text)>()
    var hour = 0, hours_counted = List<Int>()
    for _ in 0..6 {
      (form, is_brand, hours) = (rng.below(3), rng.below(6) == 0, [0, 0, 0, 11, 13][rng.below(5)])
      start_at = 200 * form + rng.below(2) * 100
      sources = List.filled_by(200 + rng.below(101), i => "mill-{start_at + i}")
      wait(1m + 1h * hours)
      hour += hours

      var expected = List<Text>()
      for source in sources {
        if named.add((form, source)) and not is_brand { hours_counted.push(hour) }
        is_allowed = is_brand or hours_counted.count(it => hour - it < 24) <= 500
        if known.add(source) and is_allowed { expected.push(source) }
      }

      (since, answer) = (checkpoint(), listing(names[form], sources))
      if is_brand {
        typed = Edit.of(saved_answer(contacts[form]), some(answer))
        _ = admin.send(Server.on_behalf.answer(id_of(admin, names[form]), typed))
      } else {
        submit(contacts[form], answer)
      }

      expect mailed(since) == expected.sorted()
    }
  })
}
