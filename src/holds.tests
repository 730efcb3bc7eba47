// The limits on the mail that suppliers can have sent in the brand's name.
import calls { Edit }
import server/scenarios { Checkpoint, checkpoint, kill, start, wait }
import ../share/answer { Answer }
import ./account { joined }
import ./form_mail { letters_to }
import ./forms
import ./helpers { answered, brand_with, buying, id_of, origin, saved_answer, submit }
import ./main { play }
import ./on_behalf

with scenarios

fn numbered(prefix: Str, count: Int) -> List<Text> { List.filled_by(count, i => "{prefix}-{i}") }

fn listing(name: Str, sources: [Text]) -> Answer {
  buying(name, sources.chunks(12).map(chunk => chunk.map(it => copy it)))
}

// Waits for the mail to go, and returns whom each form was sent to.
fn mailed(since: Checkpoint) -> List<Text> {
  wait(1m)
  letters = since.outgoing_calls("MAIL").filter(it => it.contains("/form"))
  letters.map(it => Text(it.header("to").cut('@').0)).sorted()
}

test "a mill that has left the chain has its answer saved, and nobody is sent a form" {
  play(() => {
    _ = brand_with(["factory"])
    factory = answered("factory", [["mill"]])
    submit(factory, origin("factory"))
    since = checkpoint()
    mill = answered("mill", [["ann", "bo"]])
    expect saved_answer(mill) == buying("mill", [["ann", "bo"]])
    expect letters_to("ann", since).is_empty() and letters_to("bo", since).is_empty()
    expect joined("ann").send(Server.forms.mine()) == :not_asked
  })
}

test "the chain's suppliers have forms sent for the first 500 addresses that they name in a day" {
  set_time_limit(5m)
  play(() => {
    admin = brand_with(["north", "south"])
    (north, south, south_id) = (joined("north"), joined("south"), id_of(admin, "south"))
    wait(1m)
    (first, second) = (numbered("first", 360), numbered("second", 190))
    var since = checkpoint()
    submit(north, listing("north", first))
    expect mailed(since) == first.sorted()

    wait(1h)
    since = checkpoint()
    var sources: List<Text> = first[..10] + second
    submit(south, listing("south", sources))
    expect mailed(since) == second[..130].sorted()

    kill()
    start([])
    since = checkpoint()
    sources.push("one-more")
    submit(south, listing("south", sources))
    sources.push("by-phone")
    typed = Edit.of(saved_answer(south), some(listing("south", sources)))
    _ = admin.send(Server.on_behalf.answer(south_id, typed))
    expect mailed(since) == ["by-phone"]

    wait(25h)
    since = checkpoint()
    sources.push("next-day")
    submit(south, listing("south", sources))
    expect mailed(since) == ["next-day"]
  })
}
