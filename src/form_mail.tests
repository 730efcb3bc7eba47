import calls { Edit, Seen }
import test_tabs { css, open_tab }
import server/scenarios {
  Checkpoint, OutgoingCall, PeerResponse, TestClient, checkpoint, kill, set_peer, start, wait,
}
import ./account_helpers { fill_in_join_form, joined }
import ./factories
import ./helpers {
  address_of, answered, brand_with, buying, change_contact, enter_answer, id_of, letters_to, submit,
}
import ./main { play }
import ./reminders

with scenarios

test "a source is sent the form once, however many name it, and isn't told who did" {
  play(() => {
    since = checkpoint()
    _ = brand_with(["north", "south"])
    north = answered("north", [["mill"], ["mill"]])
    answered("south", [["Mill"]])
    submit(north, buying("north", [["mill"]]))
    [letter] = letters_to("mill", since) else panic("the mill should get one letter")
    expect letter.header("subject") == "Heron asks who supplies your materials"
    expect not letter.contains("north") and letters_to("south", since).size == 1
  })
}

test "a refused answer sends nothing, and a saved one's mail outlasts a crash" {
  play(() => {
    since = checkpoint()
    _ = brand_with(["factory"])
    factory = joined("factory")
    expect submit(factory, buying("factory", [["dyer", "factory"]])) fails _
    submit(factory, buying("factory", [["weaver"]]))
    kill()
    start([])
    wait(1m)
    expect not letters_to("weaver", since).is_empty() and letters_to("dyer", since).is_empty()
  })
}

test "the mailed link leads through joining to the form" with test_tabs {
  play(() => {
    since = checkpoint()
    _ = brand_with(["factory"])
    link = letters_to("factory", since)[0].body
      .lines()
      .filter_map(line => { Text(try line.strip_prefix("https://app.example")) })
    tab = open_tab(link[0])
    fill_in_join_form(tab, "factory")
    expect tab.is_visible("Who supplies your fabric?") and tab.screen().contains("Only Heron sees")
  })
}

type Occasion = factory_added | source_named | source_entered | reminded | contact_changed

// Has a form mailed, and returns whom to. South is a factory that hasn't answered.
fn cause_mail(occasion: Occasion, admin: TestClient, south: TestClient) -> Text {
  (south_id, naming) = (id_of(admin, "south"), buying("south", [["ann"]]))
  match occasion {
    :factory_added => admin.send(Server.factories.add("ann", address_of("ann")))
    :source_named => submit(south, naming)
    :source_entered => enter_answer(admin, south_id, naming)
    :reminded => admin.send(Server.reminders.send(south_id))
    :contact_changed => change_contact(admin, from: "south", to: "ann")
  }

  if occasion is :reminded { "south" } else { "ann" }
}

test "one supplier's mail holds up nobody else's, whatever that's sent for" {
  set_time_limit(2m)
  play(() => {
    admin = brand_with(["north", "south"])
    (north, south) = (joined("north"), joined("south"))
    set_peer("smtp", :slow(10s))
    since = checkpoint()
    submit(north, buying("north", List.filled_by(30, i => List.filled_by(12, j => "mill-{i}-{j}"))))

    recipient = cause_mail(each(Occasion.all), admin, south)
    wait(1m)
    expect letters_to(recipient, since).size == 1
  })
}

// The addresses that To chase marks, by their short names.
fn marked(admin: TestClient) -> List<Text> {
  tab = admin.open_tab("/chase")
  rows =
    tab.texts(css("tbody tr, .silent-factories li")).filter(it => it.contains("Mail didn't go"))
  tab.close()
  rows.map(row => Text(row.cut('@').0.cut_last(' ').1 else never))
}

test "a mill whose mail is refused is marked, until one goes" with test_tabs {
  play(() => {
    admin = brand_with(["factory"])
    factory = answered("factory", [["mill"]])
    wait(1m)
    set_peer("smtp", :status(550))
    submit(factory, buying("factory", [["gone", "mill"]]))
    wait(1m)
    set_peer("smtp", :ok)
    expect marked(admin) == ["gone"]
    kill()
    start([])
    expect marked(admin) == ["gone"]
    id = id_of(admin, "gone")
    tab = admin.open_tab("/businesses/{id}")
    expect tab.is_visible("Mail didn't go")
    form = factory.open_tab("/").screen()
    expect not form.contains("didn't go")

    since = checkpoint()
    change_contact(admin, from: "gone", to: "ann")
    expect letters_to("ann", since).size == 1 and marked(admin).is_empty()
    tab.reload()
    expect not tab.is_visible("Mail didn't go") and factory.open_tab("/").screen() == form
  })
}

test "whatever a mail is sent for, a refusal marks its business at once, and no other"
    with test_tabs {
  set_time_limit(2m)
  play(() => {
    (admin, south) = (brand_with(["north", "south"]), joined("south"))
    wait(1m)
    set_peer("smtp", :status(each(550, 554)))
    recipient = cause_mail(each(Occasion.all), admin, south)
    wait(1m)
    expect marked(admin) == [recipient]
  })
}

test "however the relay fails, every mail is marked once it's given up on, and not before"
    with test_tabs {
  set_time_limit(5m)
  play(() => {
    (admin, factory) = (brand_with(["factory"]), joined("factory"))
    wait(1m)
    set_peer("smtp", each(PeerResponse.down, :stall, :drop, :status(451)))
    mills = List.filled_by(12, i => "mill-{i}")
    submit(factory, buying("factory", [mills]))
    wait(71h)
    expect marked(admin).is_empty()
    wait(9h)
    expect marked(admin).sorted() == mills.sorted()
  })
}

test "a reminder clears the mark, unless that fails too, and so does an answer" with test_tabs {
  play(() => {
    set_peer("smtp", :status(550))
    admin = brand_with(["factory"])
    wait(1m)
    expect marked(admin) == ["factory"]
    (id, fails_again) = (id_of(admin, "factory"), each(false, true))
    if not fails_again { set_peer("smtp", :ok) }
    admin.send(Server.reminders.send(id))
    wait(1m)
    expect marked(admin) == if fails_again { ["factory"] } else { [] }
    enter_answer(admin, id, buying("factory", [["factory-2"]]))
    expect not admin.open_tab("/businesses/{id}").is_visible("Mail didn't go")
  })
}

test "the mark goes if a refused mail is taken at a later try" with test_tabs {
  play(() => {
    set_peer("smtp", :status(554))
    admin = brand_with(["factory"])
    wait(1m)
    expect marked(admin) == ["factory"]
    set_peer("smtp", :ok)
    wait(15m)
    expect marked(admin).is_empty()
  })
}

test "an earlier mail that fails after a later one has gone marks nobody" with test_tabs {
  play(() => {
    set_peer("smtp", :status(451))
    admin = brand_with(["factory"])
    wait(1m)
    set_peer("smtp", :ok)
    (id, is_reminded) = (id_of(admin, "factory"), each(true, false))
    if is_reminded {
      admin.send(Server.reminders.send(id))
    } else {
      change_contact(admin, from: "factory", to: "ann")
    }

    wait(1m)
    set_peer("smtp", :status(550))  // The scene fails if the first mail doesn't come to this.
    wait(15m)
    expect marked(admin).is_empty()
  })
}

test "each try at a mail has the same Message-ID, and each mail has its own" {
  play(() => {
    set_peer("smtp", :drop)
    since = checkpoint()
    _ = brand_with(["north", "south"])
    names: List<Text> = ["north", "south"]
    ids = names.map(name => letters_to(name, since).map(it => it.header("message-id")))
    expect ids.all(it => it.size > 1 and Set.of(it).size == 1) and ids[0][0] != ids[1][0]
  })
}
