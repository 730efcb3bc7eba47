// How the answers are joined, as the brand's directory shows it.
import test_tabs { BrowserTab, css }
import server/scenarios { becomes_true }
import ./account_helpers { joined }
import ./duplicates
import ./helpers { answered, brand_with, buying, id_of, origin, submit, whole_chain }
import ./main { play }

with scenarios, test_tabs

// Each row's name, tier and standing.
fn directory(tab: BrowserTab) -> List<Text> {
  (names, tiers) =
    (tab.texts(css("td .two-lines > :first-child")), tab.texts(css("td:nth-child(3)")))
  standings = tab.texts(css("td .badge"))
  List.filled_by(names.size, i => "{names[i]}, {tiers[i]}, {standings[i]}")
}

test "answers that name one address are joined at one business" {
  play(() => {
    tab = brand_with(["north", "south", "silent"]).open_tab("/businesses")
    answered("north", [["weaver"]])
    answered("south", [["MILL"]])
    answered("weaver", [["mill"]])
    submit(joined("mill"), origin(" The Old Mill "))
    expected: List<Text> = [
      "north, 1, Answered",
      "silent, 1, No answer yet",
      "south, 1, Answered",
      "weaver, 2, Answered",
      "The Old Mill, 3, Origin",
    ]
    expect becomes_true(15s, () => directory(tab) == expected)
  })
}

test "a supplier that's dropped leaves the chain, and comes back with its answer" {
  play(() => {
    admin = brand_with(["north"])
    north = answered("north", [["weaver"]])
    answered("weaver", [["mill"]])
    submit(north, buying("north", [["knitter"]]))
    expect directory(admin.open_tab("/businesses"))
      == ["north, 1, Answered", "knitter, 2, No answer yet"]
    submit(north, buying("north", [["weaver"]]))
    expect directory(admin.open_tab("/businesses"))
      == ["north, 1, Answered", "weaver, 2, Answered", "mill, 3, No answer yet"]
  })
}

test "until it answers, a supplier goes by what its customer now calls it" {
  play(() => {
    admin = brand_with(["north"])
    north = answered("north", [["wEAVER"]])
    submit(north, buying("north", [["Weaver"]]))
    expect whole_chain(admin).businesses[0].name == "Weaver"
  })
}

test "until it answers, a factory goes by the brand's name for it, even after a merge" {
  play(() => {
    admin = brand_with(["north", "knitter"])
    answered("north", [["agent"]])
    (knitter, agent) = (id_of(admin, "knitter"), id_of(admin, "agent"))
    admin.send(Server.duplicates.merge(knitter, agent))
    expect directory(admin.open_tab("/businesses"))
      == ["north, 1, Answered", "knitter, 2, No answer yet"]
  })
}

test "a supplier's name can't turn the warning about it back to front" {
  play(() => {
    admin = brand_with(["north"])
    answered("north", [["mill"]])
    submit(joined("mill"), origin("Indus Mill\u{202e}"))
    expect admin.open_tab("/map").texts(css("h1"))
      == ["If Indus Mill closed, your factory would stop."]
  })
}
