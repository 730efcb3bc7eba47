// What the brand reads off its map. Each expected figure was worked out by hand.
import calls { Edit }
import test_tabs { BrowserTab, css, open_tab }
import server/scenarios { TestClient, becomes_true }
import ./account_helpers { fill_in_join_form, joined, sign_in_by_form, signed_in }
import ./factories
import ./helpers {
  address_of, answered, brand_with, buying, enter_answer, id_of, origin, submit, whole_chain,
}
import ./main { play }
import ./page_helpers { add_factory_by_form, boxes, findings, headline }
import ./sample_chains { brand_with_hidden_mill, brand_with_tied_mills }

with scenarios, test_tabs

test "the map opens on the mill that separate factories depend on" {
  play(() => {
    tab = brand_with_hidden_mill().open_tab("/")
    expect tab.texts(css("hgroup > *")) == [
      "If mill closed, 2 of your 4 factories would stop.",
      "Answers so far: 5 of 8. Those still to come may show more.",
    ]
    expect boxes(tab, "closed") == ["mill"] and boxes(tab, "strained") == ["safe"]
    expect boxes(tab, "stopped") == ["east", "needy", "seems-safe", "west"]
    expect boxes(tab, "waiting") == ["mill", "other", "silent"]
    expect boxes(tab, "factory") == ["needy", "safe", "seems-safe", "silent"]
    expect findings(tab, "would-stop") == [
      "needy Material 2: its only source stops",
      "seems-safe Material 1: both of its sources stop",
    ]
    expect findings(tab, "would-carry-on") == ["safe Draws on it, but has another route"]
    expect tab.texts(css(".worst span"))
      == ["mill", "2 factories", "other", "1 factory", "west", "1 factory"]
    expect tab.count(css(".bar[style*='50%']")) == 1 and tab.count(css(".bar[style*='25%']")) == 2
    expect tab.texts(css(".tier")) == ["Tier 1", "Tier 2", "Tier 3"]
  })
}

test "a thread shows whether it's the only source, and whether it breaks" {
  play(() => {
    tab = brand_with_hidden_mill().open_tab("/map")
    expected: List<(Text, Text)> = [
      ("mill to east: Material 1", "thread broken"),
      ("mill to west: Material 1", "thread broken"),
      ("east to seems-safe: Material 1", "thread alternative broken"),
      ("west to seems-safe: Material 1", "thread alternative broken"),
      ("east to safe: Material 1", "thread alternative broken"),
      ("other to safe: Material 1", "thread alternative"),
      ("other to needy: Material 1", "thread"),
      ("west to needy: Material 2", "thread broken"),
    ]
    expect tab.count(css(".thread")) == expected.size
    for (label, classes) in expected {
      expect tab.attribute(css("[aria-label='{label}']"), "class") == classes
    }
  })
}

test "a thread is solid if any of its materials has no other source" {
  play(() => {
    admin = brand_with(["sewer"])
    answered("sewer", [["mill"], ["mill", "other"]])
    thread = css("[aria-label='mill to sewer: Material 1, Material 2']")
    expect admin.open_tab("/map").attribute(thread, "class") == "thread broken"
  })
}

test "a factory that supplies another is a risk too, and its long name is cut to fit" {
  play(() => {
    admin = brand_with(["sewer", "knitter"])
    answered("sewer", [["knitter"]])
    submit(joined("knitter"), origin("Örme Knitting and Finishing Works"))
    tab = admin.open_tab("/map")
    expect tab.is_visible(
      "If Örme Knitting and Finishing Works closed, 1 other factory would stop."
    )
    expect boxes(tab, "closed") == ["Örme Knitting and Fi…"]
    tab.hover(css(".business.closed"))
    expect becomes_true(2s, () => tab.has_text(css("[role=tooltip]"), "Finishing Works"))
  })
}

test "pressing a business shows its closure, which lasts through a reload" {
  play(() => {
    tab = brand_with_hidden_mill().open_tab("/map")
    tab.click("east: Stops")
    tab.reload()
    expect tab.is_visible("If east closed, no factory would stop.")
    expect boxes(tab, "stopped").is_empty() and boxes(tab, "strained") == ["safe", "seems-safe"]
    tab.press_in("other: No answer yet", "enter")
    expect tab.is_visible("If other closed, 1 of your 4 factories would stop.")
    tab.click("safe: Uses another source")
    expect tab.is_visible("If safe closed, no other factory would stop.")
  })
}

test "the map narrows to one factory's suppliers, or to what would stop" {
  play(() => {
    tab = brand_with_hidden_mill().open_tab("/map")
    tab.type("Show", "Only needy and its suppliers")
    expect tab.texts(css(".business .name")).sorted() == ["mill", "needy", "other", "west"]
    expect tab.count(css(".thread")) == 3
    tab.type("Show", "Only what would stop")
    expect tab.texts(css(".business .name")).sorted()
      == ["east", "mill", "needy", "seems-safe", "west"]
    expect tab.count(css(".thread")) == 5
  })
}

test "the map narrows to what would close, stop or fall back on another source" {
  play(() => {
    tab = brand_with_hidden_mill().open_tab("/map")
    expect tab.count(css(".business")) == 8
    tab.type("Show", "Only what would close, stop or use another source")
    expect tab.texts(css(".business .name")).sorted()
      == ["east", "mill", "needy", "safe", "seems-safe", "west"]
    tab.click("east: Stops")
    expect tab.texts(css(".business .name")).sorted() == ["east", "safe", "seems-safe"]
  })
}

test "with nothing closed, a link's view of what a closure touches draws the whole chain" {
  play(() => {
    view_name = each("stopped", "affected")
    tab = brand_with_tied_mills().open_tab("/map?closed=nothing&focus={view_name}")
    expect headline(tab) == "Nothing is closed." and tab.count(css(".business")) == 8
    expect tab.value("Show") == view_name and tab.count(css(".ignored")) == 0
  })
}

test "a link narrows the map to a factory whatever it closes, and an unknown view is ignored" {
  play(() => {
    admin = brand_with_tied_mills()
    tab = admin.open_tab("/map?closed={id_of(admin, "C")}&focus={id_of(admin, "F1")}")
    expect tab.texts(css(".business .name")).sorted() == ["A", "F1"]
    expect headline(tab) == "If C closed, 1 of your 5 factories would stop."
    expect tab.value("Show") == id_of(admin, "F1") and tab.count(css(".ignored")) == 0

    tab.visit("/map?focus=nonsense")
    expect tab.count(css(".business")) == 8 and tab.value("Show") == "all"
    expect tab.texts(css(".ignored"))
      == ["This link narrows the map to a factory that has left your chain, which the map ignores."]
  })
}

test "a map that's narrowed to a factory follows it as the chain changes, until it leaves" {
  play(() => {
    admin = brand_with(["north", "south"])
    answered("north", [["mill"]])
    south = id_of(admin, "south")
    tab = admin.open_tab("/map?focus={south}")
    answered("south", [["dyer"], ["farm"]])
    admin.send(Server.factories.remove(id_of(admin, "north")))
    expect becomes_true(15s, () => headline(tab) == "If dyer closed, your factory would stop.")
    expect tab.texts(css(".business .name")).sorted() == ["dyer", "farm", "south"]
    expect tab.value("Show") == south

    admin.send(Server.factories.add("east", address_of("east")))
    admin.send(Server.factories.remove(south))
    expect becomes_true(15s, () => tab.texts(css(".business .name")) == ["east"])
    expect tab.value("Show") == "all" and tab.count(css(".ignored")) == 1
  })
}

// The first six factories have M as their only source. Each other has a mill of its own, and the
// sources in `shared` as alternatives to it.
fn brand_with_factories(count: Int, shared: List<Text> = []) -> TestClient {
  admin = brand_with(List.filled_by(count, i => "factory-{i}"))
  for i, factory in whole_chain(admin).businesses.sorted_by(it => it.id[..]) {
    answer = buying(factory.name, [if i < 6 { ["M"] } else { shared + [Text("mill-{i}")] }])
    enter_answer(admin, factory.id, answer)
  }

  admin
}

test "a long chain opens on just what its closure touches, all in sight" {
  set_time_limit(2m)
  play(() => {
    tab = brand_with_factories(40).open_tab("/risks")
    tab.resize(1440, 900)
    tab.click("Map")
    expect boxes(tab, "closed") == ["M"] and tab.count(css(".business")) == 7
    expect boxes(tab, "stopped") == List.filled_by(6, i => Text("factory-{i}"))
    for box in tab.bounding_boxes(css(".business")) {
      expect box.x >= 0.0 and box.x + box.width <= 1440.0
      expect box.y >= 0.0 and box.y + box.height <= 900.0
    }

    tab.type("Show", "The whole chain")
    tab.reload()
    expect tab.count(css(".business")) == 75
  })
}

test "a closed mill is in sight with the headline, however many customers it has" {
  set_time_limit(2m)
  play(() => {
    (count, width, height) = each((20, 1440, 900), (40, 1280, 600))
    tab = brand_with_factories(count, shared: ["M"]).open_tab("/risks")
    tab.resize(width, height)
    tab.click("Map")
    expect boxes(tab, "closed") == ["M"] and tab.count(css(".business")) == count + 1
    expect tab.is_visible("If M closed, 6 of your {count} factories would stop.")
    for target in [css("h1"), css(".business.closed")] {
      box = tab.bounding_box(target)
      expect box.x >= 0.0 and box.x + box.width <= F64(width)
      expect box.y >= 0.0 and box.y + box.height <= F64(height)
    }
  })
}

test "the map opens whole for 30 businesses, or if nothing is closed, and then keeps its view" {
  set_time_limit(2m)
  play(() => {
    admin = brand_with_factories(17)
    admin.send(Server.factories.add("thirtieth", address_of("thirtieth")))
    tab = admin.open_tab("/map")
    expect tab.count(css(".business")) == 30
    admin.send(Server.factories.add("one more", address_of("one-more")))
    expect becomes_true(15s, () => tab.count(css(".business")) == 31)
    tab.reload()
    expect tab.count(css(".business")) == 7

    empty = admin.open_tab("/map?closed=nothing")
    empty.press_in("M: No answer yet", "enter")
    expect boxes(empty, "closed") == ["M"] and empty.count(css(".business")) == 31
  })
}

test "the map follows the answers as they arrive" {
  play(() => {
    tab = brand_with(["north", "south"]).open_tab("/map")
    expect tab.is_visible("So far, no single supplier could stop a factory.")
    answered("north", [["mill"]])
    answered("south", [["mill"]])
    answered("mill", [])
    expect becomes_true(15s, () => tab.is_visible("Every business in the chain has answered."))
    expect tab.is_visible("If mill closed, every one of your 2 factories would stop.")
  })
}

test "the example in README.md gives the headline that it shows" {
  play(() => {
    office = open_tab("/")
    sign_in_by_form(office, "admin", "a-password")
    office.type("Brand's name", "Heron")
    office.click("Save name")
    for (name, address) in [("North Knits", "ann@example.com"), ("South Denim", "bo@example.net")] {
      add_factory_by_form(office, name, address)
    }

    ann = open_tab("/form?new=true", browser: "private")
    fill_in_join_form(ann, "ann")
    buy_from_indus(ann, "Jersey")
    for target in ["Businesses", "South Denim", "Enter its answer"] { office.click(target) }
    buy_from_indus(office, "Denim")
    office.click("Map")
    expect headline(office) == "If Indus Mill closed, every one of your 2 factories would stop."
  })
}

fn buy_from_indus(tab: BrowserTab, material: Str) {
  tab.click("We buy them in")
  tab.type("Material 1", material)
  tab.type("Name of source 1 for material 1", "Indus Mill")
  tab.type("Email of source 1 for material 1", "sales@example.org")
  tab.click("Send answer")
}

test "a new brand is shown how to start, and an example that isn't saved" {
  play(() => {
    tab = signed_in("admin").open_tab("/")
    tab.click("See an example first")
    expect tab.is_visible("If Indus Spinning Mill closed, 4 of your 7 factories would stop.")
    tab.click("Back to your map")
    expect tab.is_visible("Do your factories all lean on one mill?")
  })
}
