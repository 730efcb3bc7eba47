// Closing several businesses and places on the map. sample_chains.tests describes the chain.
import test_tabs { BrowserTab, css }
import server/scenarios { becomes_true }
import ./account_helpers { invited }
import ./duplicates
import ./helpers { answered, brand_with, buying, id_of, origin, submit }
import ./main { play }
import ./page_helpers { boxes, findings, headline }
import ./sample_chains { jersey_chain }

with scenarios, test_tabs

fn close_too(tab: BrowserTab, label: Str) {
  tab.type("Close", label)
  tab.click(css("[role=option] .two-lines > span", text: label))
}

fn chips(tab: BrowserTab) -> List<Text> {
  tab.texts(css(".chip")).map(it => it.replace("×", "").trim())
}

test "businesses and towns are added and taken off, and the link keeps the closure" {
  play(() => {
    tab = jersey_chain().admin.open_tab("/map")
    expect chips(tab) == ["C"]
    tab.click("A: Origin")
    expect headline(tab) == "If A closed, no factory would stop."
    close_too(tab, "B")
    expect headline(tab) == "If A and B closed, 1 of your 3 factories would stop."
    expect findings(tab, "would-stop") == ["F Material 1: both of its sources stop"]
    expect findings(tab, "would-carry-on") == ["G Draws on it, but has another route"]
    close_too(tab, "Surat, India")
    expect headline(tab) == "If A, B and Surat closed, every one of your 3 factories would stop."
    expect boxes(tab, "closed") == ["A", "B", "C"] and boxes(tab, "stopped") == ["F", "G", "H"]
    tab.click("Remove: A")

    colleague = invited("mia", :manager).0.open_tab(tab.address())
    for map in [tab, colleague] {
      expect chips(map) == ["B", "Surat, India"]
      expect findings(map, "would-stop") == ["H Material 1: its only source stops"]
    }

    // Pressing a business closes just that one.
    tab.click("S: No answer yet")
    expect chips(tab) == ["S"] and tab.is_visible("About S")
  })
}

test "a factory that closes is counted once, and apart from those that stop" {
  play(() => {
    tab = jersey_chain().admin.open_tab("/map")
    tab.click("Remove: C")
    tab.reload()
    expect headline(tab) == "Nothing is closed." and boxes(tab, "closed").is_empty()
    close_too(tab, "Tirupur, India")
    close_too(tab, "H")
    expect headline(tab)
      == "If Tirupur and H closed, 1 of your 3 factories would close, and 1 other factory would stop."
    expect findings(tab, "would-close") == ["H"]
    expect findings(tab, "would-stop") == ["F Material 1: both of its sources stop"]

    // H has now lost its only source too.
    close_too(tab, "India")
    expect findings(tab, "would-close") == ["H"] and boxes(tab, "stopped") == ["F", "G"]
    close_too(tab, "Bangladesh")
    close_too(tab, "G")
    expect headline(tab)
      == "If Tirupur, H and 3 more closed, every one of your 3 factories would close."
  })
}

test "a business with only a country closes with that, and never with a town" {
  play(() => {
    chain = jersey_chain()
    chain.c_says("Tirupur, India")
    tab = chain.admin.open_tab("/map?closed=india:tirupur")
    expect boxes(tab, "closed") == ["A", "B", "H", "S"]
    submit(chain.a, buying("A", [["S in Erode, India"]], at: "Tirupur, India"))
    expect becomes_true(15s, () => boxes(tab, "closed") == ["A", "B", "H"])
    tab.visit("/map?closed=india")
    expect boxes(tab, "closed") == ["A", "B", "C", "H", "S"]
  })
}

test "in a link, a merged business stands for the kept one" {
  play(() => {
    admin = jersey_chain().admin
    (a, b, f, g) = (id_of(admin, "A"), id_of(admin, "B"), id_of(admin, "F"), id_of(admin, "G"))
    admin.send(Server.duplicates.merge(b, a))
    tab = admin.open_tab(each("/map?closed={b}", "/map?closed={a}&closed={b}"))
    expect chips(tab) == ["A"] and tab.count(css(".ignored")) == 0
    expect findings(tab, "would-stop") == ["F Material 1: its only source stops"]

    admin.send(Server.duplicates.merge(g, f))
    tab.visit("/map?focus={g}")
    expect tab.texts(css(".business .name")).sorted() == ["A", "F"] and tab.value("Show") == f
  })
}

test "whatever has left the chain is ignored, with a notice" {
  play(() => {
    chain = jersey_chain()
    (a, c) = (id_of(chain.admin, "A"), id_of(chain.admin, "C"))
    tab = chain.admin.open_tab("/map?closed={a}&closed=india:surat&closed={c}")
    expect tab.count(css(".ignored")) == 0
    submit(chain.f, buying("F", [["B"]]))
    submit(chain.g, buying("G", [["C"]]))
    submit(chain.c, buying("C", [["S"]], at: "Erode, India"))
    tab.reload()
    expect chips(tab) == ["C"]
      and tab.texts(css(".ignored")) == [
        "This link closes 2 businesses or places that have left your chain, which the map ignores.",
      ]

    tab.visit("/map?closed={a}&focus={a}")
    expect chips(tab) == ["C"] and tab.count(css(".business")) == 6
    expect tab.texts(css(".ignored")) == [
      "This link closes 1 business or place that has left your chain, which the map ignores. It shows the worst single closure instead.",
      "This link narrows the map to a factory that has left your chain, which the map ignores.",
    ]
  })
}

test "a town lasts in a link whatever its characters, and however its capitals change" {
  play(() => {
    admin = brand_with(["factory"])
    answered("factory", [["mill"]])
    town = "Çor&lu=1+2,#%/? \u{62f}"
    mill = answered("mill", [], at: "{town}, Türkiye")
    tab = admin.open_tab("/map?closed=nothing")
    tab.type("Close", "cor")
    tab.press("enter")
    submit(mill, origin("mill", at: "{town.upper_ascii()}, Türkiye"))
    tab.reload()
    expect boxes(tab, "closed") == ["mill"] and chips(tab) == ["{town.upper_ascii()}, Türkiye"]
  })
}

test "a country's other name finds it first, if it's in the chain" {
  play(() => {
    admin = brand_with(["factory"])
    answered("factory", [["east in Ukraine"], ["west in Leeds, United Kingdom"]])
    tab = admin.open_tab("/map?closed=nothing")
    tab.type("Close", "Turkey")
    expect tab.count(css("[role=option]")) == 0
    tab.type("Close", "UK")
    expect tab.texts(css("[role=option] .two-lines > span")) == ["United Kingdom", "Ukraine"]
    tab.press("enter")
    expect boxes(tab, "closed") == ["west"]
  })
}
