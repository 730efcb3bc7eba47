// What the brand reads on Places. whereabouts.tests describes the chain.
import test_tabs { BrowserTab, css }
import server/scenarios
import ./helpers { brand_with, id_of }
import ./main { play }
import ./map_page { findings }
import ./whereabouts { jersey_chain }

with scenarios, test_tabs

// Each row's rank, place, businesses and factories lost, and then those that close and that stop.
pub fn ranking(tab: BrowserTab, section: Str) -> List<Text> {
  columns = [2, 1, 3, 4, 5, 6].map(n => tab.texts(css(".{section} tbody td:nth-child({n})")))
  List.filled_by(columns[0].size, row => columns.map(column => column[row]).join(" | "))
}

// Each business, with its factories downstream and what's known of its place.
pub fn unplaced(tab: BrowserTab) -> List<Text> {
  selectors: List<Text> = [".two-lines > a", ".share b", "tbody td:nth-child(5)"]
  columns = selectors.map(selector => tab.texts(css(".unplaced {selector}")))
  List.filled_by(columns[0].size, row => columns.map(column => column[row]).join(" | "))
}

test "towns and countries are ranked by the factories lost, and open on the map" {
  play(() => {
    tab = jersey_chain().admin.open_tab("/risks")
    expect tab.texts(css(".two-lines > a")) == ["C", "S"]
    expect tab.texts(css(".share small")) == ["H", "H"]
    tab.click("Places")
    expect ranking(tab, "towns") == [
      "1 | Tirupur, India | 3 | 2 of 3 | H | F Only together",
      "2 | Dhaka, Bangladesh | 1 | 1 of 3 | F | ",
      "2 | Izmir, Türkiye | 1 | 1 of 3 | G | ",
      "2 | Surat, India | 1 | 1 of 3 |  | H",
    ]
    expect ranking(tab, "countries") == [
      "1 | India | 4 | 3 of 3 | H | F Only together, G Only together",
      "2 | Bangladesh | 1 | 1 of 3 | F | ",
      "2 | Türkiye | 1 | 1 of 3 | G | ",
    ]
    expect unplaced(tab) == ["S | 2 of 3 | No country"]

    tab.click("Show Tirupur, India on the map")
    expect findings(tab, "would-close") == ["H"]
    expect findings(tab, "would-stop") == ["F Material 1: both of its sources stop"]
  })
}

test "a business's screen lists the places that would stop it, other than its own" {
  play(() => {
    admin = jersey_chain().admin
    expected: List<(Text, List<Text>)> = [
      ("A", []),
      ("H", ["Surat, India"]),
      ("G", ["India"]),
      ("F", ["Tirupur, India", "India"]),
    ]
    tab = admin.open_tab("/places")
    for (name, threats) in expected {
      tab.visit("/businesses/{id_of(admin, name)}")
      expect findings(tab, "place-threats") == threats
    }

    tab.click("India")
    expect tab.is_visible(
      "If India closed, 1 of your 3 factories would close, and 2 other factories would stop."
    )
  })
}

test "the rankings download as a spreadsheet, in which no town is a formula" {
  play(() => {
    chain = jersey_chain()
    chain.c_says("=1+1, India")
    tab = chain.admin.open_tab("/places")
    tab.click("Download")
    expect tab.downloads()[0].text().replace("\"", "").lines()[1..] == [
      "Town,1,Tirupur, India,3,2,H,F,F",
      "Town,2,'=1+1, India,1,1,,H,",
      "Town,2,Dhaka, Bangladesh,1,1,F,,",
      "Town,2,Izmir, Türkiye,1,1,G,,",
      "Town,2,Surat, India,1,1,,H,",
      "Country,1,India,5,3,H,F, G,F, G",
      "Country,2,Bangladesh,1,1,F,,",
      "Country,2,Türkiye,1,1,G,,",
    ]
  })
}

test "with no chain, Places says that it's empty" {
  play(() => {
    tab = brand_with([]).open_tab("/places")
    expect tab.is_visible("No business has a town yet.") and tab.is_disabled("Download")
    expect tab.is_visible("No business lacks a country or a town.")
  })
}
