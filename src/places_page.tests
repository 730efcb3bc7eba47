// What the brand reads on Places. sample_chains.tests describes the chain.
import test_tabs { BrowserTab, css }
import server/scenarios
import ./helpers { brand_with, id_of }
import ./main { play }
import ./page_helpers { findings, ranked_places, unplaced }
import ./sample_chains { jersey_chain }

with scenarios, test_tabs

test "towns and countries are ranked by the factories lost, and open on the map" {
  play(() => {
    tab = jersey_chain().admin.open_tab("/risks")
    expect tab.texts(css(".two-lines > a")) == ["C", "S"]
    expect tab.texts(css(".share small")) == ["H", "H"]
    tab.click("Places")
    expect ranked_places(tab, "towns") == [
      "1 | Tirupur, India | 3 | 2 of 3 | H | F Only together",
      "2 | Dhaka, Bangladesh | 1 | 1 of 3 | F | ",
      "2 | Izmir, Türkiye | 1 | 1 of 3 | G | ",
      "2 | Surat, India | 1 | 1 of 3 |  | H",
    ]
    expect ranked_places(tab, "countries") == [
      "1 | India | 4 | 3 of 3 | H | F Only together, G Only together",
      "2 | Bangladesh | 1 | 1 of 3 | F | ",
      "2 | Türkiye | 1 | 1 of 3 | G | ",
    ]
    expect unplaced(tab) == ["S | 2 of 3 | No country"]

    tab.click("Show Tirupur, India on the map")
    expect findings(tab, "would-close") == ["H"]
    expect findings(tab, "would-stop") == ["F Material 1: both of its sources stop"]
  })
}

test "a business's screen lists the places that would stop it, other than its own" {
  play(() => {
    admin = jersey_chain().admin
    expected: List<(Text, List<Text>)> = [
      ("A", []),
      ("H", ["Surat, India"]),
      ("G", ["India"]),
      ("F", ["Tirupur, India", "India"]),
    ]
    tab = admin.open_tab("/places")
    for (name, threats) in expected {
      tab.visit("/businesses/{id_of(admin, name)}")
      expect findings(tab, "place-threats") == threats
    }

    tab.click("India")
    expect tab.is_visible(
      "If India closed, 1 of your 3 factories would close, and 2 other factories would stop."
    )
  })
}

test "the rankings download as a spreadsheet, in which no town is a formula" {
  play(() => {
    chain = jersey_chain()
    chain.c_says("=1+1, India")
    tab = chain.admin.open_tab("/places")
    tab.click("Download")
    expect tab.downloads()[0].text().replace("\"", "").lines()[1..] == [
      "Town,1,Tirupur, India,3,2,H,F,F",
      "Town,2,'=1+1, India,1,1,,H,",
      "Town,2,Dhaka, Bangladesh,1,1,F,,",
      "Town,2,Izmir, Türkiye,1,1,G,,",
      "Town,2,Surat, India,1,1,,H,",
      "Country,1,India,5,3,H,F, G,F, G",
      "Country,2,Bangladesh,1,1,F,,",
      "Country,2,Türkiye,1,1,G,,",
    ]
  })
}

test "with no chain, Places says that it's empty" {
  play(() => {
    tab = brand_with([]).open_tab("/places")
    expect tab.is_visible("No business has a town yet.") and tab.is_disabled("Download")
    expect tab.is_visible("No business lacks a country or a town.")
  })
}
