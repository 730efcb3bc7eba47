// What the brand reads in its rankings. sample_chains.tests describes the chains that they use.
import test_tabs { BrowserTab, css }
import server/scenarios { becomes_true }
import ./account_helpers { joined }
import ./helpers { answered, brand_with, origin, submit }
import ./main { play }
import ./page_helpers { ranked_businesses, ranked_places }
import ./sample_chains { brand_with_hidden_mill, brand_with_tied_mills }

with scenarios, test_tabs

test "the risks are ranked by the factories that would stop, and lead to the map" {
  play(() => {
    tab = brand_with_hidden_mill().open_tab("/risks")
    expect ranked_businesses(tab) == [
      "1 | mill | 3 | 2 of 4 | needy, seems-safe",
      "2 | other | 2 | 1 of 4 | needy",
      "2 | west | 2 | 1 of 4 | needy",
    ]
    expect tab.count(css(".bar[style*='50%']")) == 1 and tab.count(css(".bar[style*='25%']")) == 2
    tab.click("Show west on the map")
    expect tab.is_visible("If west closed, 1 of your 4 factories would stop.")
  })
}

test "the risks download as a spreadsheet, in which no supplier's name is a formula" {
  play(() => {
    admin = brand_with(["north", "south"])
    for factory in ["north", "south"] { answered(factory, [["mill"]]) }
    submit(joined("mill"), origin("=1+1"))
    tab = admin.open_tab("/risks")
    tab.click("Download")
    row = tab.downloads()[0].text().lines()[1].replace("\"", "")
    expect row == "1,'=1+1,mill@example.com,2,2,north, south"
  })
}

test "the unanswered are ranked by the factories downstream, until they answer" {
  play(() => {
    tab = brand_with_hidden_mill().open_tab("/chase")
    expect ranked_businesses(tab)
      == ["1 | mill | 3 | 3 of 4 | needy, safe, seems-safe", "2 | other | 2 | 2 of 4 | needy, safe"]
    expect tab.texts(css(".silent-factories li > div")) == ["silent silent@example.com"]

    answered("other", [["mill"], ["farm"]])
    answered("mill", [])
    expect becomes_true(
      15s,
      () => ranked_businesses(tab) == ["1 | farm | 3 | 2 of 4 | needy, safe"],
    )
  })
}

test "with no chain, each ranking says that it's empty" {
  play(() => {
    tab = brand_with([]).open_tab("/risks")
    expect tab.is_visible("So far, no supplier could stop a factory.")
    tab.click("To chase")
    expect tab.is_visible("No supplier owes you an answer.")
  })
}

test "in every ranking, those that tie share a rank, and the next rank counts them all" {
  play(() => {
    tab = brand_with_tied_mills().open_tab("/risks")
    mills: List<Text> = [
      "1 | A | 2 | 2 of 5 | F1, F2",
      "1 | B | 2 | 2 of 5 | F3, F4",
      "3 | C | 2 | 1 of 5 | F5",
    ]
    expect ranked_businesses(tab) == mills
    tab.click("To chase")
    expect ranked_businesses(tab) == mills

    tab.click("Places")
    expect ranked_places(tab, "towns") == [
      "1 | Çorlu, Türkiye | 1 | 2 of 5 |  | F3, F4",
      "1 | Erode, India | 1 | 2 of 5 |  | F1, F2",
      "3 | Surat, India | 1 | 1 of 5 |  | F5",
    ]
    expect ranked_places(tab, "countries")
      == ["1 | India | 2 | 3 of 5 |  | F1, F2, F5", "2 | Türkiye | 1 | 2 of 5 |  | F3, F4"]
    expect ranked_businesses(tab) == List.filled_by(5, i => Text("1 | F{i + 1} | 1 | 0 of 5 | "))
  })
}

test "both spreadsheets have the mark for Excel, their headings, and the ranks on the screen" {
  play(() => {
    tab = brand_with_tied_mills().open_tab("/risks")
    tab.click("Download")
    tab.click("Places")
    tab.click("Download")
    [risks, places] = tab.downloads() else panic("there should be two files")
    expect risks.name == "risks.csv" and places.name == "places.csv"

    // A file's `text` leaves the mark out.
    expect [risks, places].all(sheet => sheet.body.starts_with("\u{feff}"))
    expect risks.text().replace("\"", "").lines() == [
      "Rank,Supplier,Contact,Tier,Factories that would stop,Which",
      "1,A,a@example.com,2,2,F1, F2",
      "1,B,b@example.com,2,2,F3, F4",
      "3,C,c@example.com,2,1,F5",
    ]
    expect places.text().replace("\"", "").lines() == [
      "Kind,Rank,Place,Businesses,Factories lost,Would close,Would stop,Only together",
      "Town,1,Çorlu, Türkiye,1,2,,F3, F4,",
      "Town,1,Erode, India,1,2,,F1, F2,",
      "Town,3,Surat, India,1,1,,F5,",
      "Country,1,India,2,3,,F1, F2, F5,",
      "Country,2,Türkiye,1,2,,F3, F4,",
    ]
  })
}
