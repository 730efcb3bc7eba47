// What the brand reads in its two rankings. sample_chains.tests describes the chain that they use.
import test_tabs { BrowserTab, css }
import server/scenarios { becomes_true }
import ./account_helpers { joined }
import ./helpers { answered, brand_with, origin, submit }
import ./main { play }
import ./page_helpers { ranked_businesses }
import ./sample_chains { brand_with_hidden_mill }

with scenarios, test_tabs

test "the risks are ranked by the factories that would stop, and lead to the map" {
  play(() => {
    tab = brand_with_hidden_mill().open_tab("/risks")
    expect ranked_businesses(tab) == [
      "1 | mill | 3 | 2 of 4 | needy, seems-safe",
      "2 | other | 2 | 1 of 4 | needy",
      "2 | west | 2 | 1 of 4 | needy",
    ]
    expect tab.count(css(".bar[style*='50%']")) == 1 and tab.count(css(".bar[style*='25%']")) == 2
    tab.click("Show west on the map")
    expect tab.is_visible("If west closed, 1 of your 4 factories would stop.")
  })
}

test "the risks download as a spreadsheet, in which no supplier's name is a formula" {
  play(() => {
    admin = brand_with(["north", "south"])
    for factory in ["north", "south"] { answered(factory, [["mill"]]) }
    submit(joined("mill"), origin("=1+1"))
    tab = admin.open_tab("/risks")
    tab.click("Download")
    row = tab.downloads()[0].text().lines()[1].replace("\"", "")
    expect row == "1,'=1+1,mill@example.com,2,2,north, south"
  })
}

test "the unanswered are ranked by the factories downstream, until they answer" {
  play(() => {
    tab = brand_with_hidden_mill().open_tab("/chase")
    expect ranked_businesses(tab)
      == ["1 | mill | 3 | 3 of 4 | needy, safe, seems-safe", "2 | other | 2 | 2 of 4 | needy, safe"]
    expect tab.texts(css(".silent-factories li > div")) == ["silent silent@example.com"]

    answered("other", [["mill"], ["farm"]])
    answered("mill", [])
    expect becomes_true(
      15s,
      () => ranked_businesses(tab) == ["1 | farm | 3 | 2 of 4 | needy, safe"],
    )
  })
}

test "with no chain, each ranking says that it's empty" {
  play(() => {
    tab = brand_with([]).open_tab("/risks")
    expect tab.is_visible("So far, no supplier could stop a factory.")
    tab.click("To chase")
    expect tab.is_visible("No supplier owes you an answer.")
  })
}
