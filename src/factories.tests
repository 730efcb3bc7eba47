import test_tabs { BrowserTab, css }
import server/scenarios
import ./account_helpers { signed_in }
import ./helpers { answered, brand_with }
import ./main { play }
import ./page_helpers { add_factory_by_form }

with scenarios, test_tabs

test "a factory is added once, however its address is spelled" {
  play(() => {
    tab = brand_with([]).open_tab("/businesses")
    for address in ["ann@example.com", "Ann@Example.com"] {
      add_factory_by_form(tab, "Ann's", address)
    }

    expect tab.is_visible("One of your factories already has that address.")
    expect tab.texts(css("td small")) == ["ann@example.com"]
  })
}

test "a supplier that's added as a factory stays one business" {
  play(() => {
    tab = brand_with(["sewer"]).open_tab("/businesses")
    answered("sewer", [["knitter"]])
    add_factory_by_form(tab, "Knit Works", "knitter@example.com")
    expect tab.texts(css("td .two-lines > :first-child")) == ["sewer", "Knit Works"]
    expect tab.texts(css("td:nth-child(2)")) == ["Factory", "Factory"]
  })
}

test "no factory is asked until the brand has given its name" {
  play(() => {
    tab = signed_in("admin").open_tab("/businesses")
    add_factory_by_form(tab, "Ann's", "ann@example.com")
    expect tab.has_text(css("dialog"), "Enter your brand's name first")
    tab.click("Cancel")
    tab.type("Brand's name", "Heron")
    tab.click("Save name")
    add_factory_by_form(tab, "Ann's", "ann@example.com")
    expect tab.texts(css("td small")) == ["ann@example.com"]
  })
}

test "a factory that's removed takes only its own suppliers off the map, and can come back" {
  play(() => {
    tab = brand_with(["north", "south"]).open_tab("/businesses")
    answered("north", [["mill"], ["dyer"]])
    answered("south", [["mill"]])
    tab.click("north")
    tab.click("More")
    tab.click("Remove from your factories…")
    tab.click("Remove")
    expect tab.is_visible("That business isn't in your chain")
    tab.click("See the businesses that are")
    expect tab.texts(css("td a")) == ["south", "mill"]
    add_factory_by_form(tab, "north", "north@example.com")
    expect tab.texts(css("td a")) == ["north", "south", "dyer", "mill"]
  })
}
