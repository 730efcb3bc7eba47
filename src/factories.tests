import test_tabs { css }
import server/scenarios
import ./account { signed_in }
import ./helpers { brand_with }
import ./main { play }

test "a factory is added once, however its address is spelled" with scenarios, test_tabs {
  play(() => {
    tab = brand_with([]).open_tab("/businesses")
    for address in ["ann@example.com", "Ann@Example.com"] {
      tab.type("Factory's name", "Ann's Apparel")
      tab.type("Contact's email", address)
      tab.click("Add factory")
    }

    expect tab.is_visible("One of your factories already has that address.")
    expect tab.texts(css("li")) == ["Ann's Apparel"]
  })
}

test "no factory is asked until the brand has given its name" with scenarios, test_tabs {
  play(() => {
    tab = signed_in("admin").open_tab("/businesses")
    tab.type("Factory's name", "Ann's Apparel")
    tab.type("Contact's email", "ann@example.com")
    tab.click("Add factory")
    expect tab.has_text(css("main"), "Enter your brand's name first")
    tab.type("Brand's name", "Heron")
    tab.click("Save name")
    tab.click("Add factory")
    expect tab.texts(css("li")) == ["Ann's Apparel"]
  })
}
