import test_tabs { css }
import server/scenarios
import ./account { signed_in }
import ./main { play }

test "a factory is added once, however its address is spelled" with scenarios, test_tabs {
  play(() => {
    tab = signed_in("admin").open_tab("/")
    for address in ["ann@example.com", "Ann@Example.com"] {
      tab.type("Factory's name", "Ann's Apparel")
      tab.type("Contact's email", address)
      tab.click("Add factory")
    }

    expect tab.is_visible("One of your factories already has that address.")
    expect tab.texts(css("li")) == ["Ann's Apparel"]
  })
}
