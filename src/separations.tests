import test_tabs { css }
import server/scenarios
import ./contacts { brand_with_answered_mill, change_contact, mill_and_spinner, risks }
import ./helpers { id_of }
import ./main { play }

with scenarios, test_tabs

test "a separation is undone from the separated business's screen, though the other has left the map" {
  play(() => {
    (admin, _) = brand_with_answered_mill()
    change_contact(admin, "mill", to: "typo")
    tab = admin.open_tab("/businesses/{id_of(admin, "mill")}")
    tab.click("Separate old@example.com")
    tab.click("Separate")
    expect risks(admin) == ["old stops factory"]

    tab.click("Businesses")
    tab.click("old")
    tab.click("Undo separating old@example.com from typo@example.com")
    tab.click("Undo")
    expect risks(admin) == mill_and_spinner
    expect tab.texts(css("h1")) == ["mill"] and tab.has_text(css(".facts"), "typo@example.com")
  })
}
