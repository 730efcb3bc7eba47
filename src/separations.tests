import calls { Edit, Seen }
import random
import test_tabs { css }
import server/scenarios
import ./contacts { brand_with_answered_mill, change_contact, mill_and_spinner, risks }
import ./duplicates
import ./helpers { address_of, answered, brand_with, buying, id_of }
import ./main { play }
import ./mapping
import ./on_behalf

with scenarios, test_tabs

test "a separation is undone from the separated business's screen, though the other has left the map" {
  play(() => {
    (admin, _) = brand_with_answered_mill()
    change_contact(admin, "mill", to: "typo")
    tab = admin.open_tab("/businesses/{id_of(admin, "mill")}")
    tab.click("Separate old@example.com")
    tab.click("Separate")
    expect risks(admin) == ["old stops factory"]

    tab.click("Businesses")
    tab.click("old")
    tab.click("Undo separating old@example.com from typo@example.com")
    tab.click("Undo")
    expect risks(admin) == mill_and_spinner
    expect tab.texts(css("h1")) == ["mill"] and tab.has_text(css(".facts"), "typo@example.com")
  })
}

// Either of the two may leave the map, and the brand is on the other's screen when it separates.
test "after any merges and changes of contact, one undo puts back the chain that a separation changed" (
  seed: u32,
) {
  set_time_limit(5m)
  play(() => {
    admin = brand_with(["north", "south"])
    answered("north", [["east", "west"], ["dyer"]])
    var rng = random.new(seed)
    for step in 0..8 {
      businesses = admin.send(Server.mapping.whole_chain()).businesses
      (first, second) =
        (businesses[rng.below(businesses.size)], businesses[rng.below(businesses.size)])
      answer = buying("Business {step}", [["farm-{step}"]])
      _ = match rng.below(3) {
        0 => admin.post_call(Server.duplicates.merge(first.id, second.id))
        1 => admin.post_call(Server.on_behalf.answer(first.id, Edit.of(none, some(answer))))
        else => admin.post_call(
          Server.contacts.change(first.id, Seen.of(first.address), address_of("new-{step}"))
        )
      }
    }

    before = admin.send(Server.mapping.whole_chain())
    for business in before.businesses {
      for duplicate in business.duplicates {
        admin.send(Server.duplicates.separate(duplicate.id, Seen.of(duplicate.address)))
        tab = admin.open_tab("/businesses/{[business.id, duplicate.id][rng.below(2)]}")
        tab.click("Undo separating {duplicate.address} from {business.address}")
        tab.click("Undo")
        tab.close()
        expect admin.send(Server.mapping.whole_chain()) == before
      }
    }
  })
}
