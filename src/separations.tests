import calls { Edit, Seen }
import random
import test_tabs { css }
import server/scenarios
import server/scenarios { TestClient }
import ./account_helpers { joined }
import ./contacts
import ./duplicates
import ./helpers {
  address_of, answered, brand_with, buying, change_contact, first_answer_call, id_of, origin, risks,
  saved_answer, submit, whole_chain,
}
import ./main { play }
import ./sample_chains { brand_with_answered_mill, mill_and_spinner }

with scenarios, test_tabs

test "a separation is undone from the separated business's screen, though the other has left the map" {
  play(() => {
    (admin, _) = brand_with_answered_mill()
    change_contact(admin, from: "old", to: "typo")
    tab = admin.open_tab("/businesses/{id_of(admin, "mill")}")
    tab.click("Separate old@example.com")
    tab.click("Separate")
    expect risks(admin) == ["old stops factory"]

    tab.click("Businesses")
    tab.click("old")
    tab.click("Undo separating old@example.com from typo@example.com")
    tab.click("Undo")
    expect risks(admin) == mill_and_spinner
    expect tab.texts(css("h1")) == ["mill"] and tab.has_text(css(".facts"), "typo@example.com")
  })
}

// Either of the two may leave the map, and the brand is on the other's screen when it separates.
test "after any merges and changes of contact, one undo puts back the chain that a separation changed" (
  seed: u32,
) {
  set_time_limit(5m)
  play(() => {
    admin = brand_with(["north", "south"])
    answered("north", [["east", "west"], ["dyer"]])
    var rng = random.new(seed)
    for step in 0..8 {
      businesses = whole_chain(admin).businesses
      (first, second) =
        (businesses[rng.below(businesses.size)], businesses[rng.below(businesses.size)])
      answer = buying("Business {step}", [["farm-{step}"]])
      _ = match rng.below(3) {
        0 => admin.post_call(Server.duplicates.merge(first.id, second.id))
        1 => admin.post_call(first_answer_call(first.id, answer))
        else => admin.post_call(
          Server.contacts.change(first.id, Seen.of(first.address), address_of("new-{step}"))
        )
      }
    }

    before = whole_chain(admin)
    for business in before.businesses {
      for duplicate in business.duplicates {
        admin.send(Server.duplicates.separate(duplicate.id, Seen.of(duplicate.address)))
        tab = admin.open_tab("/businesses/{[business.id, duplicate.id][rng.below(2)]}")
        tab.click("Undo separating {duplicate.address} from {business.address}")
        tab.click("Undo")
        tab.close()
        expect whole_chain(admin) == before
      }
    }
  })
}

// Separates the chain's only duplicate, and returns the separation as its screen shows it.
fn separate_only(admin: TestClient) -> Separation {
  [duplicate] = whole_chain(admin).businesses.flat_map(it => it.duplicates) else never
  admin.send(Server.duplicates.separate(duplicate.id, Seen.of(duplicate.address)))
  admin.send(Server.separations.involving(duplicate.id))[0]
}

test "an undo that would make a loop is refused, and one that's been made isn't made again" {
  play(() => {
    (admin, _) = brand_with_answered_mill()
    change_contact(admin, from: "old", to: "typo")
    undoing = Server.separations.undo(Seen.of(separate_only(admin)))
    spinner = answered("spinner", [["old"]])
    expect admin.send(undoing) fails e and e.message.contains("supply loop")
    expect risks(admin) == ["old stops factory"]
    submit(spinner, origin("spinner"))
    admin.send(undoing)
    expect risks(admin) == mill_and_spinner
    expect admin.send(undoing) fails e and e.kind is :not_found
  })
}

test "if only the separated business has answered since, an undo keeps it and its answer" {
  play(() => {
    admin = brand_with(["factory"])
    answered("factory", [["old"]])
    change_contact(admin, from: "old", to: "typo")
    earlier = separate_only(admin)
    submit(joined("old"), buying("mill", [["spinner"]]))
    expect admin.send(Server.separations.undo(Seen.of(earlier))) fails e
      and e.code == "changed_elsewhere"

    tab = admin.open_tab("/businesses/{earlier.separated.id}")
    expect tab.texts(css(".separations li"))
      == ["old typo@example.com Not on the map Undo separation"]
    tab.click("Undo separating old@example.com from typo@example.com")
    expect tab.has_text(css("dialog"), "old@example.com answers for both.")
    tab.click("Undo")
    expect risks(admin) == mill_and_spinner and tab.count(css(".separations")) == 0
    expect tab.texts(css(".duplicates small")) == ["typo@example.com"]
  })
}

test "a contact that was separated and has left the map is refused with advice that works" {
  play(() => {
    (admin, _) = brand_with_answered_mill()
    change_contact(admin, from: "old", to: "successor")
    change_contact(admin, from: "successor", to: "old")
    _ = separate_only(admin)
    expect change_contact(admin, from: "old", to: "successor") fails e
      and e.message.contains("Undo that first, at the foot of this screen.")
    tab = admin.open_tab("/businesses/{id_of(admin, "mill")}")
    tab.click("Undo separating successor@example.com from old@example.com")
    tab.click("Undo")
    change_contact(admin, from: "old", to: "successor")
    expect saved_answer(joined("successor")) == buying("mill", [["spinner"]])
  })
}
