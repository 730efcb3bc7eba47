import calls { Edit }
import test_tabs { css }
import server/scenarios { anonymous }
import ../share/answer { Answer }
import ./account
import ./account_helpers { joined }
import ./brand
import ./factories
import ./helpers { address_of, brand_with, buying, first_answer_call, id_of, saved_answer, submit }
import ./main { play }
import ./people

with scenarios

const unseen = "\u{200b}"
const refusal = "Enter a name that can be seen."

// An answer in which the name at `field` can't be seen.
fn answer_with_unseen(field: Str) -> Answer {
  var materials = buying("factory", [["east"], ["west", "south"]]).materials()
  if field == "answer.supply.buys[1].name" { materials[1].name = unseen }
  if field == "answer.supply.buys[1].sources[1].name" { materials[1].sources[1].name = unseen }
  Answer { name: if field == "answer.name" { unseen } else { "factory" }, supply: :buys(materials) }
}

test "an answer is refused if any of its names can't be seen, whoever enters it" {
  play(() => {
    (admin, factory) = (brand_with(["factory"]), joined("factory"))
    field =
      each("answer.name", "answer.supply.buys[1].name", "answer.supply.buys[1].sources[1].name")
    answer = answer_with_unseen(field)
    expect submit(factory, answer) fails e and e.message == refusal and e.field == field
    entering = first_answer_call(id_of(admin, "factory"), answer)
    expect admin.send(entering) fails e and e.message == refusal and e.field == field
    expect saved_answer(factory) is none
  })
}

test "the form says which name can't be seen" with test_tabs {
  play(() => {
    _ = brand_with(["factory"])
    tab = joined("factory").open_tab("/form")
    tab.type("Business name", unseen)
    tab.click("We're the origin")
    tab.click("Send answer")
    expect tab.texts(css(".field-error")) == [refusal] and tab.is_focused("Business name")
  })
}

test "nor can the brand, a factory or a person have a name that can't be seen" {
  play(() => {
    admin = brand_with([])
    renaming = Server.brand.rename(Edit.of(some("Heron"), some(unseen)))
    expect admin.send(renaming) fails e and e.message == refusal
    expect admin.send(Server.factories.add(unseen, address_of("ann"))) fails e
      and e.message == refusal

    // A person's name is a type that already refuses the zero-width space, but not this one.
    blank_braille: Text = "\u{2800}"
    inviting = Server.people.invite(blank_braille, "bo@example.com", :supplier)
    expect admin.send(inviting) fails e and e.message == refusal
    joining = Server.account.join(blank_braille, "cy@example.com", "a-password", none)
    expect anonymous().send(joining) fails e and e.message == refusal
  })
}
