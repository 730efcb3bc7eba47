// I, İ, ı and i are one letter, wherever names are compared.
import test_tabs { css }
import server/scenarios { TestClient }
import ../share/answer { Answer, Material }
import ./account_helpers { joined }
import ./helpers { answered, brand_with, buying, id_of, saved_answer, submit }
import ./main { play }
import ./page_helpers { boxes, headline, ranked_places, where_is }

with scenarios, test_tabs

// Returns the brand, and the contact at its factory, whose only material comes from A or B.
fn with_sources_in(first: Str, second: Str) -> (TestClient, TestClient) {
  admin = brand_with(["F1"])
  (admin, answered("F1", [["A in {first}, Türkiye", "B in {second}, Türkiye"]]))
}

test "a Turkish town is one town in capitals too, and is offered once" {
  play(() => {
    (first, second, shown) = each(
      ("Denizli", "DENİZLİ", "Denizli"),
      ("AYDIN", "Aydın", "Aydın"),
      ("İzmir", "Izmir", "Izmir"),
    )
    (admin, _) = with_sources_in(first, second)
    expect ranked_places(admin.open_tab("/places"), "towns")
      == ["1 | {shown}, Türkiye | 2 | 1 of 1 |  | F1 Only together"]

    tab = admin.open_tab("/businesses/{id_of(admin, "F1")}")
    tab.click("Set its place…")
    tab.type("Town (optional)", shown[..3].lower_ascii())
    expect tab.texts(css("[role=option]")) == ["{shown}, Türkiye"]
  })
}

test "any other accent still makes two towns" {
  play(() => {
    (admin, _) = with_sources_in("Uşak", "Usak")
    expect ranked_places(admin.open_tab("/places"), "towns").size == 2
  })
}

test "a mill that one customer puts in Denizli, and another in DENİZLİ, is in Denizli" {
  play(() => {
    (admin, (first, second)) = (brand_with(["F1", "F2"]), each(("F1", "F2"), ("F2", "F1")))
    answered(first, [["M in Denizli, Türkiye"]])
    answered(second, [["M in DENİZLİ, Türkiye"]])
    expect where_is(admin, "M")[0] == "In Denizli, Türkiye, as its customers say."
    expect ranked_places(admin.open_tab("/places"), "towns")
      == ["1 | Denizli, Türkiye | 1 | 2 of 2 |  | F1, F2"]
  })
}

test "an answer that lists İplik and İPLİK lists a material twice" {
  play(() => {
    (_, factory) = (brand_with(["F1"]), joined("F1"))
    [first, second] = buying("F1", [["A"], ["B"]]).materials() else never
    supply = answer.Supply.buys([
      Material { ..first, name: "İplik" },
      Material { ..second, name: "İPLİK" },
    ])
    expect submit(factory, Answer { name: "F1", supply }) fails e
      and e.message.contains("listed this material already")
    expect saved_answer(factory) is none
  })
}

test "a link to either of two towns that are now one closes it, and the form is as it was typed" {
  play(() => {
    (admin, factory) = with_sources_in("İzmir", "Izmir")

    // An earlier release's links have İ as an i and a dot, and keep an ı.
    tab = admin.open_tab(
      each(
        "/map?closed=turkiye:izmir",
        "/map?closed=turkiye:i%CC%87zmir",
        "/map?closed=turkiye:%C4%B1zm%C4%B1r",
        "/map?closed=turkiye:i%CC%87zmir&closed=turkiye:izmir",
      )
    )
    expect headline(tab) == "If Izmir closed, your factory would stop."
    expect boxes(tab, "closed") == ["A", "B"] and tab.count(css(".ignored")) == 0

    form = factory.open_tab("/")
    expect [1, 2].map(n => form.value("Town of source {n} for material 1")) == ["İzmir", "Izmir"]
  })
}
