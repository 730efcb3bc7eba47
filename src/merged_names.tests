// What a merge does to the names that count towards suggestions, and to the ones that are shown.
import calls { Edit }
import email { Email }
import test_tabs { css }
import server/scenarios { TestClient }
import ../share/answer { Answer, Material, Source }
import ../share/chain { Business }
import ./duplicates
import ./factories
import ./helpers { brand_with, origin }
import ./main { play }
import ./mapping
import ./on_behalf

with scenarios

// The brand's admin, who here knows each business by its address.
data Office { admin: TestClient }

fn address_of(text: Str) -> Email { Email.read(text) else panic("that's an address") }

fn Office.businesses(self) -> List<Business> {
  @admin.send(Server.mapping.whole_chain()).businesses
}

fn Office.at(self, address: Str) -> Business {
  @businesses().first_where(it => it.address == address) else panic("{address} isn't in the chain")
}

fn Office.add_factory(self, name: Str, address: Str) {
  @admin.send(Server.factories.add(name, address_of(address)))
}

// `named` has the name and the address of each source of its one material.
fn answer_of(name: Str, named: [(Text, Text)]) -> Answer {
  if named.is_empty() { return origin(name) }
  sources = List.filled_by(named.size, id => Source {
    id,
    name: named[id].0,
    address: address_of(named[id].1),
  })

  Answer { name, supply: :buys([Material { id: 0, name: "Cloth", sources }]) }
}

fn Office.answering(self, id: Str, answer: Answer) -> calls.ExportCall<Answer?> {
  Server.on_behalf.answer(id, Edit.of(@admin.send(Server.on_behalf.form(id)).answer, some(answer)))
}

fn Office.answer(self, address: Str, name: Str, named: List<(Text, Text)> = []) {
  _ = @admin.send(@answering(@at(address).id, answer_of(name, named)))
}

fn Office.merge(self, duplicate: Str, kept: Str) {
  @admin.send(Server.duplicates.merge(@at(duplicate).id, @at(kept).id))
}

fn Office.suggested(self) -> List<Text> {
  addresses = Map.of(@businesses(), it => (it.id, it.address))
  @admin.send(Server.duplicates.suggestions())
    .map(it => it.ids.map(id => addresses[id]).sorted().join(" / "))
    .sorted()
}

// Three factories have one source each, and all three sources are one mill.
fn brand_with_btm() -> Office {
  office = Office { admin: brand_with([]) }
  sources: List<(Text, Text)> = [
    ("BTM", "sales@btm.example"),
    ("BTM Exports", "export@btm.example"),
    ("Bharat Textile Mills", "bharat@gmail.com"),
  ]
  for i, source in sources {
    office.add_factory("F{i}", "office@f{i}.example")
    office.answer("office@f{i}.example", "F{i}", [source])
  }

  office
}

test "a merged mill is still suggested by the name that it answered under" with test_tabs {
  play(() => {
    office = brand_with_btm()
    office.answer("sales@btm.example", "Bharat Textile Mills")
    office.answer("export@btm.example", "BTM Exports")
    office.merge("sales@btm.example", kept: "export@btm.example")
    expect office.suggested() == ["bharat@gmail.com / export@btm.example"]
    tab = office.admin.open_tab("/businesses/{office.at("export@btm.example").id}")
    expect tab.texts(css(".duplicates li > div")) == ["Bharat Textile Mills sales@btm.example"]

    office.merge("bharat@gmail.com", kept: "export@btm.example")
    tab.visit("/map")
    expect tab.texts(css("h1"))
      == ["If BTM Exports closed, every one of your 3 factories would stop."]
  })
}
