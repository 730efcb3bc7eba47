// What a merge does to the names that count towards suggestions, and to the ones that are shown.
import calls { Edit, Seen }
import email { Email }
import random
import test_tabs { css }
import server/scenarios { TestClient }
import ../share/answer { Answer, Material, Source }
import ../share/chain { Business }
import ./contacts
import ./duplicates
import ./factories
import ./helpers { brand_with, origin }
import ./main { play }
import ./mapping
import ./on_behalf
import ./separations

with scenarios

// The brand's admin, who here knows each business by its address.
data Office { admin: TestClient }

fn address_of(text: Str) -> Email { Email.read(text) else panic("that's an address") }

fn Office.businesses(self) -> List<Business> {
  @admin.send(Server.mapping.whole_chain()).businesses
}

fn Office.at(self, address: Str) -> Business {
  @businesses().first_where(it => it.address == address) else panic("{address} isn't in the chain")
}

fn Office.add_factory(self, name: Str, address: Str) {
  @admin.send(Server.factories.add(name, address_of(address)))
}

// `named` has the name and the address of each source of its one material.
fn answer_of(name: Str, named: [(Text, Text)]) -> Answer {
  if named.is_empty() { return origin(name) }
  sources = List.filled_by(named.size, id => Source {
    id,
    name: named[id].0,
    address: address_of(named[id].1),
  })

  Answer { name, supply: :buys([Material { id: 0, name: "Cloth", sources }]) }
}

fn Office.answering(self, id: Str, answer: Answer) -> calls.ExportCall<Answer?> {
  Server.on_behalf.answer(id, Edit.of(@admin.send(Server.on_behalf.form(id)).answer, some(answer)))
}

fn Office.answer(self, address: Str, name: Str, named: List<(Text, Text)> = []) {
  _ = @admin.send(@answering(@at(address).id, answer_of(name, named)))
}

fn Office.merge(self, duplicate: Str, kept: Str) {
  @admin.send(Server.duplicates.merge(@at(duplicate).id, @at(kept).id))
}

fn Office.suggested(self) -> List<Text> {
  addresses = Map.of(@businesses(), it => (it.id, it.address))
  @admin.send(Server.duplicates.suggestions())
    .map(it => it.ids.map(id => addresses[id]).sorted().join(" / "))
    .sorted()
}

// Three factories have one source each, and all three sources are one mill.
fn brand_with_btm() -> Office {
  office = Office { admin: brand_with([]) }
  sources: List<(Text, Text)> = [
    ("BTM", "sales@btm.example"),
    ("BTM Exports", "export@btm.example"),
    ("Bharat Textile Mills", "bharat@gmail.com"),
  ]
  for i, source in sources {
    office.add_factory("F{i}", "office@f{i}.example")
    office.answer("office@f{i}.example", "F{i}", [source])
  }

  office
}

test "a merged mill is still suggested by the name that it answered under" with test_tabs {
  play(() => {
    office = brand_with_btm()
    office.answer("sales@btm.example", "Bharat Textile Mills")
    office.answer("export@btm.example", "BTM Exports")
    office.merge("sales@btm.example", kept: "export@btm.example")
    expect office.suggested() == ["bharat@gmail.com / export@btm.example"]
    tab = office.admin.open_tab("/businesses/{office.at("export@btm.example").id}")
    expect tab.texts(css(".duplicates li > div")) == ["Bharat Textile Mills sales@btm.example"]

    office.merge("bharat@gmail.com", kept: "export@btm.example")
    tab.visit("/map")
    expect tab.texts(css("h1"))
      == ["If BTM Exports closed, every one of your 3 factories would stop."]
  })
}

test "the name that a merged agent gave the mill still counts for the mill" {
  play(() => {
    office = brand_with_btm()
    office.answer("sales@btm.example", "BTM", [("Bharat Textile Mills", "mill@gmail.com")])
    office.answer("mill@gmail.com", "Unit 2")
    office.merge("sales@btm.example", kept: "mill@gmail.com")
    expect office.suggested()
      == ["bharat@gmail.com / mill@gmail.com", "export@btm.example / mill@gmail.com"]
  })
}

test "two that the brand has told apart aren't suggested again when one is merged" {
  play(() => {
    office = brand_with_btm()
    office.answer("sales@btm.example", "Bharat Textile Mills")
    office.answer("export@btm.example", "BTM Exports")
    (sales, bharat) = (office.at("sales@btm.example").id, office.at("bharat@gmail.com").id)
    office.admin.send(Server.duplicates.dismiss(min(sales, bharat), max(sales, bharat)))
    office.merge("sales@btm.example", kept: "export@btm.example")
    expect office.suggested().is_empty()
  })
}

test "a merged factory's name still counts when its address is made the contact" {
  play(() => {
    office = brand_with_btm()
    office.add_factory("Bharat Textile Mills", "sewing@gmail.com")
    office.merge("sewing@gmail.com", kept: "office@f0.example")
    seen = Seen.of(Text("office@f0.example"))
    office.admin.send(
      Server.contacts.change(
        office.at("office@f0.example").id,
        seen,
        address_of("sewing@gmail.com"),
      )
    )
    expect office.suggested().has("bharat@gmail.com / sewing@gmail.com")
  })
}

// ## Any run of answers and merges

// `different` has each two that the brand has told apart, by the ids that they had then.
data Trial { office: Office, rng: random.Rng, different: List<List<Text>> = [] }

fn Trial.any_name(edit self) -> Text { "Mill {@rng.below(16)}" }

// Two of these share a domain.
fn Trial.any_address(edit self) -> Text {
  number = @rng.below(9)
  "rep{number}@mill{number % 8}.example"
}

// The id of the business that an entry now counts as, if that's in the chain.
fn kept_id(businesses: [Business], id: Str) -> Text? {
  businesses.first_where(it => it.id == id or it.duplicates.any(other => other.id == id))?.id
}

fn Trial.suggestions(self) -> List<List<Text>> {
  @office.admin.send(Server.duplicates.suggestions()).map(it => copy it.ids)
}

// Sends a call that may make two businesses one, and checks what it does to the names.
fn Trial.check_merge(self, call: calls.ExportCall<()>) {
  (before, suggested_before) = (@office.businesses(), @suggestions())
  expect @office.admin.post_call(call).status() is 200 | 400
  (after, suggested) = (@office.businesses(), @suggestions())
  for duplicate in after.flat_map(it => it.duplicates) {
    if before.first_where(it => it.id == duplicate.id) is some(was) {
      expect duplicate.name == was.name
    }
  }

  different = @different.map(ids => ids.filter_map(id => kept_id(after, id)).sorted())
  expect not different.any(pair => suggested.has(pair))
  for ids in suggested_before {
    left = Set.of(ids.filter_map(id => kept_id(after, id))).into_list().sorted()
    for i, second in left {
      for first in left[..i] {
        expect different.has([first, second])
          or suggested.any(it => it.has(first) and it.has(second))
      }
    }
  }
}

fn Trial.take_step(edit self) {
  (admin, businesses) = (copy @office.admin, @office.businesses())
  (business, other) =
    (businesses[@rng.below(businesses.size)], businesses[@rng.below(businesses.size)])
  match @rng.below(14) {
    0..=4 => {
      named = List.filled_by(@rng.below(4), _ => (@any_name(), @any_address()))
      answering = @office.answering(business.id, answer_of(@any_name(), named))
      expect admin.post_call(answering).status() is 200 | 400
    }
    5 => {
      adding = Server.factories.add(@any_name(), address_of(@any_address()))
      expect admin.post_call(adding).status() is 200 | 400
    }
    6 => {
      pair = copy (@suggestions().first_where(ids => ids.size == 2) else return)
      admin.send(Server.duplicates.dismiss(pair[0], pair[1]))
      @different.push(pair)
    }
    7..=8 => {
      duplicate = business.duplicates.first() else return
      separating = Server.duplicates.separate(duplicate.id, Seen.of(duplicate.address))
      expect admin.post_call(separating).status() is 200 | 400
    }
    9..=10 => {
      undoable = admin.send(Server.separations.involving(business.id))
      @check_merge(Server.separations.undo(Seen.of(undoable.first() else return)))
    }
    else => @check_merge(Server.duplicates.merge(business.id, other.id))
  }
}

test "a merge hides no suggestion, revives none, and lists a business by the name that it had" (
  seed: u32,
) {
  set_time_limit(5m)
  play(() => {
    var trial = Trial { office: Office { admin: brand_with([]) }, rng: random.new(seed) }
    for i in 0..3 {
      trial.office.add_factory(trial.any_name(), "office@f{i}.example")
    }

    for _ in 0..50 { trial.take_step() }
  })
}
