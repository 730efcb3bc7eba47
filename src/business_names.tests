// What a merge does to the names that count towards suggestions, and to the ones that are shown.
import calls { Edit, Seen }
import random
import test_tabs { css }
import server/scenarios { TestClient, anonymous, checkpoint, kill, start }
import ../share/answer { Answer, Material, Source }
import ../share/chain { Business }
import ./account_helpers { mailed_code, signed_in }
import ./contacts
import ./duplicates
import ./factories
import ./helpers {
  brand_with, business_at, email_of, enter_answer, entering_call, origin, placing_call, whole_chain,
}
import ./main { play }
import ./page_helpers { ranked_towns }
import ./people
import ./reset
import ./separations

with scenarios

// `named` has the name and the address of each source of its one material.
fn naming_sources(name: Str, named: [(Text, Text)]) -> Answer {
  if named.is_empty() { return origin(name) }
  sources = List.filled_by(named.size, id => Source {
    id,
    name: named[id].0,
    address: email_of(named[id].1),
  })

  Answer { name, supply: :buys([Material { id: 0, name: "Cloth", sources }]) }
}

fn add_factory(admin: TestClient, name: Str, address: Str) {
  admin.send(Server.factories.add(name, email_of(address)))
}

fn answer_at(admin: TestClient, address: Str, name: Str, named: List<(Text, Text)> = []) {
  enter_answer(admin, business_at(admin, address).id, naming_sources(name, named))
}

fn merge_at(admin: TestClient, duplicate: Str, kept: Str) {
  admin.send(Server.duplicates.merge(business_at(admin, duplicate).id, business_at(admin, kept).id))
}

fn separate_at(admin: TestClient, duplicate: Str, kept: Str) {
  listed = business_at(admin, kept).duplicates.first_where(it => it.address == duplicate)
    else panic("{duplicate} isn't merged into {kept}")
  admin.send(Server.duplicates.separate(listed.id, Seen.of(listed.address)))
}

fn suggested_addresses(admin: TestClient) -> List<Text> {
  addresses = Map.of(whole_chain(admin).businesses, it => (it.id, it.address))
  admin.send(Server.duplicates.suggestions())
    .map(it => it.ids.map(id => addresses[id]).sorted().join(" / "))
    .sorted()
}

// Each of these is the only source of a factory. The first is F0's, at office@f0.example.
fn brand_with_sources(sources: List<(Text, Text)>) -> TestClient {
  admin = brand_with([])
  for i, source in sources {
    add_factory(admin, "F{i}", "office@f{i}.example")
    answer_at(admin, "office@f{i}.example", "F{i}", [source])
  }

  admin
}

// All three sources are one mill.
fn brand_with_btm() -> TestClient {
  brand_with_sources([
    ("BTM", "sales@btm.example"),
    ("BTM Exports", "export@btm.example"),
    ("Bharat Textile Mills", "bharat@gmail.com"),
  ])
}

test "a merged mill is still suggested by the name that it answered under" with test_tabs {
  play(() => {
    admin = brand_with_btm()
    answer_at(admin, "sales@btm.example", "Bharat Textile Mills")
    answer_at(admin, "export@btm.example", "BTM Exports")
    merge_at(admin, "sales@btm.example", kept: "export@btm.example")
    expect suggested_addresses(admin) == ["bharat@gmail.com / export@btm.example"]
    tab = admin.open_tab("/businesses/{business_at(admin, "export@btm.example").id}")
    expect tab.texts(css(".duplicates li > div")) == ["Bharat Textile Mills sales@btm.example"]

    merge_at(admin, "bharat@gmail.com", kept: "export@btm.example")
    tab.visit("/map")
    expect tab.texts(css("h1"))
      == ["If BTM Exports closed, every one of your 3 factories would stop."]
  })
}

test "the name that a merged agent gave the mill still counts for the mill" {
  play(() => {
    admin = brand_with_btm()
    answer_at(admin, "sales@btm.example", "BTM", [("Bharat Textile Mills", "mill@gmail.com")])
    answer_at(admin, "mill@gmail.com", "Unit 2")
    merge_at(admin, "sales@btm.example", kept: "mill@gmail.com")
    expect suggested_addresses(admin)
      == ["bharat@gmail.com / mill@gmail.com", "export@btm.example / mill@gmail.com"]
  })
}

test "two that the brand has told apart aren't suggested again when one is merged" {
  play(() => {
    admin = brand_with_btm()
    answer_at(admin, "sales@btm.example", "Bharat Textile Mills")
    answer_at(admin, "export@btm.example", "BTM Exports")
    (sales, bharat) =
      (business_at(admin, "sales@btm.example").id, business_at(admin, "bharat@gmail.com").id)
    admin.send(Server.duplicates.dismiss(min(sales, bharat), max(sales, bharat)))
    merge_at(admin, "sales@btm.example", kept: "export@btm.example")
    expect suggested_addresses(admin).is_empty()
  })
}

test "a merged factory's name still counts when its address is made the contact" {
  play(() => {
    admin = brand_with_btm()
    add_factory(admin, "Bharat Textile Mills", "sewing@gmail.com")
    merge_at(admin, "sewing@gmail.com", kept: "office@f0.example")
    seen = Seen.of(Text("office@f0.example"))
    admin.send(
      Server.contacts.change(
        business_at(admin, "office@f0.example").id,
        seen,
        email_of("sewing@gmail.com"),
      )
    )
    expect suggested_addresses(admin).has("bharat@gmail.com / sewing@gmail.com")
  })
}

test "a duplicate keeps the name that it was merged under, until it's separated" {
  play(() => {
    admin = brand_with_sources([
      ("Loom", "a@a.example"),
      ("Weaver", "b@b.example"),
      ("Loom", "c@c.example"),
    ])
    answer_at(admin, "office@f0.example", "F0", [("Kaveri", "a@a.example")])
    expect suggested_addresses(admin).is_empty()
    merge_at(admin, "a@a.example", kept: "b@b.example")
    expect suggested_addresses(admin).is_empty()

    answer_at(admin, "office@f0.example", "F0", [("Kaveri Unit 2", "a@a.example")])
    answer_at(admin, "office@f2.example", "F2", [("Kaveri", "c@c.example")])
    kept = business_at(admin, "b@b.example")
    expect kept.name == "Weaver" and kept.duplicates.map(it => it.name) == ["Kaveri"]
    expect suggested_addresses(admin) == ["b@b.example / c@c.example"]

    separate_at(admin, "a@a.example", kept: "b@b.example")
    expect business_at(admin, "a@a.example").name == "Kaveri Unit 2"
    expect suggested_addresses(admin).is_empty()
  })
}

test "merges, a separation, a dismissal, a place and an invitation outlast a restart"
    with test_tabs {
  play(() => {
    admin = brand_with_sources([
      ("Mill", "a@a.example"),
      ("Mill", "b@b.example"),
      ("Dyer", "c@c.example"),
      ("Dyer", "d@d.example"),
      ("Mill", "e@e.example"),
    ])
    for duplicate in ["b@b.example", "e@e.example"] {
      merge_at(admin, duplicate, kept: "a@a.example")
    }

    separate_at(admin, "e@e.example", kept: "a@a.example")
    (c, d) = (business_at(admin, "c@c.example").id, business_at(admin, "d@d.example").id)
    admin.send(Server.duplicates.dismiss(c, d))
    (mill, since) = (business_at(admin, "a@a.example").id, checkpoint())
    _ = admin.send(placing_call(mill, "Erode, India"))
    admin.send(Server.people.invite("mia", "mia@example.com", :manager))
    (code, before) = (mailed_code("mia", since), whole_chain(admin))

    kill()
    start([])
    expect whole_chain(admin) == before
    expect suggested_addresses(admin) == ["a@a.example / e@e.example"]
    anonymous().send(Server.reset.set_password(code, "a-password"))
    mia = signed_in("mia")
    expect ranked_towns(mia) == ["1 | Erode, India | 1 | 2 of 5 |  | F0, F1"]

    [separation] = mia.send(Server.separations.involving(mill)) else panic("e was separated")
    mia.send(Server.separations.undo(Seen.of(separation)))
    expect ranked_towns(mia) == ["1 | Erode, India | 1 | 3 of 5 |  | F0, F1, F4"]
    expect suggested_addresses(mia).is_empty()
  })
}

// ## Any run of answers and merges

// `different` has each two that the brand has told apart, by the ids that they had then.
data MergeRun { admin: TestClient, rng: random.Rng, different: List<List<Text>> = [] }

fn MergeRun.any_name(edit self) -> Text { "Mill {@rng.below(16)}" }

// Two of these share a domain.
fn MergeRun.any_address(edit self) -> Text {
  number = @rng.below(9)
  "rep{number}@mill{number % 8}.example"
}

// The id of the business that an entry now counts as, if that's in the chain.
fn kept_id(businesses: [Business], id: Str) -> Text? {
  businesses.first_where(it => it.id == id or it.duplicates.any(other => other.id == id))?.id
}

fn MergeRun.suggestions(self) -> List<List<Text>> {
  @admin.send(Server.duplicates.suggestions()).map(it => copy it.ids)
}

// Sends a call that may make two businesses one, and checks what it does to the names.
fn MergeRun.check_merge(self, call: calls.ExportCall<()>) {
  (before, suggested_before) = (whole_chain(@admin).businesses, @suggestions())
  expect @admin.post_call(call).status() is 200 | 400
  (after, suggested) = (whole_chain(@admin).businesses, @suggestions())
  for duplicate in after.flat_map(it => it.duplicates) {
    if before.first_where(it => it.id == duplicate.id) is some(was) {
      expect duplicate.name == was.name
    }
  }

  different = @different.map(ids => ids.filter_map(id => kept_id(after, id)).sorted())
  expect not different.any(pair => suggested.has(pair))
  for ids in suggested_before {
    left = Set.of(ids.filter_map(id => kept_id(after, id))).into_list().sorted()
    for i, second in left {
      for first in left[..i] {
        expect different.has([first, second])
          or suggested.any(it => it.has(first) and it.has(second))
      }
    }
  }
}

fn MergeRun.take_step(edit self) {
  (admin, businesses) = (copy @admin, whole_chain(@admin).businesses)
  (business, other) =
    (businesses[@rng.below(businesses.size)], businesses[@rng.below(businesses.size)])
  match @rng.below(14) {
    0..=4 => {
      named = List.filled_by(@rng.below(4), _ => (@any_name(), @any_address()))
      answering = entering_call(admin, business.id, naming_sources(@any_name(), named))
      expect admin.post_call(answering).status() is 200 | 400
    }
    5 => {
      adding = Server.factories.add(@any_name(), email_of(@any_address()))
      expect admin.post_call(adding).status() is 200 | 400
    }
    6 => {
      pair = copy (@suggestions().first_where(ids => ids.size == 2) else return)
      admin.send(Server.duplicates.dismiss(pair[0], pair[1]))
      @different.push(pair)
    }
    7..=8 => {
      duplicate = business.duplicates.first() else return
      separating = Server.duplicates.separate(duplicate.id, Seen.of(duplicate.address))
      expect admin.post_call(separating).status() is 200 | 400
    }
    9..=10 => {
      undoable = admin.send(Server.separations.involving(business.id))
      @check_merge(Server.separations.undo(Seen.of(undoable.first() else return)))
    }
    else => @check_merge(Server.duplicates.merge(business.id, other.id))
  }
}

test "a merge hides no suggestion, revives none, and lists a business by the name that it had" (
  seed: u32,
) {
  set_time_limit(5m)
  play(() => {
    var run = MergeRun { admin: brand_with([]), rng: random.new(seed) }
    for i in 0..3 {
      name = run.any_name()
      add_factory(run.admin, name, "office@f{i}.example")
    }

    for _ in 0..50 { run.take_step() }
  })
}
