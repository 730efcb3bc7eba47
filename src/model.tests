// Sends the server any run of changes, and compares what it does with the plain model.
import calls { Edit, Seen }
import random
import server/scenarios { Reply, TestClient, checkpoint }
import ../share/answer { Answer }
import ../share/chain { Business, Chain }
import ../share/place { typed_place, TypedPlace }
import ../share/place_rankings
import ../share/rankings
import ../share/rankings { Ranked }
import ../share/whereabouts
import ./account_helpers { joined }
import ./contacts
import ./duplicates
import ./factories
import ./forms
import ./helpers {
  address_of, answering_call, brand_with, buying, change_contact, entering_call, letters_to, origin,
  whole_chain,
}
import ./holds
import ./main { play }
import ./placing
import ./plain_model { Materials, Model, ModelAnswer, Outcome, Spot }
import ./separations

with scenarios

// With so few addresses, the steps often meet at one.
table Address {
  b0
  b1
  b2
  b3
  b4
  b5
  b6
  b7
  b8
}

// The brand picks from what its screens show, so this counts round the chain or its duplicates.
type Pick = Int where 0 <= it <= 8

type Alternatives = List<Address> where 1 <= it.size <= 3
type Needs = List<Alternatives> where it.size <= 2

type Step =
  | answer_own_form(Address, Needs)
  | answer_on_behalf(Pick, Needs)
  | send_held(Pick)
  | set_place(Pick, Spot)
  | merge(Pick, Pick)
  | separate(Pick)
  | undo_separation(Pick)
  | change_contact(Pick, Address)
  | add_factory(Address)
  | remove_factory(Pick)

type Steps = List<Step> where it.size <= 40

// The server's clients, the model, and the chain as the server last sent it. `rng` picks the places
// in each answer.
data Trial {
  admin: TestClient,
  contacts: List<TestClient>,
  model: Model,
  chain: Chain,
  rng: random.Rng,
}

fn short(address: Str) -> Text { address.cut('@').0 }

fn materials_of(needs: Needs) -> Materials {
  needs.map(sources => Set.of(sources.map(it => Text(it.name))).into_list())
}

// Half are blank, or else customers would seldom decide a place.
fn Trial.any_spot(edit self) -> Spot { Spot.all.get(@rng.below(14)) else :blank }

fn Trial.with_places(edit self, needs: Needs, author: Str) -> ModelAnswer {
  materials = materials_of(needs)
  said = materials.map(sources => sources.map(_ => @any_spot()))
  ModelAnswer { materials, author, own: @any_spot(), said }
}

fn answer_of(given: ModelAnswer) -> Answer {
  if given.materials.is_empty() { return origin("A business", at: given.own.label) }
  materials = List.filled_by(given.materials.size, row => {
    List.filled_by(
      given.said[row].size,
      i => Text("{given.materials[row][i]} in {given.said[row][i].label}"),
    )
  })

  buying("A business", materials, at: given.own.label)
}

// A 500 would mean that only one of the State's rules had stopped the change.
fn outcome_of(reply: Reply) -> Outcome {
  if reply.status() == 200 { return :accepted }
  expect reply.status() is 400 | 403
  if reply.contains("supply loop") or reply.contains("its own source") {
    :makes_loop
  } else {
    :refused
  }
}

fn Trial.picked(self, pick: Pick) -> Business? {
  if @chain.businesses.is_empty() { none } else { @chain.businesses[pick % @chain.businesses.size] }
}

// Returns the server's reply and the model's outcome, or none if there's nothing to pick.
fn Trial.take_step(edit self, step: Step) -> (Reply, Outcome)? {
  match step {
    :answer_own_form(address, needs) => {
      given = @with_places(needs, author: address.name)
      contact = @contacts[Int(address)]
      reply = contact.post_call(answering_call(contact, answer_of(given)))
      (reply, @model.answer(address.name, given))
    }
    :answer_on_behalf(pick, needs) => {
      (business, given) = (try @picked(pick), @with_places(needs, author: "Admin"))
      reply = @admin.post_call(entering_call(@admin, business.id, answer_of(given)))
      (reply, @model.answer(short(business.address), given))
    }
    :send_held(pick) => {
      business = try @picked(pick)
      reply = @admin.post_call(Server.holds.send([business.id]))
      (reply, @model.send_held(short(business.address)))
    }
    :set_place(pick, spot) => {
      business = try @picked(pick)
      typed = Edit.of(business.set_place?.typed() else TypedPlace {}, typed_place(spot.label))
      reply = @admin.post_call(Server.placing.set(business.id, typed))
      (reply, @model.set_place(short(business.address), spot))
    }
    :merge(first, second) => {
      (duplicate, kept) = (try @picked(first), try @picked(second))
      reply = @admin.post_call(Server.duplicates.merge(duplicate.id, kept.id))
      (reply, @model.merge(short(duplicate.address), short(kept.address)))
    }
    :separate(pick) => {
      shown = @chain.businesses.flat_map(it => it.duplicates)
      duplicate = try shown.get(pick % max(1, shown.size))
      reply = @admin.post_call(Server.duplicates.separate(duplicate.id, Seen.of(duplicate.address)))
      (reply, @model.separate(short(duplicate.address)))
    }
    :undo_separation(pick) => {
      business = try @picked(pick)
      shown = @admin.send(Server.separations.involving(business.id))
      pairs = shown.map(it => (short(it.separated.address), short(it.other.address)))
      expect pairs.sorted() == @model.undoable_at(short(business.address))
      at = pick % max(1, shown.size)
      reply = @admin.post_call(Server.separations.undo(Seen.of(try shown.get(at))))
      (reply, @model.undo_separation(pairs[at].0, pairs[at].1))
    }
    :change_contact(pick, address) => {
      business = try @picked(pick)
      seen = Seen.of(business.address)
      reply = @admin.post_call(Server.contacts.change(business.id, seen, address_of(address.name)))
      contact = short(business.address)
      expect reply.contains("Undo") == @model.would_undoing_help(contact, address.name)
      if not reply.contains("Undo") {
        expect reply.contains("merge") == @model.would_merging_help(contact, address.name)
      }

      (reply, @model.change_contact(contact, address.name))
    }
    :add_factory(address) => {
      reply = @admin.post_call(Server.factories.add("Factory", address_of(address.name)))
      (reply, @model.add_factory(address.name))
    }
    :remove_factory(pick) => {
      business = try @picked(pick)
      reply = @admin.post_call(Server.factories.remove(business.id))
      (reply, @model.remove_factory(short(business.address)))
    }
  }
}

fn Trial.address_at(self, position: Int) -> Text { short(@chain.businesses[position].address) }

fn Trial.check_chain(self) {
  expect @chain.tiers() == @chain.businesses.map(it => @model.tier_of(short(it.address)))
  expect @chain.businesses.map(it => short(it.address)).sorted() == @model.chain()
  for business in @chain.businesses {
    address = short(business.address)
    expect business.is_factory == @model.is_factory(address)
    expect (business.delivery is :held) == @model.held.has(address)
    expect @model.names_for(address).has(business.name)
    expect business.duplicates.map(it => short(it.address)).sorted()
      == @model.duplicates_of(address)
    expect business.answered_by == (@model.answers.get(address)?.author else "")
    expect business.materials.map(material => material.sources.map(it => @address_at(it.position)))
      == @model.sources_of(address)
  }
}

// Each business in a ranking, with the factories that it's ranked by.
fn Trial.rows_of(self, ranking: [Ranked]) -> List<(Text, List<Text>)> {
  ranking
    .map(row => (@address_at(row.position), row.factories.map(it => @address_at(it)).sorted()))
    .sorted()
}

fn Trial.other_factories(self, business: Str, among: [Text]) -> List<Text> {
  among.filter(it => it != business and @model.is_factory(it)).sorted()
}

fn Trial.check_rankings(self) {
  expect @rows_of(rankings.risks(@chain))
    == @model.chain()
      .map(it => (copy it, @other_factories(it, @model.stopped_by([it]))))
      .filter(row => not row.1.is_empty())
  expect @rows_of(rankings.unanswered(@chain))
    == @model.chain()
      .filter(it => not @model.answers.has(it))
      .map(it => (copy it, @other_factories(it, @model.downstream_of(it))))
}

fn Trial.addresses_at(self, positions: [Int]) -> List<Text> {
  positions.map(it => @address_at(it)).sorted()
}

fn Trial.check_places(self) {
  businesses = @model.chain()
  places = Map.of(businesses, it => (copy it, @model.place_of(it)))
  for position, place in whereabouts.places(@chain) {
    expect places[@address_at(position)]
      == (Text(place?.country.name else ""), place?.town_key else "")
  }

  expect @rows_of(place_rankings.unplaced(@chain))
    == businesses
      .filter(it => places[it].1 == "")
      .map(it => (copy it, @other_factories(it, @model.downstream_of(it))))

  losses = place_rankings.losses(@chain, whereabouts.areas(@chain))
  in_use = places.values().filter(it => it.0 != "").flat_map(it => [copy it, (copy it.0, Text(""))])
  expect losses.map(it => (Text(it.area.place.country.name), it.area.place.town_key)).sorted()
    == Set.of(in_use).into_list().sorted()
  for loss in losses {
    (country, town) = (loss.area.place.country.name, loss.area.place.town_key)
    members =
      businesses.filter(it => places[it].0 == country and (town == "" or places[it].1 == town))
    stopped = @model.stopped_by(members)
      .filter(it => @model.is_factory(it) and not members.has(it))
      .sorted()
    expect @addresses_at(loss.area.members) == members
    expect @addresses_at(loss.closed) == members.filter(it => @model.is_factory(it))
    expect @addresses_at(loss.stopped) == stopped
    expect @addresses_at(loss.only_together)
      == stopped.filter(factory => not members.any(it => @model.stopped_by([it]).has(factory)))
  }
}

fn Trial.check_forms(self) {
  for address in Address.all {
    match @contacts[Int(address)].send(Server.forms.mine()) {
      :not_asked => expect not @model.letters.has(address.name)
      :handed_over =>
        expect @model.letters.has(address.name) and @model.merged_into.has(address.name)
      :open(form) => {
        answer = @model.answers.get(address.name)
        expect @model.has_form(address.name) and form.is_factory == @model.is_factory(address.name)
        expect form.answer == answer.map(it => answer_of(it))
        expect form.is_saved_by_contact == (answer?.author == address.name)
      }
    }
  }
}

fn compare_with_model(steps: [Step]) {
  play(() => {
    var trial = Trial {
      admin: brand_with([]),
      contacts: Address.all.map(it => joined(it.name)),
      model: Model {},
      chain: Chain { businesses: [] },
      rng: random.new(u32(steps.size)),
    }

    since = checkpoint()
    for step in opening + steps {
      (reply, expected) = trial.take_step(step) else continue
      expect outcome_of(reply) == expected
      trial.chain = whole_chain(trial.admin)
      trial.check_chain()
      trial.check_rankings()
      trial.check_places()
    }

    trial.check_forms()
    for address in Address.all {
      expect letters_to(address.name, since).size
        == trial.model.letters.count(it => it == address.name)
    }
  })
}

// This gives the first steps something to work on.
const opening: List<Step> = [:add_factory(:b0), :add_factory(:b1), :add_factory(:b2)]

test "after any changes, the chain, the rankings, the forms and the mail are the model's" (
  steps: Steps,
) {
  set_time_limit(5m)
  compare_with_model(steps)
}

// ## Longer runs
// A generated list seldom has many steps of a few kinds, such as merging what's already merged and
// then undoing those in another order. So each test here draws a long run from just those kinds.

// A Step that has yet to be given its picks and addresses.
type Kind =
  | answer_own_form
  | answer_on_behalf
  | send_held
  | set_place
  | merge
  | separate
  | undo_separation
  | change_contact
  | add_factory
  | remove_factory

// Draws `count` steps, with each kind as likely as its weight, and naming only `addresses`.
fn drawn_steps(
  seed: u32,
  count: Int,
  weights: List<(Kind, Int)>,
  addresses: List<Address> = Address.all,
) -> List<Step> {
  var rng = random.new(seed)
  kinds = weights.flat_map(((kind, weight)) => List.filled(weight, kind))
  List.filled_by(count, _ => {
    (pick, other) = (Pick.of(rng.below(9)) else never, Pick.of(rng.below(9)) else never)
    address = addresses[rng.below(addresses.size)]
    match kinds[rng.below(kinds.size)] {
      // The first five are the likeliest to have a form.
      :answer_own_form => :answer_own_form(Address.all[rng.below(5)], [[address]])
      :answer_on_behalf => :answer_on_behalf(pick, [[address]])
      :send_held => :send_held(pick)
      :set_place => :set_place(pick, Spot.all[rng.below(Spot.all.size)])
      :merge => :merge(pick, other)
      :separate => :separate(pick)
      :undo_separation => :undo_separation(pick)
      :change_contact => :change_contact(pick, address)
      :add_factory => :add_factory(address)
      :remove_factory => :remove_factory(pick)
    }
  })
}

test "the server matches the model through merges, separations and undos" (seed: u32) {
  set_time_limit(5m)
  start: List<Step> = [:add_factory(:b3), :add_factory(:b4)]
  run = drawn_steps(seed, count: 60, weights: [(:merge, 3), (:separate, 3), (:undo_separation, 1)])
  compare_with_model(start + run)
}

test "the server matches the model as factories come and go among merges" (seed: u32) {
  set_time_limit(5m)
  start: List<Step> = [:answer_own_form(:b0, [[:b3, :b4, :b5], [:b6, :b7, :b8]])]
  run = drawn_steps(seed, count: 40, weights: [
    (:merge, 3),
    (:separate, 2),
    (:add_factory, 2),
    (:remove_factory, 1),
  ])

  compare_with_model(start + run)
}

test "the server matches the model as suppliers that have left the chain go on answering" (
  seed: u32,
) {
  set_time_limit(5m)
  start: List<Step> = [
    :answer_own_form(:b0, [[:b3]]),
    :answer_own_form(:b0, []),
    :answer_own_form(:b3, [[:b4, :b5]]),
  ]
  run = drawn_steps(seed, count: 30, weights: [
    (:answer_own_form, 5),
    (:answer_on_behalf, 1),
    (:add_factory, 1),
    (:change_contact, 1),
    (:merge, 1),
    (:send_held, 1),
    (:remove_factory, 1),
  ])

  compare_with_model(start + run)
}

test "the server matches the model as contacts change among merges" (seed: u32) {
  set_time_limit(5m)
  start: List<Step> = [:answer_own_form(:b0, [[:b3, :b4], [:b5]])]
  run = drawn_steps(seed, count: 60, weights: [
    (:merge, 3),
    (:separate, 3),
    (:undo_separation, 2),
    (:answer_on_behalf, 1),
    (:change_contact, 6),
  ])

  compare_with_model(start + run)
}

test "the server matches the model as places are set among merges and changes of contact" (
  seed: u32,
) {
  set_time_limit(5m)
  start: List<Step> = [
    :answer_own_form(:b0, [[:b3, :b4], [:b5]]),
    :answer_own_form(:b1, [[:b3, :b5]]),
  ]
  run = drawn_steps(
    seed,
    count: 60,
    weights: [
      (:set_place, 3),
      (:merge, 2),
      (:separate, 2),
      (:undo_separation, 1),
      (:change_contact, 4),
    ],
    addresses: Address.all[..7],
  )

  compare_with_model(start + run)
}
