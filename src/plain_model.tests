// A slow, plain model of the rules in SPEC.md and NOTES.md, which shares no code with the server.
// An address is a short name such as "b3", and a business goes by its contact's address.

// The addresses of each material's sources. An origin has no materials.
pub type Materials = List<List<Text>>

// A place, by its label and by what it counts as. A blank has no country.
pub table Spot       | label: Str       | country: Str | town: Str {
  blank              | ""               | ""           | ""
  india              | "India"          | "india"      | ""
  erode              | "Erode, India"   | "india"      | "erode"
  erode_in_capitals  | "ERODE, India"   | "india"      | "erode"
  surat              | "Surat, India"   | "india"      | "surat"
  other_erode        | "Erode, Peru"    | "peru"       | "erode"
  izmir              | "İzmir, Türkiye" | "turkiye"    | "izmir"
  izmir_without_dots | "IZMIR, Türkiye" | "turkiye"    | "izmir"
}

// `said` has a place for each source in `materials`.
pub data ModelAnswer { materials: Materials, author: Text, own: Spot, said: List<List<Spot>> }

pub type Outcome = accepted | makes_loop | refused

pub data Model {
  known: Set<Text> = Set(),
  held: Set<Text> = Set(),
  letters: List<Text> = [],      // the address that each form was mailed to
  factories: Set<Text> = Set(),  // the addresses that the brand gave, whatever is merged
  answers: Map<Text, ModelAnswer> = Map(),
  merged_into: Map<Text, Text> = Map(),  // which may itself have been merged since
  separations: List<(Text, Text)> = [],  // each address, and the one that it had been merged into
  settings: Map<Text, Spot> = Map(),
  set_aside: Map<Text, Spot> = Map(),  // what was set for a duplicate that's now a contact
}

// ## What follows from it

pub fn Model.business_at(self, address: Str) -> Text {
  @business_at(@merged_into.get(address) else return address)
}

pub fn Model.has_form(self, address: Str) -> Bool {
  @letters.has(address) and not @merged_into.has(address)
}

fn Model.businesses(self) -> List<Text> {
  @known.keys().filter(it => not @merged_into.has(it)).sorted()
}

pub fn Model.duplicates_of(self, business: Str) -> List<Text> {
  @merged_into.keys().filter(it => @business_at(it) == business).sorted()
}

pub fn Model.is_factory(self, business: Str) -> Bool {
  @factories.keys().any(it => @business_at(it) == business)
}

// The names that it may go by. Every answer is from "A business", the brand calls each factory
// "Factory", and a customer calls a source by its address.
pub fn Model.names_for(self, business: Str) -> List<Text> {
  if @answers.has(business) { return ["A business"] }
  if @is_factory(business) { return ["Factory"] }
  @chain()
    .flat_map(customer => (@answers.get(customer)?.materials else []).flat_map(it => copy it))
    .filter(address => @business_at(address) == business)
}

// The businesses that can supply each of its materials.
pub fn Model.sources_of(self, business: Str) -> Materials {
  (@answers.get(business)?.materials else []).map(sources => sources.map(it => @business_at(it)))
}

// Spreads from `start` until nothing changes, to each business for which `follows` says so.
fn Model.spread(self, start: [Text], follows: fn([Text], [Text]) -> Bool) -> List<Text> {
  var reached: List<Text> = start
  for _ in 0..@answers.size {
    for business in @businesses() {
      if not reached.has(business)
          and @sources_of(business).any(sources => follows(sources, reached)) {
        reached.push(business)
      }
    }
  }

  reached
}

pub fn Model.downstream_of(self, business: Str) -> List<Text> {
  @spread([business], (sources, reached) => sources.any(it => reached.has(it)))
}

pub fn Model.stopped_by(self, closed: [Text]) -> List<Text> {
  @spread(closed, (sources, reached) => sources.all(it => reached.has(it)))
}

pub fn Model.chain(self) -> List<Text> {
  @businesses().filter(business => @downstream_of(business).any(it => @is_factory(it)))
}

pub fn Model.tier_of(self, business: Str) -> Int {
  customers = @chain().filter(it => @sources_of(it).any(sources => sources.has(business)))
  1 + (customers.map(it => @tier_of(it)).max() else 0)
}

// Its country and its town, either of which may be "".
pub fn Model.place_of(self, business: Str) -> (Text, Text) {
  for spot in [@settings.get(business) else :blank, @answers.get(business)?.own else :blank] {
    if spot is not :blank { return (spot.country, spot.town) }
  }

  var countries = Set<Text>(), towns = Set<Text>()
  for customer in @chain() {
    answer = @answers.get(customer) else continue
    for row, sources in answer.materials {
      for column, address in sources {
        spot = answer.said[row][column]
        if @business_at(address) != business { continue }
        if spot.country != "" { _ = countries.add(spot.country) }
        if spot.town != "" { _ = towns.add(spot.town) }
      }
    }
  }

  [country] = countries.keys() else return ("", "")
  [town] = towns.keys() else return (country, "")
  (country, town)
}

fn Model.has_loop(self) -> Bool {
  @businesses().any(business => {
    customers = @downstream_of(business)
    @sources_of(business).any(sources => sources.any(it => customers.has(it)))
  })
}

// ## Changes

fn Model.unless_it_loops(edit self, change: fn(edit Model)) -> Outcome {
  var changed = copy self
  change(edit changed)
  if changed.has_loop() { return :makes_loop }
  self = changed
  :accepted
}

fn Model.mail(edit self, address: Str) {
  _ = @held.swap_remove(address)
  @letters.push(address)
}

// A run has too few addresses to reach the day's limit, which holds.tests has a model of.
pub fn Model.answer(edit self, business: Str, answer: ModelAnswer) -> Outcome {
  is_brand = answer.author == "Admin"
  if not is_brand and not @has_form(business) { return :refused }
  is_held = not is_brand and not @chain().has(business)
  @unless_it_loops(model => {
    model.answers[business] = answer
    for sources in answer.materials {
      for address in sources {
        if not model.known.add(address) { continue }
        if is_held { _ = model.held.add(address) } else { model.mail(address) }
      }
    }
  })
}

pub fn Model.send_held(edit self, business: Str) -> Outcome {
  if @held.has(business) { @mail(business) }
  :accepted
}

pub fn Model.set_place(edit self, business: Str, spot: Spot) -> Outcome {
  @settings[business] = spot
  :accepted
}

pub fn Model.merge(edit self, duplicate: Str, kept: Str) -> Outcome {
  if duplicate == kept or (@answers.has(duplicate) and not @answers.has(kept)) { return :refused }
  @join(duplicate, kept)
}

fn Model.join(edit self, duplicate: Str, into: Str) -> Outcome {
  @unless_it_loops(model => {
    model.merged_into[duplicate] = into
    model.separations =
      model.separations.filter(it => model.business_at(it.0) != model.business_at(it.1))
  })
}

pub fn Model.separate(edit self, duplicate: Str) -> Outcome {
  if not @merged_into.has(duplicate) { return :refused }
  @unless_it_loops(model => {
    model.separations.push((duplicate, model.merged_into.swap_remove(duplicate) else never))
  })
}

// Each separated business with the other, if either is this one.
pub fn Model.undoable_at(self, business: Str) -> List<(Text, Text)> {
  pairs =
    @separations.filter(it => not @merged_into.has(it.0)).map(it => (copy it.0, @business_at(it.1)))
  Set.of(pairs.filter(it => it.0 == business or it.1 == business)).into_list().sorted()
}

pub fn Model.undo_separation(edit self, separated: Str, other: Str) -> Outcome {
  (_, former) = copy @separations.last_where(
    it => it.0 == separated and @business_at(it.1) == other
  ) else return :refused
  if @answers.has(separated) and not @answers.has(other) {
    @join(other, separated)
  } else {
    @join(separated, former)
  }
}

pub fn Model.change_contact(edit self, business: Str, address: Str) -> Outcome {
  is_spare = @duplicates_of(business).has(address) and not @answers.has(address)
  if not @known.add(address) and not is_spare { return :refused }
  _ = @merged_into.swap_remove(address)
  @mail(address)
  if @answers.swap_remove(business) is some(answer) { @answers[address] = answer }
  if @settings.get(address) is some(spot) and spot is not :blank { @set_aside[address] = spot }
  @settings[address] = @settings.get(business) else :blank
  @settings[business] = @set_aside.swap_remove(business) else :blank
  if @factories.has(business) and @factories.add(address) { _ = @factories.swap_remove(business) }
  for duplicate in @merged_into.keys() {
    if @merged_into[duplicate] == business { @merged_into[duplicate] = address }
  }

  for edit separation in @separations {
    if separation.0 == business { separation.0 = address }
    if separation.1 == business { separation.1 = address }
  }

  @merged_into[business] = address
  :accepted
}

// Whether the brand could make this address the contact by first undoing its separation.
pub fn Model.would_undoing_help(self, business: Str, address: Str) -> Bool {
  var tried = copy self
  tried.undo_separation(@business_at(address), business) is :accepted
    and tried.change_contact(tried.business_at(business), address) is :accepted
}

// Whether the brand could make this address the contact by first merging two that it can see.
pub fn Model.would_merging_help(self, business: Str, address: Str) -> Bool {
  other = @business_at(address)
  @chain().has(other)
    and [(business, other[..]), (other[..], business)].any(((duplicate, kept)) => {
      var tried = copy self
      tried.merge(duplicate, kept) is :accepted
        and (kept == address or tried.change_contact(kept, address) is :accepted)
    })
}

pub fn Model.add_factory(edit self, address: Str) -> Outcome {
  if @is_factory(@business_at(address)) { return :refused }
  if @known.add(address) or (@held.has(address) and not @merged_into.has(address)) {
    @mail(address)
  }

  _ = @factories.add(address)
  :accepted
}

pub fn Model.remove_factory(edit self, business: Str) -> Outcome {
  @factories = Set.of(@factories.keys().filter(it => @business_at(it) != business))
  :accepted
}
