// One business as the brand sees it: its answer, its customers and what it has at stake.
import calls
import locale
import widgets/dialog
import ../../share/chain { Business, Chain, Duplicate, Material }
import ../../share/place { Place }
import ../../share/whereabouts
import ../../src/duplicates
import ../../src/mapping
import ../../src/separations
import ./business_actions { BusinessActions }
import ./chain_map { headline }
import ./closure { closable_business, closure_of }
import ./layout { Shell }
import ./place_section { PlaceSection, PlaceThreats }
import ./separations_list { SeparationsList }
import ./wording { BusinessLink, by_name, place_text, standing_of, StandingBadge }

view BusinessScreen(id: Text) at "/businesses/{id}" in Shell {
  live chain = await Server.mapping.whole_chain()
  live undoable = await Server.separations.involving(id)

  <main class="flow">
    if @chain.position_of(id) is some(position) {
      <Profile chain={@chain} position={position}/>
    } else {
      <title>"Not in your chain"</title>
      <h1>"That business isn't in your chain"</h1>
      <p>"It may have been merged into another, or its customers may no longer name it."</p>
      <a href="/businesses">"See the businesses that are"</a>
    }
    if not @undoable.is_empty() {
      <SeparationsList chain={@chain} id={id} undoable={@undoable}/>
    }
  </main>
}

view Profile(chain: Chain, position: Int) {
  live business = chain.businesses[position]
  live closure = closure_of(chain, [closable_business(chain, position)])
  live places = whereabouts.places(chain)
  live place = place_text(@business, @places[position])

  <title>{@business.name}</title>
  <header>
    <hgroup>
      <h1>{@business.name}</h1>
      <p class="row facts">
        <StandingBadge standing={standing_of(@business)}/>
        <span>
          if @business.is_factory { "Your factory" } else { "Supplier" }
        </span>
        if not @place.is_empty() { <span>{@place}</span> }
        <span>{@business.address}</span>
      </p>
    </hgroup>
    <BusinessActions chain={chain} business={@business}/>
  </header>
  <p class="alert" class.danger={not chain.factories_stopped_by([position]).is_empty()}>
    <span>
      "{headline(chain, @closure)} " <a href="/map?closed={@business.id}">"Show on the map"</a>
    </span>
  </p>
  <div class="columns">
    <Purchases chain={chain} business={@business}/>
    <Customers chain={chain} position={position}/>
    <Threats chain={chain} position={position} places={@places}/>
  </div>
  <div class="columns">
    <PlaceSection chain={chain} position={position} place={@places[position]}/>
    <PlaceThreats chain={chain} position={position}/>
  </div>
  if not @business.duplicates.is_empty() { <Duplicates business={@business}/> }
}

view Purchases(chain: Chain, business: Business) {
  <section>
    <h2>"What it buys"</h2>
    match standing_of(business) {
      :waiting if business.delivery is :held => <p class="muted">
        "That isn't known yet. It hasn't been asked."
      </p>
      :waiting if business.delivery is :failed => <p class="muted">
        "That isn't known yet. Check its contact's address, since the latest mail didn't reach it."
      </p>
      :waiting => <p class="muted">
        "That isn't known yet. It was asked on {locale.date_time(business.asked_at)}."
      </p>
      :origin => <p>"Nothing. It has declared itself the origin."</p>
      :answered => <ul class="list purchases">
        for i, material in business.materials key i {
          <Purchase chain={chain} material={material}/>
        }
      </ul>
    }
    if business.answered_at is some(answered_at) {
      <p class="muted">"Entered by {business.answered_by} on {locale.date_time(answered_at)}."</p>
    }
  </section>
}

view Purchase(chain: Chain, material: Material) {
  <li>
    <div>
      <b>{material.name}</b>
      for i, source in material.sources key i {
        supplier = chain.businesses[source.position]
        <div>
          if i == 0 { "from " } else { "or " }
          <BusinessLink business={supplier}/>
          if source.named_as != supplier.name {
            <span class="muted">" (as “{source.named_as}”)"</span>
          }
        </div>
      }
    </div>
    if material.source_count() == 1 { <span class="badge warning">"One source"</span> }
  </li>
}

view Customers(chain: Chain, position: Int) {
  live customers = by_name(
    chain,
    chain.positions().filter(it => not chain.businesses[it].materials_from(position).is_empty()),
  )

  <section>
    <h2>"Who buys from it"</h2>
    if @customers.is_empty() {
      <p class="muted">"No other business in your chain names it."</p>
    }
    <ul class="list customers">
      for customer in @customers {
        <li>
          <div>
            <BusinessLink business={customer}/>
            <small>{customer.materials_from(position).map(it => it.name).join(", ")}</small>
          </div>
        </li>
      }
    </ul>
  </section>
}

view Threats(chain: Chain, position: Int, places: List<Place?>) {
  live upstream = chain.upstream_of(position).filter(it => it != position)
  live threats = by_name(chain, @upstream.filter(it => chain.stopped_by([it])[position]))

  <section>
    <h2>"Whose closure would stop it"</h2>
    if chain.businesses[position].answered_at is none {
      <p class="muted">"That isn't known until it answers."</p>
    } else if @threats.is_empty() {
      <p class="muted">"Nobody's, going by the answers so far."</p>
    }
    <ul class="list threats">
      for threat in @threats {
        <li>
          <div>
            <BusinessLink business={threat}/>
            <small>{place_text(threat, places[chain.position_of(threat.id) else never])}</small>
          </div>
        </li>
      }
    </ul>
  </section>
}

view Duplicates(business: Business) {
  <section>
    <h2>"Also listed as"</h2>
    <p class="muted">
      "An answer that names one of these addresses counts as naming {business.name}."
    </p>
    <ul class="list duplicates">
      for duplicate in business.duplicates key duplicate.address {
        <DuplicateRow business={business} duplicate={duplicate}/>
      }
    </ul>
  </section>
}

view DuplicateRow(business: Business, duplicate: Duplicate) {
  live decision = calls.deciding_on(duplicate.address)

  action separate() {
    skip if running

    question: Text = "Count {duplicate.address} as a different business?"
    detail: Text = "Its form opens again, and answers that name it stop counting as {business.name}. Unless it's a factory or is named by another address, {business.name} leaves the map, and so do any suppliers that only it leads to. You can undo this."
    if await dialog.confirm(question, detail, accept: "Separate") {
      await Server.duplicates.separate(duplicate.id, @decision.seen)
    }
  }

  <li>
    <div>{duplicate.name}<small>{duplicate.address}</small></div>
    <button aria-label="Separate {duplicate.address}" on.click={separate()}>"Separate"</button>
  </li>
}
