// What the brand's chain has to be, given the saved rows.
part of mapping

// The chain has each business once, as it's saved. It has all the factories and all that they draw
// on, and nothing else.
pub spec fn is_joined_from(db: State, businesses: [Business]) -> Bool {
  ids = businesses.map(it => it.id)
  has_just_the_factories_and_their_suppliers(db, ids)
    and every business in businesses { is_as_saved(db, ids, business) }
}

spec fn has_just_the_factories_and_their_suppliers(db: State, ids: [Text]) -> Bool {
  ids.all_distinct(id => id)
    and (every id: Text {
      if is_kept(db, id) and db.is_factory(id) { ids.has(id) }
    })
    and every id in ids {
      is_kept(db, id)
        and (db.is_factory(id) or any customer in ids { supply_links.buys_from(db, customer, id) })
    }
}

spec fn is_kept(db: State, id: Str) -> Bool {
  db.entries.row(id) is not none and db.duplicates.row(id) is none
}

// `ids` has those of the chain's businesses, by their positions.
spec fn is_as_saved(db: State, ids: [Text], business: Business) -> Bool {
  listed = db.materials_of(business.id)
  business.is_factory == db.is_factory(business.id)
    and (business.answered_at is none) == (db.replies.row(business.id) is none)
    and business.set_place == db.setting_of(business.id)?.place()
    and business.own_place == db.reply_of(business.id)?.answer.with_location_read().place.place()
    and business.materials.size == listed.size
    and every i in 0..listed.size {
      has_listed_sources(db, ids, business.materials[i], listed[i])
    }
}

spec fn has_listed_sources(
  db: State,
  ids: [Text],
  material: Material,
  listed: answer.Material,
) -> Bool {
  material.sources.size == listed.sources.size and every i in 0..listed.sources.size {
    position = material.sources[i].position
    position < ids.size
      and db.stands_for(listed.sources[i].address.text(), ids[position])
      and material.sources[i].said_place == listed.sources[i].place.place()
  }
}

// So the brand is never left thinking that a business has a source to fall back on when its answer
// lists none that's still running, and is never told that it has none when it has.
pub proof fn stops_as_the_answers_say(db: State, chain: Chain, closed: [Int], position: Size) {
  require is_joined_from(db, chain.businesses)
  require position < chain.businesses.size and not closed.has(position)

  spec listed = db.materials_of(chain.businesses[position].id)
  claim if chain.stops(closed, position) {
    any material in listed {
      every source in material.sources { is_shown(db, chain, closed, source, stopped: true) }
    }
  } else {
    every material in listed {
      any source in material.sources { is_shown(db, chain, closed, source, stopped: false) }
    }
  }
}

spec fn is_shown(
  db: State,
  chain: Chain,
  closed: [Int],
  source: answer.Source,
  stopped: Bool,
) -> Bool {
  any i in 0..chain.businesses.size {
    db.stands_for(source.address.text(), chain.businesses[i].id)
      and chain.stops(closed, i) == stopped
  }
}
