// The two rankings that the brand acts on: whose closure would hurt most, and whom to chase first.
import ./chain { Chain }

// A business, and the factories that it's ranked by. All are given by their positions.
pub data Ranked { key position: Int, factories: List<Int> }

// Every business whose closure would stop a factory, with those that would stop the most first. Of
// two that tie, the one nearer to the factories comes first.
pub fn risks(chain: Chain) -> List<Ranked> {
  claim has_most_first(result)
  claim lists_businesses_once(chain, result)
  claim every risk in result {
    risk.factories == chain.factories_stopped_by([risk.position]) and risk.factories.size > 0
  }

  claim every closed in 0..chain.businesses.size {
    chain.factories_stopped_by([closed]).is_empty()
      or any risk in result { risk.position == closed }
  }

  tiers = chain.tiers()
  var found = List<Ranked>()
  for position in 0..chain.businesses.size {
    // The proof is found without this, but only by a long search.
    invariant every closed in 0..position {
      chain.factories_stopped_by([closed]).is_empty()
        or any risk in found { risk.position == closed }
    }

    factories = chain.factories_stopped_by([position])
    if not factories.is_empty() { found.push(Ranked { position, factories }) }
  }

  found.sort_by(
    risk => (-risk.factories.size, tiers[risk.position], chain.businesses[risk.position].name[..])
  )
  found
}

// Every business that hasn't answered, with those that have the most factories downstream first. Of
// two that tie, the one that was asked earlier comes first.
pub fn unanswered(chain: Chain) -> List<Ranked> {
  claim has_most_first(result)
  claim lists_businesses_once(chain, result)
  claim every waiting in result {
    waiting.factories == chain.factories_downstream_of([waiting.position])
  }

  claim every position in 0..chain.businesses.size {
    (chain.businesses[position].answered_at is none)
      == any waiting in result { waiting.position == position }
  }

  // The server saves its times in whole milliseconds.
  claim every i in 1..result.size {
    (above, below) = (result[i - 1], result[i])
    above.factories.size > below.factories.size
      or chain.businesses[above.position].asked_at.ms()
        <= chain.businesses[below.position].asked_at.ms()
  }

  var found = List<Ranked>()
  for position, business in chain.businesses {
    invariant found.all_distinct(it => it.position)
      and every it in found { 0 <= it.position < position }

    if business.answered_at is none {
      found.push(Ranked { position, factories: chain.factories_downstream_of([position]) })
    }
  }

  found.sort_by(waiting => {
    business = chain.businesses[waiting.position]
    (-waiting.factories.size, business.asked_at.ms(), business.name[..])
  })

  found
}

// The rank of each row, given the counts that they're in order of. Those that tie share a rank, as
// in 1, 1, 3.
pub fn shared_ranks(counts: [Int]) -> List<Int> {
  var ranks = List<Int>()
  for i, count in counts {
    ranks.push(if i > 0 and counts[i - 1] == count { ranks[i - 1] } else { i + 1 })
  }

  ranks
}

pub spec fn has_most_first(ranking: [Ranked]) -> Bool {
  every i in 1..ranking.size { ranking[i - 1].factories.size >= ranking[i].factories.size }
}

// Each row is a business in the chain, and no business has two rows.
pub spec fn lists_businesses_once(chain: Chain, ranking: [Ranked]) -> Bool {
  ranking.all_distinct(row => row.position)
    and every row in ranking { 0 <= row.position < chain.businesses.size }
}
