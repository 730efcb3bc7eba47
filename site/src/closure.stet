// What one business's closure means for each of the others, in the terms that the screens use.
import ../../share/chain { Business, Chain, Material }

pub table Effect | label: Str {
  closed         | "Closes"
  stopped        | "Stops"
  strained       | "Uses another source"
  untouched      | "Carries on"
}

// `effects` and `is_stopped` have an item for each business in the chain.
pub data Closure { closed: Int?, is_stopped: List<Bool>, effects: List<Effect> }

pub fn closure_of(chain: Chain, closed: Int?) -> Closure {
  is_stopped = chain.stopped_by([closed else -1])
  effects = chain.positions().map(position => {
    if closed == position { return Effect.closed }
    if is_stopped[position] { return :stopped }
    has_lost_a_source = chain.businesses[position].materials.any(it => it.has_any(is_stopped))
    if has_lost_a_source { :strained } else { :untouched }
  })

  Closure { closed, is_stopped, effects }
}

// The materials that a business would have no source left for.
pub fn Closure.missing_at(self, business: Business) -> List<Material> {
  business.materials.filter(material => material.is_cut_off(@is_stopped))
}
