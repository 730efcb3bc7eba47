// How the brand's screens describe a business.
import ../../share/chain { Business, Chain }
import ../../share/place { Place }

pub table Standing | label: Str      | tone: Literal {
  waiting          | "No answer yet" | "warning"
  answered         | "Answered"      | "success"
  origin           | "Origin"        | "primary"
}

pub fn standing_of(business: Business) -> Standing {
  if business.answered_at is none { return :waiting }
  if business.materials.is_empty() { :origin } else { :answered }
}

pub view StandingBadge(standing: Standing) {
  <span class="badge {standing.tone}">{standing.label}</span>
}

pub view BusinessLink(business: Business) {
  <a href="/businesses/{business.id}">{business.name}</a>
}

// A table's first cell, with the contact's address under the name.
pub view NameCell(id: Str, name: Str, address: Str) {
  <span class="two-lines"><a href="/businesses/{id}">{name}</a><small>{address}</small></span>
}

pub fn factory_count(count: Int) -> Text { count.with_noun("factory", "factories") }

pub fn by_name(chain: Chain, positions: [Int]) -> List<Business> {
  positions.map(position => chain.businesses[position]).sorted_by(it => it.name.lower_ascii())
}

// The place that counts for a business, or failing that, any old location that it gave.
pub fn place_text(business: Business, place: Place?) -> Text {
  place?.label() else business.location
}
