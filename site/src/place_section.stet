// Where one business is, and who said so.
import ../../share/chain { Business, Chain }
import ../../share/place { Place }
import ./wording { BusinessLink, by_name }

// `place` is the one that counts.
pub view PlaceSection(chain: Chain, position: Int, place: Place?) {
  live business = chain.businesses[position]
  live customers = by_name(chain, chain.positions()
    .filter(it => { not said_by(chain.businesses[it], position).is_empty() }))

  <section class="where">
    <h2>"Where it is"</h2>
    <p>{verdict(@business, place, is_said: not @customers.is_empty())}</p>
    <ul class="list">
      if @business.own_place is some(own) {
        <li><div>{own.label()}<small>"Its own answer"</small></div></li>
      } else if not @business.location.is_empty() {
        <li>
          <div>
            {@business.location}<small>"An old location in its answer, which gives no place"</small>
          </div>
        </li>
      }
      for customer in @customers {
        <li>
          <div>
            {said_by(customer, position).join("; ")}
            <small>"Said by " <BusinessLink business={customer}/></small>
          </div>
        </li>
      }
    </ul>
  </section>
}

// A customer may name one business for several materials, or by several addresses.
fn said_by(customer: Business, position: Int) -> List<Text> {
  said = customer.sources().filter(source => source.position == position)
  Set.of(said.filter_map(source => source.said_place?.label())).into_list()
}

fn verdict(business: Business, place: Place?, is_said: Bool) -> Text {
  known = place
    else return if is_said {
      "It has no place, since its customers give different countries."
    } else {
      "It has no place yet."
    }

  basis = if business.own_place is not none {
    "its own answer says"
  } else if known.has_town() {
    "its customers say"
  } else {
    "its customers say. They give no town, or different ones"
  }

  "In {known.label()}, as {basis}."
}
