// Where one business is, who said so, and which other places would stop it.
import calls
import editing { Draft }
import widgets/dialog
import ../../share/chain { Business, Chain }
import ../../share/place { Place, TypedPlace }
import ../../share/place_rankings
import ../../share/towns { Known }
import ../../share/whereabouts
import ../../src/placing
import ./closure { id_of_place }
import ./place_fields { PlaceFields }
import ./wording { BusinessLink, by_name }

// `place` is the one that counts.
pub view PlaceSection(chain: Chain, position: Int, place: Place?) {
  live business = chain.businesses[position]
  live customers = by_name(chain, chain.positions()
    .filter(it => { not said_by(chain.businesses[it], position).is_empty() }))

  <section class="where">
    <h2>"Where it is"</h2>
    <p>{verdict(@business, place, is_said: not @customers.is_empty())}</p>
    <ul class="list">
      if @business.set_place is some(set) {
        <li><div>{set.label()}<small>"Set by your brand"</small></div></li>
      }
      if @business.own_place is some(own) {
        <li><div>{own.label()}<small>"Its own answer"</small></div></li>
      } else if not @business.location.is_empty() {
        <li>
          <div>
            {@business.location}<small>"An old location in its answer, which gives no place"</small>
          </div>
        </li>
      }
      for customer in @customers {
        <li>
          <div>
            {said_by(customer, position).join("; ")}
            <small>"Said by " <BusinessLink business={customer}/></small>
          </div>
        </li>
      }
    </ul>
    <SettingButtons chain={chain} business={@business}/>
  </section>
}

view SettingButtons(chain: Chain, business: Business) {
  var is_setting = false
  live setting = business.set_place?.typed() else TypedPlace {}
  live decision = calls.deciding_on(@setting)

  <div class="row">
    <button on.click={@is_setting = true}>"Set its place…"</button>
    if business.set_place is not none {
      <button class="ghost" on.click={await Server.placing.clear(business.id, @decision.seen)}>
        "Clear the setting"
      </button>
    }
  </div>
  if @is_setting {
    <SettingDialog
      chain={chain}
      business={business}
      setting={@setting}
      on.close={@is_setting = false}
    />
  }
}

view SettingDialog(chain: Chain, business: Business, setting: TypedPlace, on.close) {
  var draft = Draft.of(setting)
  live known = Known { on_places: towns.on_places(chain) }

  <dialog.Dialog aria-label="Set its place" on.close={on.close()}>
    <h2>"Where is {business.name}?"</h2>
    <p class="muted">
      "This counts before anything in the answers. Nobody is mailed, and no supplier sees it."
    </p>
    <form
      edits={edit @draft}
      key={business.id}
      on.submit={
        await Server.placing.set(business.id, form)
        on.close()
      }
    >
      <PlaceFields place={edit @draft} known={@known}/>
      <footer>
        <button type="button" on.click={on.close()}>"Cancel"</button>
        <button class="primary">"Set the place"</button>
      </footer>
    </form>
  </dialog.Dialog>
}

// A customer may name one business for several materials, or by several addresses.
fn said_by(customer: Business, position: Int) -> List<Text> {
  said = customer.sources().filter(source => source.position == position)
  Set.of(said.filter_map(source => source.said_place?.label())).into_list()
}

fn verdict(business: Business, place: Place?, is_said: Bool) -> Text {
  known = place
    else return if is_said {
      "It has no place, since its customers give different countries."
    } else {
      "It has no place yet."
    }

  basis = if business.set_place is not none {
    "your brand has set"
  } else if business.own_place is not none {
    "its own answer says"
  } else if known.has_town() {
    "its customers say"
  } else {
    "its customers say. They give no town, or different ones"
  }

  "In {known.label()}, as {basis}."
}

pub view PlaceThreats(chain: Chain, position: Int) {
  live threats = place_rankings.threats_to(chain, whereabouts.areas(chain), position)
    .map(area => area.place)
    .sorted_by(place => not place.has_town())

  <section>
    <h2>"Other places whose closure would stop it"</h2>
    if chain.businesses[position].answered_at is none {
      <p class="muted">"That isn't known until it answers."</p>
    } else if @threats.is_empty() {
      <p class="muted">"None, going by the answers so far."</p>
    }
    <ul class="list place-threats">
      for place in @threats key id_of_place(place) {
        <li><div><a href="/map?closed={id_of_place(place)}">{place.label()}</a></div></li>
      }
    </ul>
  </section>
}
