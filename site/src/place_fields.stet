// The two fields that say where a business is.
import editing { Draft }
import widgets/combobox { Option, SelectField }
import ../../share/countries { Country }
import ../../share/place { Place, TypedPlace }
import ../../share/towns { Known }
import ./matching

pub view PlaceFields(edit place: Draft<TypedPlace>, known: Known) {
  live pair = field_pair()

  <div class="pair">
    <div>
      <label>"Country (optional)" <CountryField pair={@pair} country={edit @place.country}/></label>
    </div>
    <div>
      <label>"Town (optional)" <TownField pair={@pair} place={edit @place} known={known}/></label>
    </div>
  </div>
}

// Joins a country's field to its town's. Picking a town fills in the country, but that field would
// go on showing any words that were left in it. So it's keyed by `picks`, and starts afresh at each
// one. A view around the two would do too, but one in each of 360 rows slows every key by a third.
pub helper field_pair() {
  pub var picks = 0
  pub var country_search = ""

  pub fn search_countries(typed: Text) { @country_search = typed }

  pub fn restart_country() {
    @picks += 1
    @country_search = ""
  }
}

// What's typed stays as it is, unless the person moves to an offer and picks it.
pub view TownField(pair: field_pair, edit place: Draft<TypedPlace>, known: Known, ...input) {
  var is_focused = false
  live country = Country.from_name(@place.country.value() else "")

  // A form can have 361 of these, so only the one that's in use looks for offers. The other places
  // are slow to read, and in a live value of their own they aren't read again at each key.
  live others: List<TypedPlace> = if @is_focused {
    known.typed_elsewhere(@place.value())
  } else {
    []
  }
  live on_form = @others.filter_map(it => it.place())
  live offers: List<Place> = if @is_focused {
    towns.offers(known.on_places + @on_form, @country, @place.town.text())
  } else {
    []
  }

  live list = combobox.choices(@offers, on.pick: fill(value))

  fn fill(town: Place) {
    @place.set(town.typed())
    pair.restart_country()
  }

  <input
    role="combobox"
    autocomplete="off"
    aria-autocomplete="list"
    aria-expanded={@list.is_showing}
    aria-controls={@list.id}
    aria-activedescendant={@list.active_id}
    value={edit @place.town}
    on.focus={@is_focused = true}
    on.input={@list.start_over()}
    on.keydown={
      @is_focused = true  // It may have got the focus before the page's script came.
      _ = @list.press(event)
    }
    on.blur={
      @is_focused = false
      @list.close()
    }
    ...
  />
  if @is_focused {
    <combobox.Listbox list={@list} popup_label="Towns">
      view row(town) {
        if @country is none { {town.label()} } else { {town.town} }
      }
    </combobox.Listbox>
  }
}

// A form can have 361 of these, and a <select> in each would hold every country. SelectField
// lets Enter send the form once it has nothing left to pick, which here would be before the town.
pub view CountryField(pair: field_pair, edit country: Draft<Text?>, ...SelectField) {
  live options = matching.best_first(all_options, pair.country_search)
  live saved = all_options.first_where(option => option.value == @country.text())

  <SelectField
    key={pair.picks}
    value={edit @country}
    options={@options}
    saved={@saved}
    mode={if pair.country_search.is_blank() { :suggest } else { :auto_highlight }}
    not_an_option="Choose a country from the list."
    on.search={pair.search_countries(value)}
    on.keydown={if event.key == "Enter" { event.prevent_default() }}
    ...
  />
}

const all_options: List<Option> = Country.all.map(it => Option { value: it.name, label: it.label })
