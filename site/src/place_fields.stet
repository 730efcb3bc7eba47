// The two fields that say where a business is.
import editing { Draft }
import widgets/combobox { Combobox, Option, SelectField }
import ../../share/countries { Country }
import ../../share/place { Place, TypedPlace }
import ../../share/towns
import ./matching

// `known` has the towns that may be offered.
pub view PlaceFields(edit place: Draft<TypedPlace>, known: List<Place> = []) {
  var picks = 0

  <div class="pair">
    <div>
      <label>"Country (optional)" <CountryField key={@picks} country={edit @place.country}/></label>
    </div>
    <div>
      <label>"Town (optional)" <TownField place={edit @place} known={known} on.fill={@picks += 1}/></label>
    </div>
  </div>
}

// What's typed stays as it is, unless the person moves to an offer and picks it. After `on.fill`
// the country's field needs a new key, or it would go on showing any words that were left in it.
pub view TownField(edit place: Draft<TypedPlace>, known: List<Place>, on.fill, ...Combobox) {
  live country = Country.from_name(@place.country.value() else "")
  live offers = towns.offers(known, @country, @place.town.text())

  <Combobox
    text={@place.town.text()}
    options={@offers}
    no_options=""
    popup_label="Towns"
    form-part={edit @place.town}
    on.input={editing.enter(edit @place.town, value)}
    on.pick={
      @place.set(value.typed())
      on.fill()
    }
    ...
  >
    view row(town) {
      if @country is none { {town.label()} } else { {town.town} }
    }
  </Combobox>
}

// A form can have 361 of these, and a <select> in each would hold every country.
pub view CountryField(edit country: Draft<Text?>, ...SelectField) {
  var search = ""
  live options = matching.best_first(all_options, @search)
  live saved = all_options.first_where(option => option.value == @country.text())

  <SelectField
    value={edit @country}
    options={@options}
    saved={@saved}
    mode={if @search.is_blank() { :suggest } else { :auto_highlight }}
    not_an_option="Choose a country from the list."
    on.search={@search = value}
    ...
  />
}

const all_options: List<Option> = Country.all.map(it => Option { value: it.name, label: it.label })
