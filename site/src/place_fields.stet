// The two fields that say where a business is.
import editing { Draft }
import widgets/combobox { Option, SelectField }
import ../../share/countries { Country }
import ../../share/place { TypedPlace }
import ./layout { Field }
import ./matching

pub view PlaceFields(edit place: Draft<TypedPlace>) {
  <div class="pair">
    <div>
      <label>"Country (optional)" <CountryField country={edit @place.country}/></label>
    </div>
    <Field label="Town (optional)" value={edit @place.town} autocomplete="off"/>
  </div>
}

// A form can have 361 of these, and a <select> in each would hold every country.
pub view CountryField(edit country: Draft<Text?>, ...SelectField) {
  var search = ""
  live options = matching.best_first(all_options, @search)
  live saved = all_options.first_where(option => option.value == @country.text())

  <SelectField
    value={edit @country}
    options={@options}
    saved={@saved}
    mode={if @search.is_blank() { :suggest } else { :auto_highlight }}
    not_an_option="Choose a country from the list."
    on.search={@search = value}
    ...
  />
}

const all_options: List<Option> = Country.all.map(it => Option { value: it.name, label: it.label })
