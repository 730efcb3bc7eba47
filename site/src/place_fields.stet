// The two fields that say where a business is.
import editing { Draft }
import widgets/combobox { Option, SelectField }
import ../../share/countries { Country }
import ../../share/place { Place, TypedPlace }
import ../../share/towns { Known }
import ./matching

pub view PlaceFields(edit place: Draft<TypedPlace>, known: Known) {
  <div class="pair"><CountryAndTown place={edit @place} known={known}/></div>
}

// In a source's row, `of_source` says which source it is. There's no room there for labels, so each
// field has a placeholder instead.
pub view CountryAndTown(edit place: Draft<TypedPlace>, known: Known, of_source: Str? = none) {
  // Picking a town fills in its country, but that field would go on showing any words that were
  // left in it. So its key is the number of picks, and it starts afresh at each.
  var picks = 0
  live is_in_row = of_source is not none

  <div class.source-country={@is_in_row}>
    <Labelled label="Country (optional)" has_room={not @is_in_row}>
      <CountryField
        key={@picks}
        aria-label={if of_source is some(source) { "Country of {source}" }}
        placeholder={if @is_in_row { "Their country (optional)" }}
        country={edit @place.country}
      />
    </Labelled>
  </div>
  <div class.source-town={@is_in_row}>
    <Labelled label="Town (optional)" has_room={not @is_in_row}>
      <TownField
        aria-label={if of_source is some(source) { "Town of {source}" }}
        placeholder={if @is_in_row { "Their town (optional)" }}
        place={edit @place}
        known={known}
        on.fill={@picks += 1}
      />
    </Labelled>
  </div>
}

view Labelled(label: Str, has_room: Bool, children: view()) {
  if has_room { <label>{label} children()</label> } else { children() }
}

// What's typed stays as it is, unless the person moves to an offer and picks it.
view TownField(edit place: Draft<TypedPlace>, known: Known, on.fill, ...input) {
  var is_focused = false
  live country = Country.from_name(@place.country.value() else "")

  // A form can have 361 of these, so only the one that's in use looks for offers. The other places
  // are slow to read, and in a live value of their own they aren't read again at each key.
  live others: List<TypedPlace> = if @is_focused {
    known.typed_elsewhere(@place.value())
  } else {
    []
  }
  live on_form = @others.filter_map(it => it.place())
  live offers: List<Place> = if @is_focused {
    towns.offers(known.on_places + @on_form, @country, @place.town.text())
  } else {
    []
  }

  live list = combobox.choices(@offers, on.pick: fill(value))

  fn fill(town: Place) {
    @place.set(town.typed())
    on.fill()
  }

  <input
    role="combobox"
    autocomplete="off"
    aria-autocomplete="list"
    aria-expanded={@list.is_showing}
    aria-controls={@list.id}
    aria-activedescendant={@list.active_id}
    value={edit @place.town}
    on.focus={@is_focused = true}
    on.input={@list.start_over()}
    on.keydown={
      @is_focused = true  // It may have got the focus before the page's script came.
      _ = @list.press(event)
    }
    on.blur={
      @is_focused = false
      @list.close()
    }
    ...
  />
  if @is_focused {
    <combobox.Listbox list={@list} popup_label="Towns">
      view row(town) {
        if @country is none { {town.label()} } else { {town.town} }
      }
    </combobox.Listbox>
  }
}

// A form can have 361 of these, and a <select> in each would hold every country. SelectField
// lets Enter send the form once it has nothing left to pick, which here would be before the town.
view CountryField(edit country: Draft<Text?>, ...SelectField) {
  var search = ""
  live options = matching.best_first(all_options, @search)
  live saved = all_options.first_where(option => option.value == @country.text())

  <SelectField
    value={edit @country}
    options={@options}
    saved={@saved}
    mode={if @search.is_blank() { :suggest } else { :auto_highlight }}
    not_an_option="Choose a country from the list."
    on.search={@search = value}
    on.keydown={if event.key == "Enter" { event.prevent_default() }}
    ...
  />
}

const all_options: List<Option> = Country.all.map(it => Option { value: it.name, label: it.label })
