// The field that adds businesses, towns and countries to the map's closure, and takes them off.
import widgets/combobox { MultiSelect, Option }
import ./closure { Closable }
import ./matching

const most_offered = 100  // at a time, since each is drawn

// `on.change` is given the ids of the new choice.
pub view ClosurePicker(offered: List<Closable>, chosen: List<Closable>, on.change: List<Text>) {
  var search = ""
  live details = Map.of(offered, it => (it.id, it.detail))
  live chips = chosen.map(it => option_of(it))
  live matches = matching.best_first(offered.map(it => option_of(it)), @search)
    .filter(option => not @chips.has(option))

  <div class="closure-picker">
    <label for="closure">"Close"</label>
    <MultiSelect
      id="closure"
      placeholder="Add a business, town or country"
      chosen={@chips}
      options={@matches[..min(@matches.size, most_offered)]}
      on.search={@search = value}
      on.change={on.change(value.map(option => option.value))}
    >
      view row(option) {
        <span class="two-lines">
          <span>{option.label}</span><small>{@details.get(option.value) else ""}</small>
        </span>
      }
    </MultiSelect>
  </div>
}

fn option_of(closable: Closable) -> Option { Option { value: closable.id, label: closable.label } }
