// Which of a list's options to offer for what has been typed.
import text_search
import widgets/combobox { Option }
import ../../share/countries { Country }

// The whole of a label comes before its start, and that before its middle. Otherwise Enter after
// "India" would pick the British Indian Ocean Territory. The whole of a country's other name comes
// first of all, and its start keeps that country in the list on the way there.
pub fn best_first(options: List<Option>, search: Str) -> List<Option> {
  if search.is_blank() { return options }
  typed = text_search.fold(search.trim())
  options
    .filter(option => {
      text_search.contains(option.label, search)
        or other_names.get(option.value)?.starts_with(typed) == true
    })
    .sorted_by(option => {
      label = text_search.fold(option.label)
      (other_names.get(option.value) != typed, label != typed, not label.starts_with(typed))
    })
}

// These are folded, and go by the value of a country's option, which is the name of its case.
const other_names: Map<Text, Text> = Map.of(
  Country.all.filter_map(it => (Text(it.name), text_search.fold(try countries.other_name(it)))),
  pair => pair,
)
