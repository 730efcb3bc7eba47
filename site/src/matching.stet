// Which of a list's options to offer for what has been typed.
import text_search
import widgets/combobox { Option }

// The whole of a label comes before its start, and that before its middle. Otherwise Enter after
// "India" would pick the British Indian Ocean Territory.
pub fn best_first(options: List<Option>, search: Str) -> List<Option> {
  if search.is_blank() { return options }
  typed = text_search.fold(search.trim())
  options.filter(option => text_search.contains(option.label, search)).sorted_by(option => {
    label = text_search.fold(option.label)
    (label != typed, not label.starts_with(typed))
  })
}
