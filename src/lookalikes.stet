// Finds businesses that may be one. These are only suggestions, and the brand decides.
import unicode
import ../share/chain { Business, Chain }
import ../share/names

pub type Likeness = name | domain

// The ids are in order, so the same members are always written the same way.
pub data Suggestion { ids: List<Text>, likeness: Likeness }

// More businesses than this would make too many pairs to go through, so they're one suggestion.
const most_to_pair = 5

const mail_providers: List<Text> = [
  "gmail.com", "googlemail.com", "outlook.com", "hotmail.com", "hotmail.co.uk", "live.com",
  "msn.com", "yahoo.com", "yahoo.co.in", "yahoo.co.uk", "ymail.com", "aol.com", "icloud.com",
  "me.com", "proton.me", "protonmail.com", "gmx.com", "gmx.de", "mail.com", "mail.ru", "yandex.com",
  "yandex.ru", "rediffmail.com", "naver.com", "qq.com", "foxmail.com", "sina.com", "163.com",
  "126.com",
]

const legal_forms: List<Text> = [
  "the", "co", "company", "corp", "inc", "llc", "ltd", "limited", "plc", "pvt", "private", "gmbh",
  "sa", "spa", "srl",
]

// The largest come first, since they could hide the most. `other_names` has more that count, each
// with its business's id.
pub fn in_chain(chain: Chain, other_names: List<(Text, Text)> = []) -> List<Suggestion> {
  var by_name = Map<Text, Set<Text>>(), by_domain = Map<Text, Set<Text>>()
  for business in chain.businesses {
    listings = business.duplicates.map(it => (it.name[..], it.address[..]))
    for (name, address) in [(business.name[..], business.address[..])] + listings {
      _ = by_name.get_or_insert(plain_name(name), Set()).add(business.id)
      if address.cut('@').1 is some(domain) and not mail_providers.has(domain) {
        _ = by_domain.get_or_insert(domain, Set()).add(business.id)
      }
    }

    for source in business.sources() {
      id = chain.businesses[source.position].id
      _ = by_name.get_or_insert(plain_name(source.named_as), Set()).add(id)
    }
  }

  for (id, name) in other_names { _ = by_name.get_or_insert(plain_name(name), Set()).add(id) }

  var seen = Set<List<Text>>(), found = List<Suggestion>()
  for suggestion in suggested(by_name, :name) + suggested(by_domain, :domain) {
    if seen.add(suggestion.ids) { found.push(suggestion) }
  }

  found.sorted_by(it => -it.ids.size)
}

fn suggested(groups: Map<Text, Set<Text>>, likeness: Likeness) -> List<Suggestion> {
  var found = List<Suggestion>()
  for key, group in groups {
    if key.is_empty() { continue }
    ids = group.keys().sorted()
    if ids.size > most_to_pair {
      found.push(Suggestion { ids, likeness })
      continue
    }

    for i, second_id in ids {
      for first_id in ids[..i] {
        found.push(Suggestion { ids: [first_id, second_id], likeness })
      }
    }
  }

  found
}

// Leaves out what varies between two spellings: case, spaces, punctuation and the legal form.
fn plain_name(name: Str) -> Text {
  key = names.key_of(name).replace("'", "").replace("’", "")
  words =
    unicode.split_where(key, c => c == ' ' or (c != '.' and unicode.is_punctuation_or_symbol(c)))

  // A full stop may be inside a legal form, as in S.p.A., or between two, as in Pvt.Ltd.
  words
    .filter(word => not legal_forms.has(word.replace(".", "")))
    .flat_map(word => word.split('.').list())
    .filter(part => not legal_forms.has(part))
    .join("")
}
