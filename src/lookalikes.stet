// Finds businesses that may be one. These are only suggestions, and the brand decides.
import unicode
import ../share/chain { Business, Chain }
import ../share/names

pub type Likeness = name | domain

// `first_id` sorts before `second_id`, so a pair is always written the same way.
pub data Pair { first_id: Text, second_id: Text, likeness: Likeness }

// More businesses than this don't share a domain or a name by being one. It's a mail provider's
// domain, or a name such as "Cotton farm".
const largest_group = 5

const mail_providers: List<Text> = [
  "gmail.com", "outlook.com", "hotmail.com", "yahoo.com", "icloud.com", "qq.com", "163.com",
  "126.com",
]

const legal_forms: List<Text> = [
  "the", "co", "company", "corp", "inc", "llc", "ltd", "limited", "plc", "pvt", "private", "gmbh",
  "sa", "spa", "srl",
]

pub fn in_chain(chain: Chain) -> List<Pair> {
  var by_name = Map<Text, Set<Text>>(), by_domain = Map<Text, Set<Text>>()
  for business in chain.businesses {
    listings = business.duplicates.map(it => (it.name[..], it.address[..]))
    for (name, address) in [(business.name[..], business.address[..])] + listings {
      _ = by_name.get_or_insert(plain_name(name), Set()).add(business.id)
      if address.cut('@').1 is some(domain) and not mail_providers.has(domain) {
        _ = by_domain.get_or_insert(domain, Set()).add(business.id)
      }
    }

    for source in business.sources() {
      id = chain.businesses[source.position].id
      _ = by_name.get_or_insert(plain_name(source.named_as), Set()).add(id)
    }
  }

  var seen = Set<(Text, Text)>(), pairs = List<Pair>()
  for pair in pairs_within(by_name, :name) + pairs_within(by_domain, :domain) {
    if seen.add((pair.first_id, pair.second_id)) { pairs.push(pair) }
  }

  pairs
}

fn pairs_within(groups: Map<Text, Set<Text>>, likeness: Likeness) -> List<Pair> {
  var pairs = List<Pair>()
  for key, group in groups {
    if key.is_empty() or group.size > largest_group { continue }
    ids = group.keys().sorted()
    for i, second_id in ids {
      for first_id in ids[..i] { pairs.push(Pair { first_id, second_id, likeness }) }
    }
  }

  pairs
}

// Leaves out what varies between two spellings: case, spaces, punctuation and the legal form.
fn plain_name(name: Str) -> Text {
  key = names.key_of(name).replace("'", "").replace("’", "")
  words =
    unicode.split_where(key, c => c == ' ' or (c != '.' and unicode.is_punctuation_or_symbol(c)))

  // A full stop may be inside a legal form, as in S.p.A., or between two, as in Pvt.Ltd.
  words
    .filter(word => not legal_forms.has(word.replace(".", "")))
    .flat_map(word => word.split('.').list())
    .filter(part => not legal_forms.has(part))
    .join("")
}
