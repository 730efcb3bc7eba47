// Finds businesses that may be one. These are only suggestions, and the brand decides.
import unicode
import ../share/chain { Chain }
import ../share/names
import ./business_names { IdsByName }

pub type Likeness = name | domain

// The ids are in order, so the same members are always written the same way.
pub data Suggestion { ids: List<Text>, likeness: Likeness }

// More businesses than this would make too many pairs to go through, so they're one suggestion.
const most_to_pair = 5

const mail_providers: List<Text> = [
  "gmail.com", "googlemail.com", "outlook.com", "hotmail.com", "hotmail.co.uk", "live.com",
  "msn.com", "yahoo.com", "yahoo.co.in", "yahoo.co.uk", "ymail.com", "aol.com", "icloud.com",
  "me.com", "proton.me", "protonmail.com", "gmx.com", "gmx.de", "mail.com", "mail.ru", "yandex.com",
  "yandex.ru", "rediffmail.com", "naver.com", "qq.com", "foxmail.com", "sina.com", "163.com",
  "126.com",
]

// README.md lists these too.
const legal_forms: List<Text> = [
  "the", "co", "company", "corp", "inc", "llc", "llp", "ltd", "limited", "plc", "pvt", "private",
  "gmbh", "sa", "spa", "srl", "aş",
]

// The largest come first, since they could hide the most.
pub fn in_chain(chain: Chain, by_name: IdsByName) -> List<Suggestion> {
  var seen = Set<List<Text>>(), found = List<Suggestion>()
  for suggestion in suggested(by_key(by_name), :name) + suggested(by_domain(chain), :domain) {
    if seen.add(suggestion.ids) { found.push(suggestion) }
  }

  found.sorted_by(it => -it.ids.size)
}

fn suggested(groups: Map<Text, Set<Text>>, likeness: Likeness) -> List<Suggestion> {
  var found = List<Suggestion>()
  for _, group in groups {
    ids = group.keys().sorted()
    if ids.size > most_to_pair {
      found.push(Suggestion { ids, likeness })
      continue
    }

    for i, second_id in ids {
      for first_id in ids[..i] {
        found.push(Suggestion { ids: [first_id, second_id], likeness })
      }
    }
  }

  found
}

// A duplicate's address counts for the business that was kept.
fn by_domain(chain: Chain) -> Map<Text, Set<Text>> {
  var groups = Map<Text, Set<Text>>()
  for business in chain.businesses {
    for address in [business.address[..]] + business.duplicates.map(it => it.address[..]) {
      if address.cut('@').1 is some(domain) and not mail_providers.has(domain) {
        _ = groups.get_or_insert(domain, Set()).add(business.id)
      }
    }
  }

  groups
}

// Regroups the businesses by their names' keys.
fn by_key(by_name: IdsByName) -> Map<Text, Set<Text>> {
  var groups = Map<Text, Set<Text>>(), keys_of_each = List<List<Text>>()
  for name, ids in by_name {
    keys = keys_of(name)
    for key in keys {
      for id in ids { _ = groups.get_or_insert(key, Set()).add(id) }
    }

    keys_of_each.push(keys)
  }

  redundant = redundant_keys(groups, keys_of_each)
  groups.retain((key, _) => not redundant.has(key))
  groups
}

// If three are called "Mill" and three "Mill Ltd", all six share the key "mill", and are one
// suggestion. The last three also share "millltd", which would suggest them again, as pairs. So a
// key is redundant if its group is just a part of the widest group for the same name.
fn redundant_keys(groups: Map<Text, Set<Text>>, keys_of_each: [List<Text>]) -> Set<Text> {
  var redundant = Set<Text>()
  for keys in keys_of_each {
    widest = groups[keys.max_by(key => groups[key].size) else panic("every name has a key")]
    for key in keys {
      group = groups[key]
      if group.size < widest.size and not redundant.has(key) and group.all(id => widest.has(id)) {
        _ = redundant.add(key)
      }
    }
  }

  redundant
}

// ## A name's keys
// Two names are alike if they share a key, which is some of a name's words, run together. One key
// wouldn't do, since only punctuation tells a legal form, and punctuation varies.
//
//   This name        is like       by its key
//   Co-op Mill       Coop Mill     as written, since that Co isn't a legal form
//   Ravi Mills S/A   Ravi Mills    without forms at its ends, which are parted in any way
//   Ravi S.A. Mills  Ravi Mills    without forms anywhere, which only have full stops in them

fn keys_of(name: Str) -> List<Text> {
  text = names.key_of(name).replace("'", "").replace("’", "")
  words = unicode.split_where(text, c => parts_words(c)).filter(word => not word.is_empty())
  var keys: List<Text> = [words.join("")]
  keys.append(without_forms_at_ends(words))
  if without_forms_anywhere(text) is some(key) { keys.push(key) }
  Set.of(keys).into_list()
}

fn parts_words(c: Char) -> Bool { c == ' ' or unicode.is_punctuation_or_symbol(c) }

// Any of those words may really be part of the name, so there's a key for each way to trim them.
fn without_forms_at_ends(words: [Str]) -> List<Text> {
  starts_with_form = words.first() is some(first) and legal_forms.has(first)
  starts: List<Int> = if starts_with_form { [0, 1] } else { [0] }
  var keys = List<Text>()
  for end in possible_ends(words) {
    for start in starts {
      if start < end { keys.push(words[start..end].join("")) }
    }
  }

  keys
}

// A name may end after its last word, or before any of the last three legal forms that close it, as
// in Co. (Pvt.) Ltd. With more, names that were built for it could use up the server's memory.
fn possible_ends(words: [Str]) -> List<Int> {
  var ends: List<Int> = [words.size]
  for at in reverse 0..words.size {
    if ends.any(end => legal_forms.has(words[at..end].join(""))) { ends.push(at) }
    if ends.size > 3 { break }
  }

  ends
}

// Returns none if that leaves nothing. A full stop may be inside a legal form, as in S.p.A., or
// between two, as in Pvt.Ltd.
fn without_forms_anywhere(text: Str) -> Text? {
  key = unicode
    .split_where(text, c => c != '.' and parts_words(c))
    .filter(word => not legal_forms.has(word.replace(".", "")))
    .flat_map(word => word.split('.').list())
    .filter(part => not legal_forms.has(part))
    .join("")
  if key.is_empty() { none } else { key }
}
