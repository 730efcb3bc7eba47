import random
import ../share/chain { Business, Duplicate, Material, Source, business }
import ../share/names { characters_in }

fn at(name: Str, address: Str) -> Business { Business { ..business(name), address } }

fn suggestions_for(businesses: List<Business>) -> List<Suggestion> {
  chain = Chain { businesses }
  in_chain(chain, business_names.shown_in(chain))
}

fn summary(businesses: List<Business>) -> List<Text> {
  suggestions_for(businesses).map(it => "{it.ids.join(" / ")}: {it.likeness.name}")
}

test "a name is the same whatever its case, punctuation or legal form" {
  expect keys_of(each("Indus Mill", "THE INDUS-MILL (Pvt.) Ltd", "Indus Mill, S.p.A."))
    .has("indusmill")
  expect are_suggested("Indus Mill Pvt.Ltd. Unit 2", "Indus Mill S.p.A., Unit 2")
  expect not are_suggested("Indus Dyes", "Indus Mill")
}

test keys_of {
  "Co-op Mill"      => ["coopmill", "opmill"]
  "Ravi Mills S/A"  => ["ravimillssa", "ravimills"]
  "Ravi S.A. Mills" => ["ravisamills", "ravimills"]
  "Ravi S/A Mills"  => ["ravisamills"]
}

test "a pair is suggested once, for its name or else its domain" {
  expect summary([at("Mill Ltd", "a@mill.pk"), at("Mill", "b@mill.pk"), at("Exports", "c@mill.pk")])
    == ["Mill / Mill Ltd: name", "Exports / Mill: domain", "Exports / Mill Ltd: domain"]
}

test "what a customer calls a source counts as its name" {
  materials = [Material { name: "Yarn", sources: [Source { position: 0, named_as: "Mill" }] }]
  customer = Business { ..business("Weaver"), materials }
  expect summary([business("Holdings"), business("Mill"), customer]) == ["Holdings / Mill: name"]
}

test "sharing a mail provider isn't a likeness" {
  (count, domain) = (each(2, 6), each("gmail.com", "yahoo.co.in"))
  expect summary(List.filled_by(count, i => at("Farm {i}", "{i}@{domain}"))).is_empty()
}

test "five that are alike are suggested in pairs, and six as one, ahead of any pair among them" {
  farms = List.filled_by(6, i => at("F{i}", "{i}@post.example"))
  expect summary(farms[..5]).size == 10
  expect summary(farms) == ["F0 / F1 / F2 / F3 / F4 / F5: domain"]
  expect summary(farms[..5] + [at("F4 Ltd", "ltd@post.example")])
    == ["F0 / F1 / F2 / F3 / F4 / F4 Ltd: domain", "F4 / F4 Ltd: name"]
}

test "one mill is suggested however its name was punctuated" {
  (first, second) = each(
    ("Khan's Mill", "Khan’s Mill"),
    ("Indus Mill", "Indus Mill Pvt.Ltd."),
    ("Indus Spinning-Weaving", "Indus Spinning/Weaving"),
    ("Indus Mill", "Indus\u{a0}Mill\u{200b}"),
  )

  expect summary([at(first, "a@mill.pk"), at(second, "b@exports.pk")]).size == 1
}

fn are_suggested(first: Str, second: Str) -> Bool {
  not summary([at(first, "a@mill.pk"), at(second, "b@exports.pk")]).is_empty()
}

test are_suggested {
  "Erode Co-operative Spinning Mills", "Erode Cooperative Spinning Mills" => true
  "Vicunha S/A", "Vicunha S.A."                    => true
  "Acme S. A.", "Acme SA"                          => true
  "DENİZLİ İPLİK", "Denizli İplik"                 => true
  "Bossa A.Ş.", "Bossa"                            => true
  "Ravi Mills LLP", "Ravi Mills"                   => true
  "Kaveri Mills Pvt. Ltd.", "KAVERI MILLS"         => true
  "Ravi Mills", "The Ravi Mills & Co. (Pvt.) Ltd." => true
  "Ravi Mills", "Ravi S.A. Mills"                  => true
  "Ravi Mills", "Ravi Mills S/A"                   => true
  "Ravi Mills", "Ravi S/A Mills"                   => false
  "Ravi Mills", "Ravi Mills BV"                    => false
  "Ravi Mills", "Rávi Mills"                       => false
  "Ravi Mills", "Ravi Dyeing"                      => false
}

test "no punctuation mark, blank or unseen character in Unicode tells two names apart" {
  for c in characters_in(each("P", "Z", "Cc", "Default_Ignorable_Code_Point")) {
    expect keys_of("{c}Indus{c}Mill{c} Pvt{c} Ltd{c}").has("indusmill")
  }
}

// Most of these make a legal form, alone or with a neighbor, if they're parted in the right way.
const syllables: List<Text> = ["co", "op", "s", "p", "a", "ş", "the", "ltd", "ll", "mill", "erode"]
const partings: List<Text> = ["", "", " ", "-", ".", ". ", "/", "'", ", ", " & ", ") ("]

const endings: List<Text> = [
  "", " Ltd", " (Pvt.) Ltd.", " LLP", " L.L.P.", " A.Ş.", " A. Ş.", ", S/A", " S. p. A.",
  " & Co. (Pvt) Ltd",
]

type Syllables = List<u8> where 1 <= it.size <= 6

fn any_of(texts: [Text], edit rng: random.Rng) -> Text { texts[rng.below(texts.size)] }

fn any_spelling(name: Syllables, edit rng: random.Rng) -> Text {
  var spelling = any_of(partings, edit rng)
  for number in name {
    syllable = syllables[number % syllables.size]
    spelling += any_of([syllable, unicode.upper(syllable)], edit rng) + any_of(partings, edit rng)
  }

  spelling
}

test "two spellings are suggested however they're parted, and with any legal form" (
  name: Syllables,
  seed: u32,
) {
  var rng = random.new(seed)
  (first, second) = (any_spelling(name, edit rng), any_spelling(name, edit rng))
  expect are_suggested(first, second)
  expect are_suggested(first + any_of(endings, edit rng), "The {second}{any_of(endings, edit rng)}")
  expect not are_suggested("{first} Spinning", "{second} Dyeing")
}

test "a name that's only a legal form, or only signs, is suggested with its like and no other" {
  expect are_suggested("The Company", "THE-COMPANY") and are_suggested("?", "??")
  expect not are_suggested("Ltd", each("Inc", "?"))
}

test "a name that's full of legal forms still has few keys" {
  forms = "co ".repeat(13)
  expect keys_of("{forms}x {forms}").size <= 9 and are_suggested("{forms}x {forms}", "X")
}

test "six or more spellings of one name are one suggestion, whichever of them match exactly" {
  spellings: List<Text> = ["Co-op Mill Ltd", "Coop Mill Ltd", "Coop Mill", "Co-op Mill"]
  businesses = List.filled_by(each(6, 13), i => Business {
    ..at(spellings[i % 4], "{i}@gmail.com"),
    id: "{i}",
  })

  expect suggestions_for(businesses).map(it => it.ids.size) == [businesses.size]
}

type Choice = Int where 0 <= it <= 2

test "a merge never hides that either of the two looks like a third" (
  first: (Choice, Choice),
  second: (Choice, Choice),
  third: (Choice, Choice),
) {
  (duplicate, kept, other) = (listed("a", first), listed("b", second), listed("c", third))
  was_suggested = suggestions_for([duplicate, kept, other]).any(it => it.ids.has("c"))
  duplicates = [Duplicate { id: duplicate.id, name: duplicate.name, address: duplicate.address }]
  expect summary([Business { ..kept, duplicates }, other]).size == if was_suggested { 1 } else { 0 }
}

fn listed(id: Str, choices: (Choice, Choice)) -> Business {
  Business { ..at("Mill {choices.0}", "{id}@mill{choices.1}.pk"), id }
}

type Crowd = List<(Choice, Choice)> where it.size <= 16

test "however many look alike, two are suggested together just when they share a name or a domain" (
  crowd: Crowd,
) {
  businesses = List.filled_by(crowd.size, i => listed("b{i}", crowd[i]))
  suggested = suggestions_for(businesses).map(it => copy it.ids)
  expect Set.of(suggested).size == suggested.size
  for i, first in crowd {
    for j, second in crowd[..i] {
      expect suggested.any(ids => ids.has("b{i}") and ids.has("b{j}"))
        == (first.0 == second.0 or first.1 == second.1)
    }
  }
}
