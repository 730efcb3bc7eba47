// What the scenes share. A business goes by one short name, which is also its contact's.
import calls { Edit, ExportCall, Seen }
import email { Email }
import server/scenarios { Checkpoint, OutgoingCall, TestClient, wait }
import ../share/answer { Answer, Material, Source }
import ../share/place { typed_place, TypedPlace }
import ../share/rankings
import ./account_helpers { joined, signed_in }
import ./brand
import ./duplicates
import ./factories
import ./forms
import ./mapping
import ./placing

pub fn address_of(name: Str) -> Email {
  Email.read("{name}@example.com") else panic("that's an address")
}

pub fn origin(name: Str, at: Str = "") -> Answer {
  Answer { name, place: typed_place(at), supply: :origin }
}

// Each inner list has the names of one material's sources, which may be as in "mill in Erode,
// India".
pub fn buying(name: Str, materials: List<List<Text>>, at: Str = "") -> Answer {
  var listed = List<Material>()
  for row, names in materials {
    sources = List.filled_by(names.size, column => {
      (source, said) = names[column].cut_text(" in ")
      Source {
        id: row * 100 + column,
        name: source,
        address: address_of(source),
        place: typed_place(said else ""),
      }
    })

    listed.push(Material { id: row, name: "Material {row + 1}", sources })
  }

  Answer { name, place: typed_place(at), supply: :buys(listed) }
}

// Names the brand, adds its factories, and returns its admin.
pub fn brand_with(factory_names: List<Text>) -> TestClient {
  admin = signed_in("admin")
  _ = admin.send(Server.brand.rename(Edit.of(admin.send(Server.brand.name()), some("Heron"))))
  for name in factory_names { admin.send(Server.factories.add(name, address_of(name))) }
  admin
}

pub fn id_of(staff: TestClient, name: Str) -> Text {
  businesses = staff.send(Server.mapping.whole_chain()).businesses
  businesses.first_where(it => it.name == name)?.id else panic("{name} isn't in the chain")
}

// `name` is the duplicate's short name.
pub fn separating(id: Str, name: Str) -> ExportCall<()> {
  Server.duplicates.separate(id, Seen.of(Text("{address_of(name)}")))
}

// The call that the brand's page would make for a business that has no setting yet.
pub fn placing_call(id: Str, place: Str) -> ExportCall<TypedPlace> {
  Server.placing.set(id, Edit.of(TypedPlace {}, typed_place(place)))
}

pub fn saved_answer(contact: TestClient) -> Answer? {
  :open(form) = contact.send(Server.forms.mine()) else return none
  form.answer
}

// The call that a contact's page would make, if it were up to date.
pub fn answering_call(contact: TestClient, answer: Answer) -> ExportCall<Answer?> {
  Server.forms.answer(Edit.of(saved_answer(contact), some(answer)))
}

pub fn submit(contact: TestClient, answer: Answer) {
  _ = contact.send(answering_call(contact, answer))
}

// Has a business's contact join and answer.
pub fn answered(name: Str, materials: List<List<Text>>, at: Str = "") -> ignorable TestClient {
  contact = joined(name)
  submit(contact, if materials.is_empty() { origin(name, at) } else { buying(name, materials, at) })
  contact
}

// Saves the row that the old form would have.
pub fn answer_old_form(name: Str, location: Str) {
  submit(joined(name), Answer { name, location, supply: :origin })
}

// Waits for the mail to go, and returns what has been sent to `name` about their form.
pub fn letters_to(name: Str, since: Checkpoint) -> List<OutgoingCall> {
  wait(10s)
  since.outgoing_calls("MAIL {name}@example.com").filter(it => it.contains("/form"))
}

// Each supplier that could stop a factory, with the factories that it would.
pub fn risks(admin: TestClient) -> List<Text> {
  chain = admin.send(Server.mapping.whole_chain())
  rankings.risks(chain).map(risk => {
    "{chain.businesses[risk.position].name} stops {risk.factories.map(it => chain.businesses[it].name).join(", ")}"
  })
}
