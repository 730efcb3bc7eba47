// What the scenes share. A business goes by one short name, which is also its contact's.
import calls { Edit, ExportCall, Seen }
import email { Email }
import server/scenarios { TestClient }
import ../share/answer { Answer, Material, Source }
import ./account { joined, signed_in }
import ./brand
import ./duplicates
import ./factories
import ./forms
import ./mapping

pub fn address_of(name: Str) -> Email {
  Email.read("{name}@example.com") else panic("that's an address")
}

pub fn origin(name: Str) -> Answer { Answer { name, supply: :origin } }

// Each inner list has the names of one material's sources.
pub fn buying(name: Str, materials: List<List<Text>>) -> Answer {
  var listed = List<Material>()
  for row, names in materials {
    sources = List.filled_by(names.size, column => Source {
      id: row * 100 + column,
      name: names[column],
      address: address_of(names[column]),
    })

    listed.push(Material { id: row, name: "Material {row + 1}", sources })
  }

  Answer { name, supply: :buys(listed) }
}

// Names the brand, adds its factories, and returns its admin.
pub fn brand_with(factory_names: List<Text>) -> TestClient {
  admin = signed_in("admin")
  _ = admin.send(Server.brand.rename(Edit.of(admin.send(Server.brand.name()), some("Heron"))))
  for name in factory_names { admin.send(Server.factories.add(name, address_of(name))) }
  admin
}

pub fn id_of(staff: TestClient, name: Str) -> Text {
  businesses = staff.send(Server.mapping.whole_chain()).businesses
  businesses.first_where(it => it.name == name)?.id else panic("{name} isn't in the chain")
}

// `name` is the duplicate's short name.
pub fn separating(id: Str, name: Str) -> ExportCall<()> {
  Server.duplicates.separate(id, Seen.of(Text("{address_of(name)}")))
}

pub fn saved_answer(contact: TestClient) -> Answer? {
  :open(form) = contact.send(Server.forms.mine()) else return none
  form.answer
}

// The call that a contact's page would make, if it were up to date.
pub fn answering_call(contact: TestClient, answer: Answer) -> ExportCall<Answer?> {
  Server.forms.answer(Edit.of(saved_answer(contact), some(answer)))
}

pub fn submit(contact: TestClient, answer: Answer) {
  _ = contact.send(answering_call(contact, answer))
}

// Has a business's contact join and answer.
pub fn answered(name: Str, materials: List<List<Text>>) -> ignorable TestClient {
  contact = joined(name)
  submit(contact, if materials.is_empty() { origin(name) } else { buying(name, materials) })
  contact
}
