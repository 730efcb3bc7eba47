// The answers and the calls that scenes share. Most businesses go by one short name, which is also
// their contact's.
import calls { Edit, ExportCall, Seen }
import email { Email }
import server/scenarios { Checkpoint, OutgoingCall, TestClient, wait }
import ../share/answer { Answer, Material, Source }
import ../share/chain { Business, Chain }
import ../share/place { typed_place, TypedPlace }
import ../share/rankings
import ./account_helpers { joined, signed_in }
import ./brand
import ./contacts
import ./duplicates
import ./factories
import ./forms
import ./mapping
import ./on_behalf
import ./placing

// ## Addresses and answers

pub fn email_of(address: Str) -> Email { Email.read(address) else panic("that's an address") }

pub fn address_of(name: Str) -> Email { email_of("{name}@example.com") }

pub fn origin(name: Str, at: Str = "") -> Answer {
  Answer { name, place: typed_place(at), supply: :origin }
}

// Each inner list has the names of one material's sources, which may be as in "mill in Erode,
// India".
pub fn buying(name: Str, materials: List<List<Text>>, at: Str = "") -> Answer {
  var listed = List<Material>()
  for row, names in materials {
    sources = List.filled_by(names.size, column => {
      (source, said) = names[column].cut_text(" in ")
      Source {
        id: row * 100 + column,
        name: source,
        address: address_of(source),
        place: typed_place(said else ""),
      }
    })

    listed.push(Material { id: row, name: "Material {row + 1}", sources })
  }

  Answer { name, place: typed_place(at), supply: :buys(listed) }
}

// ## What a supplier does

pub fn saved_answer(contact: TestClient) -> Answer? {
  :open(form) = contact.send(Server.forms.mine()) else return none
  form.answer
}

// The call that a contact's page would make, if it were up to date.
pub fn answering_call(contact: TestClient, answer: Answer) -> ExportCall<Answer?> {
  Server.forms.answer(Edit.of(saved_answer(contact), some(answer)))
}

pub fn submit(contact: TestClient, answer: Answer) {
  _ = contact.send(answering_call(contact, answer))
}

// Has a business's contact join and answer.
pub fn answered(name: Str, materials: List<List<Text>>, at: Str = "") -> ignorable TestClient {
  contact = joined(name)
  submit(contact, if materials.is_empty() { origin(name, at) } else { buying(name, materials, at) })
  contact
}

// Saves the row that the old form would have.
pub fn answer_old_form(name: Str, location: Str) {
  submit(joined(name), Answer { name, location, supply: :origin })
}

// Waits for the mail to go, and returns what has been sent to `name` about their form.
pub fn letters_to(name: Str, since: Checkpoint) -> List<OutgoingCall> {
  wait(10s)
  since.outgoing_calls("MAIL {name}@example.com").filter(it => it.contains("/form"))
}

// ## What the brand sees

pub fn whole_chain(staff: TestClient) -> Chain { staff.send(Server.mapping.whole_chain()) }

pub fn id_of(staff: TestClient, name: Str) -> Text {
  whole_chain(staff).businesses.first_where(it => it.name == name)?.id
    else panic("{name} isn't in the chain")
}

pub fn business_at(staff: TestClient, address: Str) -> Business {
  whole_chain(staff).businesses.first_where(it => it.address == address)
    else panic("{address} isn't in the chain")
}

// Each supplier that could stop a factory, with the factories that it would.
pub fn risks(admin: TestClient) -> List<Text> {
  chain = whole_chain(admin)
  rankings.risks(chain).map(risk => {
    "{chain.businesses[risk.position].name} stops {risk.factories.map(it => chain.businesses[it].name).join(", ")}"
  })
}

// ## What the brand does

// Names the brand, adds its factories, and returns its admin.
pub fn brand_with(factory_names: List<Text>) -> TestClient {
  admin = signed_in("admin")
  _ = admin.send(Server.brand.rename(Edit.of(admin.send(Server.brand.name()), some("Heron"))))
  for name in factory_names { admin.send(Server.factories.add(name, address_of(name))) }
  admin
}

// The call that the brand's page would make for a business that hasn't answered.
pub fn first_answer_call(id: Str, answer: Answer) -> ExportCall<Answer?> {
  Server.on_behalf.answer(id, Edit.of(none, some(answer)))
}

// The call that it would make for any business, if it were up to date.
pub fn entering_call(staff: TestClient, id: Str, answer: Answer) -> ExportCall<Answer?> {
  Server.on_behalf.answer(id, Edit.of(staff.send(Server.on_behalf.form(id)).answer, some(answer)))
}

pub fn enter_answer(staff: TestClient, id: Str, answer: Answer) {
  _ = staff.send(entering_call(staff, id, answer))
}

// `from` and `to` are the contacts' short names.
pub fn change_contact(staff: TestClient, from: Str, to: Str) {
  business = business_at(staff, "{address_of(from)}")
  staff.send(Server.contacts.change(business.id, Seen.of(business.address), address_of(to)))
}

// `name` is the duplicate's short name.
pub fn separating(id: Str, name: Str) -> ExportCall<()> {
  Server.duplicates.separate(id, Seen.of(Text("{address_of(name)}")))
}

// The call that the brand's page would make for a business that has no setting yet.
pub fn placing_call(id: Str, place: Str) -> ExportCall<TypedPlace> {
  Server.placing.set(id, Edit.of(TypedPlace {}, typed_place(place)))
}
