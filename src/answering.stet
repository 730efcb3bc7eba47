// Checks an answer and saves it, whether it comes from the supplier or from the brand.
import calls { Edit }
import email { Email }
import server/backend { Tx }
import server/private_rows { Private }
import ../share/answer { Answer }
import ../share/names
import ../share/names { BusinessName }
import ./form_mail
import ./loops
import ./naming
import ./state { Entry, Reply, State }

// Each new address is sent mail in the brand's name, so a form can't go on naming them for ever.
pub const max_addresses_named = 400

// Returns the answer as it was saved. `earlier` is the reply that it replaces.
pub fn save(edit db: State, edit tx: Tx, id: Str, earlier: Reply?, typed: Edit<Answer?>) -> Answer {
  answer = typed.over(earlier?.answer) else fail calls.invalid("Fill in the form first.")
  check_names(answer)
  check_for_repeats(answer)
  ever_named = all_addresses_named(earlier, answer)
  for source in answer.sources() {
    if db.business_at("{source.address}") is none {
      _ = add_business(edit db, edit tx, source.name, source.address)
    }
  }

  reply = Reply { answer, author_id: tx.user_id, saved_at: tx.now, ever_named }
  db.replies.put(id, Private(id, reply))
  check_for_loops(db, id, answer)
  answer
}

// Puts a business in the directory, sends it the form, and returns its id.
pub fn add_business(edit db: State, edit tx: Tx, name: BusinessName, address: Email) -> Text {
  id = tx.new_id()
  db.entries.insert(id, Private(id, Entry { address, name, asked_at: tx.now }))
  form_mail.ask(edit tx, id, address)
  id
}

fn check_names(answer: Answer) {
  claim succeeds == answer.has_visible_names()

  naming.check_visible(answer.name, field: "answer.name")
  for row, material in answer.materials() {
    naming.check_visible(material.name, field: "answer.supply.buys[{row}].name")
    for column, source in material.sources {
      naming.check_visible(source.name, field: "answer.supply.buys[{row}].sources[{column}].name")
    }
  }
}

// Either kind of repeat would misstate a risk. A material that's listed twice makes alternatives
// look essential, and a source that's listed twice looks like an alternative to itself.
fn check_for_repeats(answer: Answer) {
  var name_keys = Set<Text>(), material_ids = Set<Int>(), source_ids = Set<Int>()
  for row, material in answer.materials() {
    if not name_keys.add(names.key_of(material.name)) {
      fail calls.invalid(
        "You've listed this material already. Put all of its sources together.",
        field: "answer.supply.buys[{row}].name",
      )
    }

    var addresses = Set<Text>()
    for column, source in material.sources {
      if not addresses.add("{source.address}") {
        fail source_refusal(row, column, "You've listed this address for this material already.")
      }

      if not source_ids.add(source.id) { fail repeated_row() }
    }

    if not material_ids.add(material.id) { fail repeated_row() }
  }
}

fn repeated_row() -> calls.CallError {
  calls.invalid("Two of the form's rows got mixed up. Reload the page and try again.")
}

// This counts addresses whether or not they were already known, so the limit reveals nothing.
fn all_addresses_named(earlier: Reply?, answer: Answer) -> List<Email> {
  var addresses: List<Email> = earlier?.ever_named else []
  for source in answer.sources() {
    if not addresses.has(source.address) { addresses.push(source.address) }
  }

  if addresses.size > max_addresses_named {
    fail calls.invalid(
      "This form has named {max_addresses_named} addresses, and can't name any more."
    )
  }

  addresses
}

// There was no loop before this answer, so any source that's caught in one leads back to `id`.
fn check_for_loops(db: State, id: Str, answer: Answer) {
  caught = loops.caught(db)
  for row, material in answer.materials() {
    for column, source in material.sources {
      // An address that was merged into this business gets the usual refusal, which hides the
      // merge.
      if db.entry_at("{source.address}") == id {
        fail source_refusal(
          row,
          column,
          "A business can't be its own source. Leave out what it makes itself.",
        )
      }

      if db.business_at("{source.address}") is some(source_id) and caught.has(source_id) {
        fail source_refusal(
          row,
          column,
          "That would make a supply loop, since {source.name} already depends on {answer.name}.",
        )
      }
    }
  }
}

fn source_refusal(row: Int, column: Int, message: Str) -> calls.CallError {
  calls.invalid(message, field: "answer.supply.buys[{row}].sources[{column}].address")
}
