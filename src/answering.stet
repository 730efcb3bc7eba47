// Checks an answer and saves it, whether it comes from the supplier or from the brand.
import calls { Edit }
import email { Email }
import server/backend { Staff, Tx }
import server/private_rows { Private }
import ../share/answer { Answer, Material, Source }
import ../share/names
import ../share/names { BusinessName }
import ./form_mail
import ./holds
import ./loops
import ./field_checks
import ./state { Entry, Reply, State }

// Each new address is sent mail in the brand's name, so a form can't go on naming them for ever.
pub const max_addresses_named = 400

// Returns the answer as it was saved. `earlier` is the reply that it replaces. State.invariants
// refuses a loop, but a caller looks for one first, since what it may say depends on who is asking.
pub fn save(edit db: State, edit tx: Tx, id: Str, earlier: Reply?, typed: Edit<Answer?>) -> Answer {
  claim if checked(earlier, typed) fails refusal { fails refusal }
  claim if checked(earlier, typed) returns (answer, _) { succeeds and result == answer }
  claim if succeeds { db.reply_of(id)?.answer == result }
  claim if succeeds { db.reply_of(id)?.author_id == tx.user_id }
  claim every other: Text {
    if other != id { db.replies.row(other) == (old db).replies.row(other) }
  }

  (answer, ever_named) = checked(earlier, typed)
  first_named = ever_named.filter(address => not (earlier?.ever_named else []).has(address))
  allowed = if state.is_by_brand(tx) {
    first_named
  } else {
    holds.count_naming(edit db, tx.now, id, first_named)
  }

  for source in answer.sources() {
    if db.business_at("{source.address}") is not none { continue }
    _ = add_business(edit db, edit tx, source.name, source.address)
    if allowed.has(source.address) { form_mail.ask(edit db, edit tx, source.address) }
  }

  reply = Reply { answer, author_id: tx.user_id, saved_at: tx.now, ever_named }
  db.replies.put(id, Private(id, reply))
  answer
}

// Returns the answer, and all the addresses that its form has ever named. This isn't given the
// State, so its refusals can't give anything away.
pub fn checked(earlier: Reply?, typed: Edit<Answer?>) -> (Answer, List<Email>) {
  var answer = typed.over(earlier?.answer.with_location_read())
    else fail calls.invalid("Fill in the form first.")
  if answer.place.country is not none { answer.location = "" }
  check_names(answer)
  check_places(answer)
  check_for_repeats(answer)
  (answer, all_addresses_named(earlier, answer))
}

// Puts a business in the directory, and returns its id. Its form is held until it's sent.
pub fn add_business(edit db: State, edit tx: Tx, name: BusinessName, address: Email) -> Text {
  id = tx.new_id()
  db.entries.insert(id, Private(id, Entry { address, name, asked_at: tx.now }))
  form_mail.hold(edit db, address)
  id
}

fn check_names(answer: Answer) {
  claim succeeds == answer.has_visible_names()

  field_checks.check_visible(answer.name, field: "answer.name")
  for row, material in answer.materials() {
    field_checks.check_visible(material.name, field: "answer.supply.buys[{row}].name")
    for column, source in material.sources {
      field_checks.check_visible(
        source.name,
        field: "answer.supply.buys[{row}].sources[{column}].name",
      )
    }
  }
}

fn check_places(answer: Answer) {
  field_checks.check_place(answer.place, field: "answer.place")
  for row, material in answer.materials() {
    for column, source in material.sources {
      field_checks.check_place(
        source.place,
        field: "answer.supply.buys[{row}].sources[{column}].place",
      )
    }
  }
}

// Either kind of repeat would misstate a risk. A material that's listed twice makes alternatives
// look essential, and a source that's listed twice looks like an alternative to itself.
fn check_for_repeats(answer: Answer) {
  var name_keys = Set<Text>(), material_ids = Set<Int>(), source_ids = Set<Int>()
  for row, material in answer.materials() {
    if not name_keys.add(names.key_of(material.name)) {
      fail calls.invalid(
        "You've listed this material already. Put all of its sources together.",
        field: "answer.supply.buys[{row}].name",
      )
    }

    var addresses = Set<Text>()
    for column, source in material.sources {
      if not addresses.add("{source.address}") {
        fail source_refusal(row, column, "You've listed this address for this material already.")
      }

      if not source_ids.add(source.id) { fail repeated_row() }
    }

    if not material_ids.add(material.id) { fail repeated_row() }
  }
}

fn repeated_row() -> calls.CallError {
  calls.invalid("Two of the form's rows got mixed up. Reload the page and try again.")
}

// This counts addresses whether or not they were already known, so the limit reveals nothing.
fn all_addresses_named(earlier: Reply?, answer: Answer) -> List<Email> {
  var addresses: List<Email> = earlier?.ever_named else []
  for source in answer.sources() {
    if not addresses.has(source.address) { addresses.push(source.address) }
  }

  if addresses.size > max_addresses_named {
    fail calls.invalid(
      "This form has named {max_addresses_named} addresses, and can't name any more."
    )
  }

  addresses
}

// This isn't given the State, so it can't say which source depends on the business. If it did, a
// supplier could try any number of guesses at its customers, ahead of one that's sure to be
// refused.
pub fn loop_refusal(answer: Answer, own_address: Email) -> calls.CallError {
  for row, material in answer.materials() {
    if material.sources.find_where(source => source.address == own_address) is some(column) {
      return source_refusal(row, column, own_source_message)
    }
  }

  calls.invalid(
    "That would make a supply loop, since one of these sources already depends on {answer.name}. Leave out any business that it supplies, directly or through others."
  )
}

// The brand sees the whole chain, so it's told which source leads into the loop. There was no loop
// before this answer, so that source leads back to the business that gave it.
pub fn loop_refusal_for_brand(
  _: Staff,
  db: State,
  answer: Answer,
  own_address: Email,
) -> calls.CallError {
  claim blames_first_to_loop(db, answer, own_address, result)

  (caught, listed) = (loops.caught(db), answer.materials())
  for row, material in listed {
    invariant every earlier in listed[..row] { are_innocent(db, earlier.sources, own_address) }

    for column, source in material.sources {
      invariant are_innocent(db, material.sources[..column], own_address)

      if source.address == own_address
          or (db.business_at("{source.address}") is some(id) and caught.has(id)) {
        prove is_first_to_loop(db, listed, own_address, row, column)
        return blame(answer, own_address, row, column)
      }
    }
  }

  panic("a new loop runs through one of the answer's sources")
}

fn blame(answer: Answer, own_address: Email, row: Int, column: Int) -> calls.CallError {
  source = answer.materials()[row].sources[column]
  if source.address == own_address { return source_refusal(row, column, own_source_message) }
  source_refusal(
    row,
    column,
    "That would make a supply loop, since {source.name} already depends on {answer.name}.",
  )
}

// The brand is never told to drop a source that has no part in the loop.
pub spec fn blames_first_to_loop(
  db: State,
  answer: Answer,
  own_address: Email,
  refusal: calls.CallError,
) -> Bool {
  listed = answer.materials()
  any row in 0..listed.size {
    any column in 0..listed[row].sources.size {
      is_first_to_loop(db, listed, own_address, row, column)
        and refusal == blame(answer, own_address, row, column)
    }
  }
}

spec fn is_first_to_loop(
  db: State,
  listed: [Material],
  own_address: Email,
  row: Int,
  column: Int,
) -> Bool {
  leads_to_loop(db, listed[row].sources[column], own_address)
    and are_innocent(db, listed[row].sources[..column], own_address)
    and every earlier in listed[..row] { are_innocent(db, earlier.sources, own_address) }
}

spec fn leads_to_loop(db: State, source: Source, own_address: Email) -> Bool {
  source.address == own_address or any id: Text {
    db.stands_for(source.address.text(), id) and loops.is_caught(db, id)
  }
}

spec fn are_innocent(db: State, sources: [Source], own_address: Email) -> Bool {
  every source in sources { not leads_to_loop(db, source, own_address) }
}

const own_source_message = "A business can't be its own source. Leave out what it makes itself."

fn source_refusal(row: Int, column: Int, message: Str) -> calls.CallError {
  calls.invalid(message, field: "answer.supply.buys[{row}].sources[{column}].address")
}
