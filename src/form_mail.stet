// The mail that sends a business to its form. It has nothing that a supplier typed, so nobody can
// use it to write to a stranger in the brand's name, and it doesn't say who named them.
import email { Email }
import error
import json { Json }
import smtp
import server/backend { Tx }
import server/jobs
import server/mail
import server/rules
import ./mail_settings { Mailer }
import ./state { database, State }

// One that an earlier release queued has no id.
data Letter { to: Email, is_reminder: Bool = false, id: Text = "" }
Letter is Json { is_saved = true }

data Letters {}

Letters is jobs.Queue {
  name = "form-letters"
  Value = Letter
}

// This lifts any hold on the address.
pub fn ask(edit db: State, edit tx: Tx, to: Email) {
  queue(edit db, edit tx, to, is_reminder: false)
}

pub fn remind(edit db: State, edit tx: Tx, to: Email) {
  queue(edit db, edit tx, to, is_reminder: true)
}

pub fn hold(edit db: State, address: Email) { db.mailings.put("{address}", :held) }

// The mail goes once this change is saved, and not at all if it's refused. The people who cause
// mail take turns, so one who names hundreds of sources doesn't hold up the others.
fn queue(edit db: State, edit tx: Tx, to: Email, is_reminder: Bool) {
  letter = Letter { to, is_reminder, id: tx.new_id() }
  db.mailings.put("{to}", :sent(letter.id))
  db.failed_mail.remove("{to}")
  Letters {}.add(edit tx, copy tx.user_id, letter)
}

// Sends the mail until the server stops. `account_mail` logs what's wrong with the settings.
pub fn send_queued() {
  (mailer, site_url) = (mail_settings.mailer(), mail_settings.site_url()) catch _ { return }
  Letters {}.run_calls(database, :one_peer, job => send(mailer, site_url, job))
}

fn send(mailer: Mailer, site_url: Href, job: jobs.Job<Letter>) {
  letter = job.value

  // The queue doesn't say when it gives up, and a try that times out can save nothing afterwards.
  if job.is_last_try { mark(letter, has_failed: true) }
  brand = database.state().brand_name else "A clothing brand"
  address = smtp.Address.parse("{letter.to}") else {
    mark(letter, has_failed: true)
    fail jobs.give_up(error.other("bad address"))
  }

  domain = mailer.sender.as_str().cut_last('@').1 else panic("an address has a domain")
  message = smtp.Mail {
    sender: smtp.Mailbox { name: brand, address: mailer.sender },
    to: [smtp.Mailbox { name: "", address }],
    subject: "{if letter.is_reminder { "Reminder: " } else { "" }}{brand} asks who supplies your materials",
    text: text_of(letter, brand, "{site_url}/form?new=true"),

    // It's the same at every try, so that a mailbox can hide a second copy.
    message_id: "{job.idempotency_key}@{domain}",
  }

  // A refusal that may be for a sending limit is tried again, but the brand is told meanwhile.
  sent = mail.send(mailer.relay, message, mail.Options {})
  if sent is :accepted(_) | :rejected(_) { mark(letter, has_failed: sent is :rejected(_)) }
  jobs.require_sent(mail.verdict(sent))
}

// Only the latest letter to an address says whether its mail has failed.
fn mark(letter: Letter, has_failed: Bool) {
  address: Text = "{letter.to}"
  if database.state().failed_mail.has(address) == has_failed { return }
  database.change(rules.no_caller(), (db, tx) => {
    if (db.mailings.get(address) else :sent("")) != :sent(letter.id) { return }
    if has_failed { db.failed_mail.put(address, tx.now) } else { db.failed_mail.remove(address) }
  })
}

fn text_of(letter: Letter, brand: Str, link: Href) -> Text {
  """
    {brand} is mapping its supply chain, and your business has been named as part of it.

    Please say which materials you buy and who supplies them, or that you're their origin:

    {link}

    Create an account or sign in there with this address, {letter.to}, and your form will open.
    Only {brand} sees your answer.

    """
}
