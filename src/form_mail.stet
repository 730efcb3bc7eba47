// The mail that sends a business to its form. It has nothing that a supplier typed, so nobody can
// use it to write to a stranger in the brand's name, and it doesn't say who named them.
import email { Email }
import error
import json { Json }
import smtp
import server/backend { Tx }
import server/jobs
import server/mail
import ./mail_settings { Mailer }
import ./state { database, State }

data Letter { to: Email, is_reminder: Bool = false }
Letter is Json { is_saved = true }

data Letters {}

Letters is jobs.Queue {
  name = "form-letters"
  Value = Letter
}

// This lifts any hold on the address.
pub fn ask(edit db: State, edit tx: Tx, to: Email) { queue(edit db, edit tx, Letter { to }) }

pub fn remind(edit db: State, edit tx: Tx, to: Email) {
  queue(edit db, edit tx, Letter { to, is_reminder: true })
}

pub fn hold(edit db: State, address: Email) { db.mailings.put("{address}", :held) }

// The mail goes once this change is saved, and not at all if it's refused. The people who cause
// mail take turns, so one who names hundreds of sources doesn't hold up the others.
fn queue(edit db: State, edit tx: Tx, letter: Letter) {
  db.mailings.put("{letter.to}", :sent)
  Letters {}.add(edit tx, copy tx.user_id, letter)
}

// Sends the mail until the server stops. `account_mail` logs what's wrong with the settings.
pub fn send_queued() {
  (mailer, site_url) = (mail_settings.mailer(), mail_settings.site_url()) catch _ { return }
  Letters {}.run_calls(database, :one_peer, job => send(mailer, site_url, job))
}

fn send(mailer: Mailer, site_url: Href, job: jobs.Job<Letter>) {
  letter = job.value
  brand = database.state().brand_name else "A clothing brand"
  address = smtp.Address.parse("{letter.to}") else fail jobs.give_up(error.other("bad address"))
  message = smtp.Mail {
    sender: smtp.Mailbox { name: brand, address: mailer.sender },
    to: [smtp.Mailbox { name: "", address }],
    subject: "{if letter.is_reminder { "Reminder: " } else { "" }}{brand} asks who supplies your materials",
    text: text_of(letter, brand, "{site_url}/form?new=true"),
  }

  jobs.require_sent(mail.try_send_smtp(mailer.relay, job.idempotency_key, message))
}

fn text_of(letter: Letter, brand: Str, link: Href) -> Text {
  """
    {brand} is mapping its supply chain, and your business has been named as part of it.

    Please say which materials you buy and who supplies them, or that you're their origin:

    {link}

    Create an account or sign in there with this address, {letter.to}, and your form will open.
    Only {brand} sees your answer.

    """
}
