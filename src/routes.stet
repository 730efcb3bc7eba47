// The server's routes.
import server/backend
import server/http
import ./account
import ./account_mail
import ./brand
import ./contacts
import ./duplicates
import ./factories
import ./form_mail
import ./forms
import ./holds
import ./mapping
import ./on_behalf
import ./people
import ./placing
import ./reminders
import ./reset
import ./separations
import ./state { database }

pub fn config() -> http.Config {
  http.Config {
    logged_params: ["id"],  // The log shows each mutation's id, so it mustn't be a secret.
  }
}

// A file's add_routes serves its queries and mutations.
pub fn add(edit router: backend.Router) {
  account.add_routes(edit router)
  brand.add_routes(edit router)
  contacts.add_routes(edit router)
  duplicates.add_routes(edit router)
  factories.add_routes(edit router)
  forms.add_routes(edit router)
  holds.add_routes(edit router)
  mapping.add_routes(edit router)
  on_behalf.add_routes(edit router)
  people.add_routes(edit router)
  placing.add_routes(edit router)
  reminders.add_routes(edit router)
  reset.add_routes(edit router)
  separations.add_routes(edit router)
  backend.add_sign_out(edit router, database)
  router.background(() => account_mail.send_codes(database))
  router.background(() => account_mail.send_links(database))
  router.background(() => form_mail.send_queued())
}

// Says who sent each request.
pub fn identify(request: backend.Credentials) -> backend.Identity {
  backend.identify(request, database.members())
}
