// What the brand can do about one business.
import calls
import icons { Icon }
import widgets/dialog
import widgets/menus
import ../../share/chain { Business, Chain }
import ../../src/contacts
import ../../src/factories
import ./layout { Field }
import ./merge_dialog { MergeDialog }
import ./reminder { Reminder }

pub view BusinessActions(chain: Chain, business: Business) {
  var is_merging = false
  var is_changing_contact = false

  action remove_factory() {
    skip if running

    detail = "Its answer is kept. It leaves the map, and so do any suppliers that only it leads to."
    question: Text = "Remove {business.name} from your factories?"
    if await dialog.confirm(question, detail, accept: "Remove", is_destructive: true) {
      await Server.factories.remove(business.id)
    }
  }

  <div class="row">
    <Reminder business={business}/>
    <a class="button" href="/businesses/{business.id}/answer">
      if business.answered_at is none { "Enter its answer" } else { "Edit its answer" }
    </a>
    <menus.Menu aria-label="More" class="icon">
      view label() { <Icon name={icons.ellipsis}/> }
      <menus.MenuItem on.click={@is_changing_contact = true}>"Change its contact…"</menus.MenuItem>
      <menus.MenuItem on.click={@is_merging = true}>"Merge with a duplicate…"</menus.MenuItem>
      if business.is_factory {
        <menus.MenuItem on.click={remove_factory()}>"Remove from your factories…"</menus.MenuItem>
      }
    </menus.Menu>
  </div>
  if @is_changing_contact {
    <ContactDialog business={business} on.close={@is_changing_contact = false}/>
  }
  if @is_merging {
    <MergeDialog candidates={chain.businesses} business={business} on.close={@is_merging = false}/>
  }
}

view ContactDialog(business: Business, on.close) {
  live decision = calls.deciding_on(business.address)

  <dialog.Dialog aria-label="Change its contact" on.close={on.close()}>
    <h2>"Change the contact at {business.name}"</h2>
    <p class="muted">
      "The new contact is sent the form, and can read and change any answer on it. It closes to {business.address}."
    </p>
    <form
      on.submit={
        await Server.contacts.change(business.id, @decision.seen, form)
        on.close()
      }
    >
      <Field
        label="New contact's email"
        name="address"
        type="email"
        required
        autocomplete="off"
        autofocus
      />
      <footer>
        <button type="button" on.click={on.close()}>"Cancel"</button>
        <button class="primary">"Send the form"</button>
      </footer>
    </form>
  </dialog.Dialog>
}
