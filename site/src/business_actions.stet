// What the brand can do about one business.
import icons { Icon }
import widgets/dialog
import widgets/menus
import ../../share/chain { Business }
import ../../src/factories
import ./chase_screen { Reminder }

pub view BusinessActions(business: Business) {
  action remove_factory() {
    skip if running

    detail = "Its answer is kept. It leaves the map, and so do any suppliers that only it leads to."
    question: Text = "Remove {business.name} from your factories?"
    if await dialog.confirm(question, detail, accept: "Remove", is_destructive: true) {
      await Server.factories.remove(business.id)
    }
  }

  <div class="row">
    if business.answered_at is none { <Reminder business={business}/> }
    <a class="button" href="/businesses/{business.id}/answer">
      if business.answered_at is none { "Enter its answer" } else { "Edit its answer" }
    </a>
    <menus.Menu aria-label="More" class="icon">
      view label() { <Icon name={icons.ellipsis}/> }
      if business.is_factory {
        <menus.MenuItem on.click={remove_factory()}>"Remove from your factories…"</menus.MenuItem>
      }
    </menus.Menu>
  </div>
}
