// When a business was last sent its form, with a button that sends it.
import widgets/relative_time { RelativeTime }
import widgets/toasts
import ../../share/chain { Business }
import ../../src/reminders
import ./held_forms { HeldForm }

pub view Reminder(business: Business) {
  if business.delivery is :held {
    <HeldForm business={business}/>
  } else if business.answered_at is none {
    <SentForm business={business}/>
  }
}

view SentForm(business: Business) {
  <span class="reminder">
    if business.delivery is :failed {
      <span class="badge danger">"Mail didn't go"</span>
    } else {
      <small class="muted">
        if business.reminded_at is some(reminded_at) {
          "Reminded " <RelativeTime at={reminded_at} is_past={true}/>
        } else {
          "Asked " <RelativeTime at={business.asked_at} is_past={true}/>
        }
      </small>
    }
    <button
      class="small"
      aria-label="Remind {business.name}"
      on.click={
        await Server.reminders.send(business.id)
        toasts.show("A reminder is on its way to {business.address}.", kind: :success)
      }
    >
      "Remind"
    </button>
  </span>
}
