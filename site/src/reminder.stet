// When a business was last sent its form, with a button that sends it.
import locale
import widgets/relative_time { RelativeTime }
import widgets/toasts
import ../../share/chain { Business }
import ../../src/reminders
import ./held_forms { HeldForm }

pub view Reminder(business: Business) {
  if business.delivery is :held {
    <HeldForm business={business}/>
  } else if business.answered_at is none {
    <SentForm business={business}/>
  }
}

view SentForm(business: Business) {
  <span class="reminder">
    if business.delivery is :failed {
      <span class="badge danger">"Mail didn't go"</span>
    } else {
      <small class="muted">
        if business.reminded_at is some(reminded_at) {
          "Reminded " <TimeAgo at={reminded_at}/>
        } else {
          "Asked " <TimeAgo at={business.asked_at}/>
        }
      </small>
    }
    <button
      class="small"
      aria-label="Remind {business.name}"
      on.click={
        await Server.reminders.send(business.id)
        toasts.show("A reminder is on its way to {business.address}.", kind: :success)
      }
    >
      "Remind"
    </button>
  </span>
}

// For its first minute, RelativeTime would only say "now".
view TimeAgo(at: Moment) {
  var now = Clock.now()
  live is_recent = @now < at + 1m

  task wait_out_the_minute {
    run while @is_recent

    while @is_recent {
      await sleep(at + 1m - Clock.now())
      @now = Clock.now()
    }
  }

  if @is_recent {
    <time datetime="{at}" title={locale.date_time(at)}>"just now"</time>
  } else {
    <RelativeTime at={at} is_past={true}/>
  }
}
