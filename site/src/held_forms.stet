// The forms that wait for the brand to send them.
import widgets/toasts
import ../../share/chain { Business, Chain }
import ../../src/holds

pub view HeldNotice(chain: Chain) {
  live held = chain.businesses.filter(it => it.delivery is :held).map(it => it.id)

  if not @held.is_empty() {
    <p class="alert warning held">
      <span>
        "Forms are held for {@held.size.with_noun("business", "businesses")} in your chain. "
        <a href="/chase">"See who hasn't answered"</a>
      </span>
      <button class="small" on.click={await send(@held)}>"Send the held forms"</button>
    </p>
  }
}

pub view HeldForm(business: Business) {
  <span class="reminder">
    <span class="badge warning">"Not sent yet"</span>
    <button
      class="small"
      aria-label="Send {business.name} its form"
      on.click={await send([business.id])}
    >
      "Send"
    </button>
  </span>
}

fn send(ids: List<Text>) {
  sent = await Server.holds.send(ids)
  if sent == 0 {
    toasts.show("There was nothing left to send.")
  } else {
    toasts.show("{sent.with_noun("form is on its way", "forms are on their way")}.", kind: :success)
  }
}
