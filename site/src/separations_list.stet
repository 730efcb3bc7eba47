// The separations that a business's screen offers to undo.
import calls
import router
import widgets/dialog
import widgets/toasts
import ../../share/chain { Chain }
import ../../src/separations { Party, Separation }

pub view SeparationsList(chain: Chain, id: Str, undoable: List<Separation>) {
  <section>
    <h2>"Separated from"</h2>
    <p class="muted">"Each of these once counted as the same business as this one."</p>
    <ul class="list separations">
      for separation in undoable key (separation.separated.id, separation.other.id) {
        shown = if separation.other.id == id { separation.separated } else { separation.other }
        <SeparationRow chain={chain} separation={separation} shown={shown}/>
      }
    </ul>
  </section>
}

view SeparationRow(chain: Chain, separation: Separation, shown: Party) {
  live decision = calls.deciding_on(separation)
  live on_map = chain.businesses.first_where(it => it.id == shown.id)

  fn undo() {
    Separation { separated, other, keeps_other } = separation
    (kept, closed) = if keeps_other { (other, separated) } else { (separated, other) }
    question: Text = "Count {separated.address} and {other.address} as one business again?"
    detail: Text = "{kept.address} answers for both. The form closes to {closed.address}, and any answer given there stops counting."
    if await dialog.confirm(question, detail, accept: "Undo") {
      await Server.separations.undo(@decision.seen)
      toasts.show("They count as one business again.", kind: :success)
      router.push("/businesses/{kept.id}")
    }
  }

  <li>
    <div>{@on_map?.name else shown.name}<small>{shown.address}</small></div>
    if @on_map is none { <span class="badge">"Not on the map"</span> }
    <button
      aria-label="Undo separating {separation.separated.address} from {separation.other.address}"
      on.click={await undo()}
    >
      "Undo separation"
    </button>
  </li>
}
