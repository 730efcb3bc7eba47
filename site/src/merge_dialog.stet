// The dialog in which the brand says that two businesses are one, and which of them to keep.
import router
import text_search
import widgets/combobox { Option, SearchableSelect }
import widgets/dialog
import widgets/toasts
import ../../share/chain { Business }
import ../../src/duplicates
import ./wording { standing_of }

// `other` is the second business, if it's already known. Otherwise it's picked from `candidates`.
pub view MergeDialog(
  business: Business,
  other: Business? = none,
  candidates: List<Business> = [],
  on.close,
) {
  var picked_id: Text? = none
  live second = other else candidates.first_where(it => @picked_id == it.id)

  <dialog.Dialog aria-label="Merge" on.close={on.close()}>
    <h2>"Merge with a duplicate"</h2>
    if @second is some(second) {
      <KeepForm first={business} second={second} on.close={on.close()}/>
    } else {
      <PickForm
        candidates={candidates}
        business={business}
        on.pick={@picked_id = value}
        on.close={on.close()}
      />
    }
  </dialog.Dialog>
}

view PickForm(candidates: List<Business>, business: Business, on.pick: Text, on.close) {
  var search = ""
  live options = candidates
    .filter(it => it.id != business.id)
    .map(it => Option { value: it.id, label: "{it.name} ({it.address})" })
    .filter(option => text_search.contains(option.label, @search))
    .sorted_by(option => option.label.lower_ascii())

  fn pick(other_id: Text) { on.pick(other_id) }

  // allow(unchecked-edit): this only picks a business, and saves nothing.
  <form on.submit={pick(form)}>
    <label>
      "{business.name} is also listed as"
      <SearchableSelect
        name="other_id"
        options={@options}
        on.search={@search = value}
        required
        autofocus
      />
    </label>
    <footer>
      <button type="button" on.click={on.close()}>"Cancel"</button>
      <button class="primary">"Next"</button>
    </footer>
  </form>
}

view KeepForm(first: Business, second: Business, on.close) {
  // An answer would stop counting if the one without it were kept.
  live choices = [first, second].filter(it => {
    it.answered_at is not none or (first.answered_at is none and second.answered_at is none)
  })

  fn merge(kept_id: Text) {
    duplicate_id = if kept_id == first.id { second.id } else { first.id }
    await Server.duplicates.merge(duplicate_id, kept_id)
    await on.close()
    toasts.show("They now count as one business.", kind: :success)
    router.push("/businesses/{kept_id}")
  }

  // allow(unchecked-edit): the choice replaces no saved value, and the server checks both businesses.
  <form on.submit={await merge(form)}>
    <fieldset class="choices">
      <legend>"Whose contact answers for both?"</legend>
      for business in [first, second] {
        <label class="card">
          <input
            type="radio"
            name="kept_id"
            value={business.id}
            aria-label="Keep {business.address}"
            checked={business.id == @choices[0].id}
            disabled={not @choices.has(business)}
          />
          <span>
            {business.name}
            <small>{business.address}</small>
            <small>{standing_of(business).label}</small>
          </span>
        </label>
      }
    </fieldset>
    <p class="muted">
      "The other contact's form closes, and any answer on it stops counting. You can undo this."
    </p>
    <footer>
      <button type="button" on.click={on.close()}>"Cancel"</button>
      <button class="primary">"Merge"</button>
    </footer>
  </form>
}
