// The form that every business gets: its materials, and the sources of each.
import drafts
import editing { Draft }
import icons { Icon }
import router
import widgets/toasts
import ../../share/answer { Answer, Material, max_materials, max_sources, Source }
import ../../share/names { label_of }
import ../../share/place { Place, TypedPlace }
import ../../share/towns { Known }
import ../../src/forms { Form }
import ../../src/on_behalf
import ./layout { Field }
import ./place_fields { CountryField, field_pair, PlaceFields, TownField }

// `on_behalf_of` is a business's id if the brand is filling in its form. Only the brand has
// `on_places`, so a supplier is offered no town but those on its own form.
pub view Questionnaire(asked: Form, on_behalf_of: Text? = none, on_places: List<Place> = []) {
  var draft = Draft.of(asked.answer).preset((edit new) => {
    if asked.answer is none and asked.suggested_name is some(name) { new.name.set(name) }
  })

  live known = Known { on_places, on_form: places_in(@draft) }

  <form
    class="questionnaire"
    edits={edit @draft}
    key={1}
    on.submit={
      if on_behalf_of is some(id) {
        await Server.on_behalf.answer(id, form)
        router.push("/businesses/{id}")
      } else {
        await Server.forms.answer(form)
        toasts.show("Thank you. Your answer has been saved.", kind: :success)
      }
    }
  >
    <Field label="Business name" value={edit @draft.name} required autocomplete="off"/>
    <PlaceFields place={edit @draft.place} known={@known}/>
    if asked.answer is some(saved) and not saved.location.is_blank() {
      <p class="muted old-location">
        "This answer gave the location “{label_of(saved.location)}”. Choosing a country replaces that."
      </p>
    }
    <fieldset class="choices">
      <legend>"Where do the materials come from?"</legend>
      <label class="card">
        <input
          type="radio"
          value="buys"
          aria-label="We buy them in"
          checked={edit @draft.supply}
          on.change={if @draft.supply.buys.size == 0 { add_material(edit @draft.supply.buys) }}
        />
        <span>"We buy them in"<small>"List each material, and who supplies it."</small></span>
      </label>
      <label class="card">
        <input
          type="radio"
          value="origin"
          aria-label="We're the origin"
          checked={edit @draft.supply}
        />
        <span>"We're the origin"<small>"We grow, raise or extract them ourselves."</small></span>
      </label>
    </fieldset>
    if @draft.supply.buys.is_on() {
      <MaterialList materials={edit @draft.supply.buys} known={@known}/>
    }
    <drafts.Autosave name="answer"/>
    <footer>
      if on_behalf_of is some(id) {
        <button
          type="button"
          on.click={
            form.reset()
            router.push("/businesses/{id}")
          }
        >
          "Cancel"
        </button>
      }
      <button class="primary">
        if asked.answer is none { "Send answer" } else { "Save changes" }
      </button>
    </footer>
  </form>
}

// The rows that "We're the origin" has put away aren't on the form.
fn places_in(draft: Draft<Answer?>) -> List<TypedPlace> {
  var typed = [draft.place.value()].list()
  if draft.supply.buys.is_on() {
    for material in draft.supply.buys {
      for source in material.sources { typed.push(source.place.value()) }
    }
  }

  typed.filter_map(it => it)
}

view MaterialList(edit materials: Draft<answer.Materials>, known: Known) {
  for i, material in @materials {
    // allow(old-index): only a place's lists wait, and Remove is called straight from a press.
    <MaterialCard
      number={i + 1}
      material={edit @materials[i]}
      known={known}
      can_remove={@materials.size > 1}
      on.remove={@materials.retain(other => other.id.value() != material.id.value())}
    />
  }
  if @materials.size < max_materials {
    <button type="button" class="add" on.click={add_material(edit @materials)}>
      <Icon name={icons.plus}/>"Add another material"
    </button>
  }
}

view MaterialCard(
  number: Int,
  edit material: Draft<Material>,
  known: Known,
  can_remove: Bool,
  on.remove,
) {
  <div class="card material" role="group" aria-label="Material {number}">
    <div class="material-name">
      <Field
        label="Material {number}"
        value={edit @material.name}
        required
        placeholder="Such as cotton yarn"
      />
      if can_remove {
        <button
          type="button"
          class="ghost"
          aria-label="Remove material {number}"
          on.click={on.remove()}
        >
          "Remove"
        </button>
      }
    </div>
    for i, source in @material.sources {
      <SourceRow
        lead={if i == 0 { "from" } else { "or" }}
        which="source {i + 1} for material {number}"
        source={edit @material.sources[i]}
        known={known}
        can_remove={@material.sources.size > 1}
        on.remove={@material.sources.retain(other => other.id.value() != source.id.value())}
      />
    }
    if @material.sources.size < max_sources {
      <button
        type="button"
        class="link"
        aria-label="Add an alternative source for material {number}"
        on.click={@material.sources.add().id.set(new_row_id())}
      >
        "Add an alternative source"
      </button>
    }
  </div>
}

view SourceRow(
  lead: Str,
  which: Str,
  edit source: Draft<Source>,
  known: Known,
  can_remove: Bool,
  on.remove,
) {
  live pair = field_pair()

  <div class="source">
    <span class="muted">{lead}</span>
    <div>
      <input
        aria-label="Name of {which}"
        placeholder="Supplier's name"
        value={edit @source.name}
        required
      />
    </div>
    <div>
      <input
        aria-label="Email of {which}"
        placeholder="Their email address"
        type="email"
        value={edit @source.address}
        required
      />
    </div>
    if can_remove {
      <button type="button" class="ghost icon" aria-label="Remove {which}" on.click={on.remove()}>
        <Icon name={icons.x}/>
      </button>
    }
    <div class="source-country">
      <CountryField
        pair={@pair}
        aria-label="Country of {which}"
        placeholder="Their country (optional)"
        country={edit @source.place.country}
      />
    </div>
    <div class="source-town">
      <TownField
        pair={@pair}
        aria-label="Town of {which}"
        placeholder="Their town (optional)"
        place={edit @source.place}
        known={known}
      />
    </div>
  </div>
}

fn add_material(edit materials: Draft<answer.Materials>) {
  edit material = materials.add()
  material.id.set(new_row_id())
  material.sources.add().id.set(new_row_id())
}

fn new_row_id() -> Int { Random.below(1 << 50) }
