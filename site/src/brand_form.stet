// The form in which the brand's staff give its name.
import editing { Draft }
import widgets/toasts
import ../../share/names { BusinessName }
import ../../src/brand
import ./layout { Field }

pub view BrandForm(name: BusinessName?) {
  var draft = Draft.of(name)

  <form
    class="brand-form"
    edits={edit @draft}
    key={1}
    on.submit={
      await Server.brand.rename(form)
      toasts.show("Suppliers will see this name.", kind: :success)
    }
  >
    <Field label="Brand's name" value={edit @draft} required/>
    <button>"Save name"</button>
  </form>
}
