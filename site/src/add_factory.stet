// The button and the dialog by which the brand sends the form to one of its factories.
import icons { Icon }
import widgets/dialog
import widgets/toasts
import ../../src/factories
import ./layout { Field }

pub view AddFactoryButton() {
  var is_open = false

  <button class="primary" on.click={@is_open = true}>
    <Icon name={icons.plus}/>"Add a factory"
  </button>
  if @is_open {
    <dialog.Dialog aria-label="Add a factory" on.close={@is_open = false}>
      <h2>"Add a factory"</h2>
      <p class="muted">"We'll email its contact to ask who supplies their fabric."</p>
      <form
        on.submit={
          await Server.factories.add(form)
          @is_open = false
          toasts.show("The factory has been added.", kind: :success)
        }
      >
        <Field label="Factory's name" name="name" required autocomplete="off" autofocus/>
        <Field label="Contact's email" name="address" type="email" required autocomplete="off"/>
        <footer>
          <button type="button" on.click={@is_open = false}>"Cancel"</button>
          <button class="primary">"Send the form"</button>
        </footer>
      </form>
    </dialog.Dialog>
  }
}
