// A supplier's own form, which is all that it sees, and the same form for the brand to fill in.
import drafts
import icons { Icon }
import locale
import ../../share/towns
import ../../src/account
import ../../src/forms { Form }
import ../../src/mapping
import ../../src/on_behalf
import ./layout { Shell }
import ./questionnaire { Questionnaire }

view FormScreen() at "/form" in Shell {
  live me = await Server.account.me()
  live own = await Server.forms.mine()

  <title>"Your form"</title>
  <main class="flow form-page">
    match @own {
      :open(asked) => {
        <Introduction asked={asked}/>
        <Questionnaire asked={asked}/>
      }
      :handed_over => {
        <h1>"There's nothing for you to fill in"</h1>
        <p>"The brand is taking your business's answer from another contact."</p>
        <drafts.UnsavedDrafts/>
      }
      :not_asked => {
        <h1>"There's no form for you yet"</h1>
        <p>
          "No form has been sent to {@me.address}. If you were sent one at another address, sign in with that one."
        </p>
      }
    }
  </main>
}

view Introduction(asked: Form) {
  <hgroup>
    <h1>
      if asked.is_factory { "Who supplies your fabric?" } else { "Who supplies your materials?" }
    </h1>
    <p>
      "{asked.brand_name} is mapping its supply chain. List what you can't work without, and every source that could supply it. Each source is sent this same form."
    </p>
  </hgroup>
  <p class="assurance muted">
    <Icon name={icons.lock}/>
    "Only {asked.brand_name} sees your answer. Your sources aren't told who named them."
  </p>
  if asked.saved_at is some(saved_at) {
    <p class="alert success">
      if not asked.is_saved_by_contact {
        "This answer was entered for you on {locale.date_time(saved_at)}. Please check it."
      } else {
        "You answered on {locale.date_time(saved_at)}. You can change your answer at any time."
      }
    </p>
  }
}

view OnBehalfScreen(id: Text) at "/businesses/{id}/answer" in Shell {
  live asked = await Server.on_behalf.form(id)
  live chain = await Server.mapping.whole_chain()
  live name = @chain.businesses.first_where(it => it.id == id)?.name else "this business"
  live on_places = towns.on_places(@chain)

  <title>"Answer for {@name}"</title>
  <main class="flow form-page">
    <hgroup>
      <h1>"Answer for {@name}"</h1>
      <p>
        "This is their own form, so their contact can read and change whatever you enter. Each new source is emailed."
      </p>
    </hgroup>
    <Questionnaire asked={@asked} on_behalf_of={id} on_places={@on_places}/>
  </main>
}
