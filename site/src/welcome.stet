// What a visitor sees at any address. Most are suppliers who have followed a link in a mail.
import icons { Icon }
import ./layout { app_name }
import ./sign_in { SignInForm }

pub view Welcome() {
  <main class="welcome">
    <div class="stack">
      <p class="row muted"><Icon name={icons.spool}/>{app_name}</p>
      <h1>"Follow the thread back to where it starts."</h1>
      <p>
        "One short form is passed up the supply chain, from garment factories to weavers, spinners and farms. Together, the answers show a brand what it really depends on."
      </p>
      <p class="muted">
        "Were you sent the form? Use the address that it came to. Only the brand sees your answer."
      </p>
    </div>
    <SignInForm/>
  </main>
}
