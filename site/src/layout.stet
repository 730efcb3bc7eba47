// What the screens share.
import icons { Icon }
import router
import widgets/dialog
import widgets/toasts
import ../../src/account
import ./sign_in { SignInAgain }

pub const app_name = "The Mill Behind Them All"

// Goes around every screen.
pub view Layout(children: view()) {
  <title>{app_name}</title>
  if Server.session_ended { <SignInAgain/> }

  // An invisible screen keeps its typing and its scroll position.
  <div class.signed-out={Server.session_ended}>
    children()
    <dialog.ConfirmDialog/>
    <toasts.ToastList/>
  </div>

  // The last title wins, and the screen's may be private.
  if Server.session_ended { <title>"Sign in again"</title> }
}

// Goes around the screens that need an account.
pub view Shell(children: view()) in Layout {
  live me = await Server.account.me()

  // The brand's screens fill in as the answers arrive.
  task live {
    run while @me.is_staff

    await Server.follow_changes()
  }

  <div class="shell">
    <header>
      <a class="brand" href="/" aria-label={app_name}>
        <Icon name={icons.spool}/>
        <span class="wide-only">{app_name}</span>
      </a>
      if @me.is_staff { <BrandNav/> }
      <div class="row end">
        <a class="button ghost" href="/account">{@me.name}</a>
        <button class="ghost" on.click={Server.sign_out("/")}>"Sign out"</button>
      </div>
    </header>
    children()
  </div>
}

view BrandNav() {
  <nav>
    <NavLink to="map"><Icon name={icons.waypoints}/>"Map"</NavLink>
    <NavLink to="risks"><Icon name={icons.triangle_alert}/>"Risks"</NavLink>
    <NavLink to="places"><Icon name={icons.map_pin}/>"Places"</NavLink>
    <NavLink to="chase"><Icon name={icons.mail}/>"To chase"</NavLink>
    <NavLink to="businesses"><Icon name={icons.factory}/>"Businesses"</NavLink>
    <NavLink to="people"><Icon name={icons.users}/>"People"</NavLink>
  </nav>
}

view NavLink(to: Str, children: view()) {
  live is_current = (router.segments().first() else "") == to

  <a href="/{to}" aria-current={if @is_current { "page" }}>
    children()
  </a>
}

// An input and its label. If what's typed is refused, Stet puts the reason after the label, inside
// the div.
pub view Field(label: Str, ...input) {<div><label>{label} <input .../></label></div>}
