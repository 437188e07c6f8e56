// What the screens share.
import icons { Icon }
import router
import widgets/dialog
import widgets/toasts
import ../../src/account
import ./sign_in { SignInAgain }
import ./undo_offers { UndoOffers }

// The patterns only show while this is true, and toasts only while it isn't, so neither covers the
// other. It follows the address, which changes at once, however slow the next screen is to come.
pub live is_recording: Bool = router.segments().get(2) == "zones"

// Goes around every screen. It's always light, since a dark screen can't be read in the sun.
pub view Layout(children: view()) {
  <title>"Crowd Claim"</title>
  <div class="light">
    if Server.session_ended { <SignInAgain/> }

    // An invisible screen keeps its typing and its scroll position.
    <div class.signed-out={Server.session_ended}>
      children()
      <dialog.ConfirmDialog/>
      if not @is_recording { <toasts.ToastList/> }
      <UndoOffers/>
    </div>
  </div>

  // The last title wins, and the screen's may be private.
  if Server.session_ended { <title>"Sign in again"</title> }
}

// Goes around the screens that need an account, and keeps them up with what colleagues do.
pub view Shell(children: view()) in Layout {
  live is_editor = await Server.account.is_editor()
  live section = Text(router.segments().first() else "events")

  task live { await Server.follow_changes() }

  <div class="shell">
    <header>
      <a class="brand" href="/"><Icon name={icons.grip}/>"Crowd Claim"</a>
      <nav aria-label="Main">
        <a href="/" aria-current={if @section == "events" { "page" }}>
          <Icon name={icons.map_pinned}/>"Events"
        </a>
        if @is_editor {
          <a href="/people" aria-current={if @section == "people" { "page" }}>
            <Icon name={icons.users}/>"People"
          </a>
        }
        <a href="/account" aria-current={if @section == "account" { "page" }}>
          <Icon name={icons.circle_user}/>"Account"
        </a>
      </nav>
      <button class="ghost" on.click={Server.sign_out("/")}>"Sign out"</button>
    </header>
    children()
  </div>
}

// An input and its label. If what's typed is refused, Stet puts the reason after the label, inside
// the div.
pub view Field(label: Str, ...input) {<div><label>{label} <input .../></label></div>}

// The end of a form that's in a dialog.
pub view DialogButtons(accept: Str, on.close) {
  <footer>
    <button type="button" on.click={on.close()}>"Cancel"</button>
    <button class="primary">{accept}</button>
  </footer>
}
