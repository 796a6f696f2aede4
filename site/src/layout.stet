// What the screens share.
import avatar { Avatar }
import icons { Icon }
import router
import widgets/dialog
import widgets/toasts
import ../../src/account
import ./sign_in { SignInAgain }

// Goes around every screen.
pub view Layout(children: view()) {
  <title>"Cover at the Counting Table"</title>
  if Server.session_ended { <SignInAgain/> }

  // An invisible screen keeps its typing and its scroll position.
  <div class.signed-out={Server.session_ended}>
    children()
    <dialog.ConfirmDialog/>
    <toasts.ToastList/>
  </div>

  // The last title wins, and the screen's may be private.
  if Server.session_ended { <title>"Sign in again"</title> }
}

// Goes around the screens that need an account.
pub view Shell(children: view()) in Layout {
  live me = await Server.account.me()
  live section = router.segments().first() else ""

  task live { await Server.follow_changes() }

  <div class="shell">
    <header>
      <a class="brand" href="/"><Icon name={icons.vote}/>"Counting Table"</a>
      if @me.is_clerk {
        <nav>
          <a href="/counts" aria-current={if @section == "counts" { "page" }}>
            <Icon name={icons.calendar_days}/>"Counts"
          </a>
          <a href="/roster" aria-current={if @section == "roster" { "page" }}>
            <Icon name={icons.users}/>"Roster"
          </a>
          <a href="/affiliations" aria-current={if @section == "affiliations" { "page" }}>
            <Icon name={icons.tags}/>"Affiliations"
          </a>
          <a href="/clerks" aria-current={if @section == "clerks" { "page" }}>
            <Icon name={icons.stamp}/>"Clerks"
          </a>
        </nav>
      }
      <div class="row end">
        <a class="account-link" href="/account" aria-label="Your account">
          <Avatar name={@me.name}/>
          <span class="account-name">{@me.name}</span>
        </a>
        // This waits for unfinished saves itself, and holds even if the tab is closed meanwhile.
        <button class="ghost small" on.click={Server.sign_out("/")}>"Sign out"</button>
      </div>
    </header>
    <main class="flow">children()</main>
  </div>
}

// An input and its label. If what's typed is refused, Stet puts the reason after the label, inside
// the div.
pub view Field(label: Str, ...input) {<div><label>{label} <input .../></label></div>}

pub view BackLink(children: view(), ...a) {
  <a class="back-link" ...><Icon name={icons.arrow_left}/>children()</a>
}
