// What the screens share.
import avatar { Avatar }
import icons { Icon }
import router
import widgets/dialog
import widgets/menus
import widgets/toasts
import ../../src/account
import ../../src/requests
import ./sign_in { SignInAgain }

// Goes around every screen.
pub view Layout(children: view()) {
  <title>"Plumbers Your Friends Trust"</title>
  if Server.session_ended { <SignInAgain/> }

  // An invisible screen keeps its typing and its scroll position.
  <div class.signed-out={Server.session_ended}>children()</div>

  // The last title wins, and the screen's may be private.
  if Server.session_ended { <title>"Sign in again"</title> }
}

// Goes around the short forms that a visitor can open.
pub view VisitorLayout(children: view()) in Layout {
  <main class="flow narrow">children()</main>
}

// Goes around the screens that need an account.
pub view Shell(children: view()) in Layout {
  live name = await Server.account.my_name()
  live is_moderator = await Server.account.is_moderator()
  live unanswered = await Server.requests.unanswered_count()
  live section = router.segments().first() else ""

  // Shows what the other neighbors have done meanwhile.
  task live { await Server.follow_changes() }

  <div class="shell">
    <header class.crowded={@is_moderator}>
      <a class="brand" href="/">
        <Icon name={icons.heart_handshake}/><span>"Plumbers Your Friends Trust"</span>
      </a>
      <nav>
        <a href="/" aria-current={if @section is "" | "businesses" | "add" { "page" }}>
          <Icon name={icons.wrench}/>"Businesses"
        </a>
        <a href="/requests" aria-current={if @section is "requests" | "ask" { "page" }}>
          <Icon name={icons.megaphone}/>"Requests"
          if @unanswered > 0 {
            <span class="badge primary unanswered">"{@unanswered}"</span>
            <span class="sr-only">" to answer"</span>
          }
        </a>
        <a href="/neighbors" aria-current={if @section == "neighbors" { "page" }}>
          <Icon name={icons.users}/>"Neighbors"
        </a>
        if @is_moderator {
          <a href="/listings" aria-current={if @section == "listings" { "page" }}>
            <Icon name={icons.list_checks}/>"Tidy up"
          </a>
          <a href="/people" aria-current={if @section == "people" { "page" }}>
            <Icon name={icons.shield}/>"Accounts"
          </a>
        }
      </nav>
      <div class="row"><AccountMenu name={@name}/></div>
    </header>
    <main class="flow">children()</main>
  </div>
  <dialog.ConfirmDialog/>
  <toasts.ToastList/>
}

view AccountMenu(name: Str) {
  <menus.Menu aria-label="Your menu" class="ghost">
    view label() {
      <Avatar name={name}/>
      <span class="wide-only own-name">{name}</span>
    }
    <menus.MenuLink href="/your-reviews">"Your reviews"</menus.MenuLink>
    <menus.MenuLink href="/account">"Your account"</menus.MenuLink>
    // This waits for unfinished saves itself, and holds even if the tab is closed meanwhile.
    <menus.MenuItem on.click={Server.sign_out("/")}>"Sign out"</menus.MenuItem>
  </menus.Menu>
}

// An input and its label. If what's typed is refused, Stet puts the reason after the label, inside
// the div.
pub view Field(label: Str, ...input) {<div><label>{label} <input .../></label></div>}
