// What the screens share.
import avatar { Avatar }
import drafts
import icons { Icon }
import router
import widgets/dialog
import widgets/toasts
import ../../src/account
import ../../src/stays
import ./sign_in { SignInAgain }

// Goes around every screen.
pub view Layout(children: view()) {
  <title>"Five Pitches"</title>
  if Server.session_ended { <SignInAgain/> }

  // An invisible screen keeps its typing and its scroll position.
  <div class.signed-out={Server.session_ended}>
    children()
    <dialog.ConfirmDialog/>
    <toasts.ToastList/>
  </div>

  // The last title wins, and the screen's may be private.
  if Server.session_ended { <title>"Sign in again"</title> }
}

// Goes around the screens that need an account.
pub view Shell(children: view()) in Layout {
  live me = await Server.account.me()
  live my_stays = await Server.stays.mine()

  task live { await Server.follow_changes() }

  <div class="shell">
    <header>
      <a class="brand" href="/"><Icon name={icons.tent_tree}/>"Five Pitches"</a>
      if @me.is_staff {
        <nav>
          <NavLink section="weekends"><Icon name={icons.calendar_days}/>"Weekends"</NavLink>
          <NavLink section="guest-book"><Icon name={icons.book_open}/>"Guest book"</NavLink>
          <NavLink section="field"><Icon name={icons.fence}/>"Field"</NavLink>
          <NavLink section="people"><Icon name={icons.users}/>"People"</NavLink>
          if not @my_stays.is_empty() {
            <NavLink section="stays"><Icon name={icons.tent}/>"Your stays"</NavLink>
          }
        </nav>
      }
      <div class="row end">
        <a href="/account" aria-label="Your account"><Avatar name={@me.name}/></a>
        <button class="ghost" on.click={Server.sign_out("/")}>"Sign out"</button>
      </div>
    </header>
    <main class="flow">children() <drafts.UnsavedDrafts/></main>
  </div>
}

view NavLink(section: Str, children: view()) {
  <a href="/{section}" aria-current={if router.segments().first() == section { "page" }}>
    children()
  </a>
}

// Goes around the screens that a visitor can use.
pub view Gate(children: view()) in Layout { <Landscape>children()</Landscape> }

pub view Landscape(children: view()) {
  <div class="landscape light"><main class="stack">children()</main></div>
}

// An input and its label. If what's typed is refused, Stet puts the reason after the label, inside
// the div.
pub view Field(label: Str, ...input) {<div><label>{label} <input .../></label></div>}
