// What the screens share.
import avatar { Avatar }
import icons { Icon }
import router
import widgets/dialog
import widgets/toasts
import ../../src/account
import ./sign_in { SignInAgain }

// Goes around every screen.
pub view Layout(children: view()) {
  <title>"Where Bad News Stops"</title>
  if Server.session_ended { <SignInAgain/> }

  // An invisible screen keeps its typing and its scroll position.
  <div class.signed-out={Server.session_ended}>children()</div>
  <dialog.ConfirmDialog/>
  <toasts.ToastList/>

  // The last title wins, and the screen's may be private.
  if Server.session_ended { <title>"Sign in again"</title> }
}

// Goes around the screens that need no account.
pub view VisitorLayout(children: view()) in Layout {
  <main class="flow narrow"><Brand/> children()</main>
}

// Goes around the screens that need one.
pub view Shell(children: view()) in Layout {
  live me = await Server.account.me()

  task live { await Server.follow_changes() }

  <div class="shell side">
    <header>
      <Brand/>
      <Navigation me={@me}/>
      <div class="row whoami">
        <a href="/account" aria-label="Your account">
          <Avatar name={@me.name}/>
          <span class="wide-only">{@me.name}</span>
        </a>
        <button
          class="ghost icon end"
          aria-label="Sign out"
          title="Sign out"
          on.click={Server.sign_out("/")}
        >
          <Icon name={icons.log_out}/>
        </button>
      </div>
    </header>
    <main class="flow">children()</main>
  </div>
}

pub view Brand() {
  <a class="brand" href="/"><Icon name={icons.arrow_up_to_line}/>"Where Bad News Stops"</a>
}

view Navigation(me: account.Me) {
  <nav aria-label="Main">
    if me.is_director {
      <NavLink screen="overview"><Icon name={icons.layers}/>"All desks"</NavLink>
    }
    if me.has_desk {
      <NavLink screen="desk" to_do={me.to_decide}><Icon name={icons.inbox}/>"My desk"</NavLink>
    }
    if me.has_raised or not me.line.is_empty() {
      <NavLink screen="raised" to_do={me.to_confirm}>
        <Icon name={icons.megaphone}/>"My problems"
      </NavLink>
    }
    <NavLink screen="roll-up"><Icon name={icons.calendar_range}/>"My week"</NavLink>
    if me.is_director {
      <NavLink screen="people"><Icon name={icons.network}/>"People"</NavLink>
    }
  </nav>
}

view NavLink(screen: Str, to_do: Int = 0, children: view()) {
  <a href="/{screen}" aria-current={if router.segments().first() == screen { "page" }}>
    children()
    if to_do > 0 { <span class="badge warning to-do">"{to_do}"</span> }
  </a>
}

// An input and its label. If what's typed is refused, Stet puts the reason after the label, inside
// the div.
pub view Field(label: Str, ...input) {<div><label>{label} <input .../></label></div>}
