// What the screens share.
import avatar { Avatar }
import icons { Icon }
import router
import widgets/dialog
import widgets/toasts
import widgets/tooltips
import ../../src/account
import ../../src/conversations
import ./sign_in { SignInAgain }

// Goes around every screen, including the sign-in form.
pub view Layout(children: view()) {
  <title>"Word Down the Street"</title>
  if Server.session_ended { <SignInAgain/> }

  // An invisible screen keeps its typing and its scroll position.
  <div class.signed-out={Server.session_ended}>
    children()
    <dialog.ConfirmDialog/>
    <toasts.ToastList/>
    <tooltips.Tooltips/>
  </div>

  // The last title wins, and the screen's may be private.
  if Server.session_ended { <title>"Sign in again"</title> }
}

// Goes around the screens that need an account.
pub view Shell(children: view()) in Layout {
  live name = await Server.account.my_name()
  live is_steward = await Server.account.is_steward()
  live unread = await Server.conversations.unread_count()

  task live { await Server.follow_changes() }

  <div class="shell">
    <header>
      <Brand/>
      <nav>
        <NavLink href="/" section=""><Icon name={icons.newspaper}/>"Board"</NavLink>
        <NavLink href="/mine" section="mine"><Icon name={icons.radio}/>"Your posts"</NavLink>
        <NavLink
          href="/messages"
          section="messages"
          aria-label={if @unread > 0 { "Messages, {@unread} unread" }}
        >
          <span class="counted-icon">
            <Icon name={icons.mail}/>
            if @unread > 0 { <span class="unread-count">{@unread}</span> }
          </span>
          "Messages"
        </NavLink>
        if @is_steward {
          <NavLink href="/map" section="map"><Icon name={icons.map}/>"Map"</NavLink>
          <NavLink href="/people" section="people"><Icon name={icons.users}/>"People"</NavLink>
        }
      </nav>
      <div class="row">
        <a class="row account-link" href="/account" aria-label="Your account">
          <Avatar name={@name}/>
          <span class="wide-only">{@name}</span>
        </a>
        <button
          class="ghost icon"
          aria-label="Sign out"
          data-tip="Sign out"
          on.click={Server.sign_out("/")}
        >
          <Icon name={icons.log_out}/>
        </button>
      </div>
    </header>
    children()
  </div>
}

// Goes around the screens for choosing a password.
pub view Doorstep(children: view()) in Layout {
  <main class="flow narrow"><Brand/>children()</main>
}

pub view Brand() {
  <a class="brand" href="/"><Icon name={icons.radio}/><span>"Word Down the Street"</span></a>
}

// `section` is the first part of the addresses that the link stands for.
view NavLink(section: Str, children: view(), ...a) {
  live is_current = (router.segments().first() else "") == section

  <a aria-current={if @is_current { "page" }} ...>
    children()
  </a>
}

// An input and its label. If what's typed is refused, Stet puts the reason after the label, inside
// the div.
pub view Field(label: Str, hint: Str = "", ...input) {
  <div>
    <label>{label} <input .../></label>
    if not hint.is_empty() { <small class="hint">{hint}</small> }
  </div>
}
