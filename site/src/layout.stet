// The frames that go around the screens.
import avatar { Avatar }
import icons { Icon }
import router
import widgets/dialog
import widgets/toasts
import widgets/tooltips
import ../../src/account { Me }
import ./sign_in { SignInAgain }

// Goes around every screen.
pub view Layout(children: view()) {
  <title>"Referral Book"</title>
  if Server.session_ended { <SignInAgain/> }

  // An invisible screen keeps its typing and its scroll position.
  <div class.signed-out={Server.session_ended}>children()</div>

  // The last title wins, and the screen's may be private.
  if Server.session_ended { <title>"Sign in again"</title> }
}

// Goes around the screens that need no account.
pub view Doorway(children: view()) in Layout { <main class="flow narrow">children()</main> }

// Goes around the screens of someone who is signed in.
pub view Shell(children: view()) in Layout {
  live me = await Server.account.me()

  task live { await Server.follow_changes() }

  <div class="shell side">
    <header>
      <a class="brand" href="/"><Icon name={icons.handshake}/>"Referral Book"</a>
      if @me.standing is :admitted { <Navigation me={@me}/> }
      <div class="row signed-in">
        <a href="/account" aria-label="Your account">
          <Avatar name={@me.name}/><span class="wide-only">{@me.name}</span>
        </a>
        <button
          class="ghost icon"
          aria-label="Sign out"
          data-tip="Sign out"
          on.click={Server.sign_out("/")}
        >
          <Icon name={icons.log_out}/>
        </button>
      </div>
    </header>
    <main class="flow">children()</main>
  </div>
  <dialog.ConfirmDialog/>
  <toasts.ToastList/>
  <tooltips.Tooltips/>
}

view Navigation(me: Me) {
  <nav>
    <NavLink address="/"><Icon name={icons.house}/>"Home"</NavLink>
    <NavLink address="/refer"><Icon name={icons.send}/>"Refer"</NavLink>
    <NavLink address="/referrals"><Icon name={icons.book_open}/>"Referrals"</NavLink>
    <NavLink address="/balances"><Icon name={icons.scale}/>"Balances"</NavLink>
    <NavLink address="/members"><Icon name={icons.store}/>"Members"</NavLink>
    if me.is_chair {
      <NavLink address="/chair"><Icon name={icons.gavel}/>"Chair"</NavLink>
    }
  </nav>
}

// A link is also current on the screens whose addresses are under its own.
view NavLink(address: Href, children: view()) {
  live section = "/{router.segments().first() else ""}"

  <a href={address} aria-current={if @section == "{address}" { "page" }}>
    children()
  </a>
}

// An input and its label. If what's typed is refused, Stet puts the reason after the label, inside
// the div.
pub view Field(label: Str, ...input) {<div><label>{label} <input .../></label></div>}

// These two are for a customer's details or a note. Businesses share computers, and without these
// attributes the text would stay in the browser's autofill and saved sessions, and in the page's
// storage.
pub view PrivateField(label: Str, ...input) {
  <Field label={label} autocomplete="off" data-never-store="" .../>
}

pub view PrivateText(...textarea) {<textarea autocomplete="off" data-never-store="" ...></textarea>}
