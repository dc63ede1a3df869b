// The frames that go around the screens.
import avatar { Avatar }
import icons { Icon }
import router
import widgets/dialog
import widgets/toasts
import widgets/tooltips
import ../../share/direction { in_typed_order }
import ../../src/account
import ./sign_in { SignInAgain }

// Goes around every screen.
pub view Layout(children: view()) {
  <title>"Equal Words"</title>
  if Server.session_ended { <SignInAgain/> }

  // An invisible screen keeps its typing and its scroll position.
  <div class.signed-out={Server.session_ended}>children()</div>
  <dialog.ConfirmDialog/>
  <toasts.ToastList/>
  <tooltips.Tooltips/>

  // The last title wins, and the screen's may be private.
  if Server.session_ended { <title>"Sign in again"</title> }
}

// Goes around the screens that need no account.
pub view Plain(children: view()) in Layout { <main class="flow narrow">children()</main> }

// Goes around the screens of someone who is signed in.
pub view Shell(children: view()) in Layout {
  live typed_name = await Server.account.my_name()
  live name = in_typed_order(@typed_name)
  live is_officer = await Server.account.is_officer()
  live section = router.segments().first() else "elections"

  task live { await Server.follow_changes() }

  <div class="shell">
    <header>
      <a class="brand" href="/"><Logo/>"Equal Words"</a>
      <nav aria-label="Site">
        <a href="/" aria-current={if @section == "elections" { "page" }}>
          <Icon name={icons.vote}/>
          "Elections"
        </a>
        <a href="/rules" aria-current={if @section == "rules" { "page" }}>
          <Icon name={icons.scale}/>
          "How it works"
        </a>
        if @is_officer {
          <a href="/people" aria-current={if @section == "people" { "page" }}>
            <Icon name={icons.users}/>
            "People"
          </a>
        }
      </nav>
      <div class="row">
        <a class="me" href="/account" aria-label="Your account">
          <Avatar name={@name}/>
          <span class="wide-only">{@name}</span>
        </a>
        <button class="ghost" on.click={Server.sign_out("/")}>"Sign out"</button>
      </div>
    </header>
    <main class="flow">children()</main>
  </div>
}

pub view Logo() { <span class="logo"><Icon name={icons.equal}/></span> }

// An input and its label. If what's typed is refused, Stet puts the reason after the label, inside
// the div.
pub view Field(label: Str, ...input) {<div><label>{label} <input .../></label></div>}
