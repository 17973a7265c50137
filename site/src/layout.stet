// What the screens share.
import avatar { Avatar }
import icons { Icon }
import router
import widgets/dialog
import widgets/toasts
import ../../src/account
import ./sign_in { SignInAgain }

// Goes around every screen.
pub view Layout(children: view()) {
  <title>"The Weekly Menu Call"</title>
  if Server.session_ended { <SignInAgain/> }

  // An invisible screen keeps its typing and its scroll position.
  <div class.signed-out={Server.session_ended}>
    children()
    <dialog.ConfirmDialog/>
    <toasts.ToastList/>
  </div>

  // The last title wins, and the screen's may be private.
  if Server.session_ended { <title>"Sign in again"</title> }
}

// Goes around the screens that a visitor can reach.
pub view VisitorLayout(children: view()) in Layout { <Doorstep>children()</Doorstep> }

pub view Doorstep(children: view()) {
  <main class="flow narrow doorstep">
    <hgroup>
      <Icon name={icons.soup}/>
      <h1>"The Weekly Menu Call"</h1>
      <p>"Seven good dinners, chosen together over the phone."</p>
    </hgroup>
    children()
  </main>
}

// Goes around the screens that need an account.
pub view Shell(children: view()) in Layout {
  live name = await Server.account.my_name()
  live is_coordinator = await Server.account.is_coordinator()

  task live { await Server.follow_changes() }

  <div class="shell">
    <header>
      <a class="brand" href="/"><Icon name={icons.soup}/>"Menu Call"</a>
      if @is_coordinator {
        <nav>
          <a href="/" aria-current={current("calls")}><Icon name={icons.phone}/>"Calls"</a>
          <a href="/seniors" aria-current={current("seniors")}>
            <Icon name={icons.heart_handshake}/>"Seniors"
          </a>
          <a href="/menu" aria-current={current("menu")}><Icon name={icons.utensils}/>"Menu"</a>
          <a href="/groups" aria-current={current("groups")}><Icon name={icons.wheat}/>"Groups"</a>
          <a href="/kitchen" aria-current={current("kitchen")}>
            <Icon name={icons.chef_hat}/>"Kitchen"
          </a>
          <a href="/people" aria-current={current("people")}><Icon name={icons.users}/>"People"</a>
        </nav>
      }
      <div class="row end">
        <a class="button ghost" href="/account" aria-label="Your account">
          <Avatar name={@name}/><span class="wide-only">{@name}</span>
        </a>
        <button class="ghost" on.click={Server.sign_out("/")}>"Sign out"</button>
      </div>
    </header>
    <main class="flow">children()</main>
  </div>
}

// Marks the link to the part of the app that's open.
fn current(section: Str) -> Literal? {
  if (router.segments().first() else "calls") == section { "page" } else { none }
}

// An input and its label. If what's typed is refused, Stet puts the reason after the label, inside
// the div.
pub view Field(label: Str, hint: Str = "", ...input) {
  <div>
    <label>{label} <input .../></label>
    if not hint.is_empty() { <small class="muted">{hint}</small> }
  </div>
}

// A stray click outside doesn't close it, since that would lose what's been typed.
pub view FormDialog(title: Str, on.close, children: view()) {
  <dialog.AlertDialog class="form-dialog" aria-label={title} on.close={on.close()}>
    <h2>{title}</h2>
    children()
  </dialog.AlertDialog>
}

// For a form that says `data-never-store`, since the page can't put its typing back.
pub view AskBeforeLeaving(is_unsaved: Bool) {
  task ask {
    run while is_unsaved

    await router.ask_before_leaving("Leave without saving what you've typed?")
  }
}

pub view SaveOrCancel(on.cancel) {
  <footer>
    <button type="button" on.click={on.cancel()}>"Cancel"</button>
    <button class="primary">"Save"</button>
  </footer>
}
