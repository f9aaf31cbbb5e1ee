// What the screens share.
import avatar { Avatar }
import drafts
import icons { Icon }
import widgets/dialog
import widgets/toasts
import widgets/tooltips
import ../../src/account
import ../../src/wearing
import ./sign_in { SignInAgain }
import ./user_kind { Links }

// Goes around every screen.
pub view Layout(children: view()) {
  <title>"Tight Across Every Size"</title>
  if Server.session_ended { <SignInAgain/> }

  // An invisible screen keeps its typing and its scroll position.
  <div class.signed-out={Server.session_ended}>
    children()
    <dialog.ConfirmDialog/>
    <toasts.ToastList/>
    <tooltips.Tooltips/>
  </div>

  // The last title wins, and the screen's may be private.
  if Server.session_ended { <title>"Sign in again"</title> }
}

// Goes around the screens that need no account.
pub view PlainLayout(children: view()) in Layout {
  <main class="flow narrow">children()</main>
}

// Goes around the screens that need an account.
pub view Shell(children: view()) in Layout {
  live name = await Server.account.my_name()
  live is_cutter = await Server.account.is_cutter()
  live is_on_trial = await Server.wearing.is_on_any_trial()

  task live { await Server.follow_changes() }

  <div class="shell">
    <header>
      <a class="brand" href="/"><Icon name={icons.scissors}/>"Tight Across Every Size"</a>
      <Links kind={user_kind.of(@is_cutter, @is_on_trial)}/>
      <div class="row">
        <span class="row wide-only"><Avatar name={@name}/>{@name}</span>
        <button class="ghost small" on.click={Server.sign_out("/")}>"Sign out"</button>
      </div>
    </header>
    <main class="flow">
      children()
      <drafts.UnsavedDrafts/>
    </main>
  </div>
}

// An input and its label. If what's typed is refused, Stet puts the reason after the label, inside
// the div.
pub view Field(label: Str, ...input) {<div><label>{label} <input .../></label></div>}

pub view BackLink(children: view(), ...a) {
  <a class="back-link" ...><Icon name={icons.arrow_left}/>children()</a>
}
