// What the screens share.
import avatar { Avatar }
import drafts
import icons { Icon }
import router
import widgets/dialog
import widgets/toasts
import widgets/tooltips
import ../../src/account
import ../../src/lists
import ../../src/profiles
import ./sign_in { SignInAgain }
import ./words

// Goes around every screen.
pub view Layout(children: view()) {
  <title>"Three Shops"</title>
  if Server.session_ended { <SignInAgain/> }

  // An invisible screen keeps its typing and its scroll position.
  <div class.signed-out={Server.session_ended}>children()</div>

  // The last title wins, and the screen's may be private.
  if Server.session_ended { <title>"Sign in again"</title> }
}

// Goes around the screens that need no account.
pub view Outside(children: view()) in Layout { <main class="flow narrow">children()</main> }

// Goes around the screens of someone who has signed in.
pub view Shell(children: view()) in Layout {
  live name = await Server.account.my_name()
  live is_staff = await Server.account.is_staff()
  live profile = await Server.profiles.mine()
  live today = await Server.lists.current_day()
  live shown_name: Text = @profile?.details.company else @name

  task live { await Server.follow_changes() }

  task follow_today {
    restart on @today

    words.set_today(@today)
  }

  <div class="shell">
    <header>
      <a class="brand" href="/"><Icon name={icons.heater}/>"Three Shops"</a>
      <nav>
        match @profile?.side {
          some(:designer) => {
            <a href="/" aria-current={current_if("")}><Icon name={icons.boxes}/>"Parts"</a>
            <a href="/new" aria-current={current_if("new")}><Icon name={icons.plus}/>"New part"</a>
          }
          some(:shop) => {
            <a href="/" aria-current={current_if("")}><Icon name={icons.clipboard_list}/>"Board"</a>
            <a href="/offers" aria-current={current_if("offers")}>
              <Icon name={icons.tags}/>"Offers"
            </a>
          }
          none => <a href="/" aria-current={current_if("")}><Icon name={icons.house}/>"Start"</a>
        }
        if @is_staff {
          <a href="/people" aria-current={current_if("people")}>
            <Icon name={icons.users}/>"People"
          </a>
        }
      </nav>
      <div class="row">
        <a class="account-link" href="/account" aria-label="Your account">
          <Avatar name={@shown_name}/>
          <span class="wide-only">{@shown_name}</span>
        </a>
        <button class="ghost small" on.click={Server.sign_out("/")}>"Sign out"</button>
      </div>
    </header>
    <main class="flow"><drafts.UnsavedDrafts/>children()</main>
  </div>
  <dialog.ConfirmDialog/>
  <toasts.ToastList/>
  <tooltips.Tooltips/>
}

// Marks the link to the section of the app that's open.
fn current_if(section: Str) -> Literal? {
  if (router.segments().first() else "") == section { "page" } else { none }
}

// An input and its label. If what's typed is refused, Stet puts the reason after the label, inside
// the div.
pub view Field(label: Str, hint: Str = "", ...input) {
  <div>
    <label>{label} <input .../></label>
    if not hint.is_empty() { <small class="muted">{hint}</small> }
  </div>
}
