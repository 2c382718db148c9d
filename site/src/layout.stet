// The frames that go around the screens.
import avatar { Avatar }
import icons { Icon }
import router
import widgets/dialog
import widgets/toasts
import ../../src/account
import ./sign_in { SignInAgain }
import ./unsent_work { UnsentWork }

// Goes around every screen.
pub view Layout(children: view()) {
  <title>"Hotline Nights Owed"</title>
  if Server.session_ended { <SignInAgain/> }

  // An invisible screen keeps its typing and its scroll position.
  <div class.signed-out={Server.session_ended}>children()</div>
  <dialog.ConfirmDialog/>
  <toasts.ToastList/>

  // The last title wins, and the screen's may be private.
  if Server.session_ended { <title>"Sign in again"</title> }
}

// Goes around the screens that need an account.
pub view Shell(children: view()) in Layout {
  live me = await Server.account.me()
  live section = router.segments().first() else "seasons"

  task live { await Server.follow_changes() }

  <div class="shell">
    <header>
      <a class="brand" href="/"><Icon name={icons.tractor}/>"Hotline Nights"</a>
      <nav aria-label="Main">
        <a href="/" aria-current={if @section == "seasons" or @section == "new-season" { "page" }}>
          <Icon name={icons.wheat}/>
          "Seasons"
        </a>
        if @me.is_coordinator {
          <a href="/people" aria-current={if @section == "people" { "page" }}>
            <Icon name={icons.users}/>
            "People"
          </a>
        }
        <a href="/account" aria-current={if @section == "account" { "page" }}>
          <Icon name={icons.key_round}/>
          "Account"
        </a>
      </nav>
      <div class="row end">
        <Avatar name={@me.name}/>
        <span class="wide-only">{@me.name}</span>
        <button class="ghost small" on.click={Server.sign_out("/")}>"Sign out"</button>
      </div>
    </header>
    <main class="flow">children()</main>
  </div>
}

// Goes around those screens, apart from a season's, which are in `SeasonLayout`.
pub view PlainLayout(children: view()) in Shell {
  <UnsentWork/>
  children()
}

// Goes around the screens that need no account.
pub view VisitorLayout(children: view()) in Layout { <Doorway>children()</Doorway> }

// Says what the app is for, beside a form or a message.
pub view Doorway(children: view()) {
  <div class="doorway">
    <aside>
      <p class="brand"><Icon name={icons.tractor}/>"Hotline Nights Owed"</p>
      <p class="pitch">"The worse the night, the more it counts."</p>
      <p>
        "Score the harvest nights that you'd least like to work. Everyone's points set what each night is worth, and you claim nights until your share is covered."
      </p>
    </aside>
    <main class="stack">children()</main>
  </div>
}

// An input and its label. If what's typed is refused, Stet puts the reason after the label, inside
// the div.
pub view Field(label: Str, hint: Str = "", ...input) {
  <div>
    <label>{label} <input .../></label>
    if not hint.is_empty() { <small class="hint">{hint}</small> }
  </div>
}
