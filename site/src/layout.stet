// What the screens share.
import avatar { Avatar }
import icons { Icon }
import router
import widgets/dialog
import widgets/toasts
import widgets/tooltips
import ../../src/account
import ../../src/review
import ./sign_in { SignInAgain }

// Goes around every screen.
pub view Layout(children: view()) {
  <title>"A Room's Year of Light"</title>
  if Server.session_ended { <SignInAgain/> }

  // An invisible screen keeps its typing and its scroll position.
  <div class.signed-out={Server.session_ended}>children()</div>

  // The last title wins, and the screen's may be private.
  if Server.session_ended { <title>"Sign in again"</title> }
}

// Goes around the screens that a visitor can see.
pub view Doorstep(children: view()) in Layout { <main class="flow narrow">children()</main> }

// Goes around the screens that need an account.
pub view Shell(children: view()) in Layout {
  live me = await Server.account.me()

  task live { await Server.follow_changes() }

  // Midnight changes the figures without saving anything, and a page may be left open all night.
  task follow_the_date {
    loop {
      await sleep(30m)
      Server.refresh()
    }
  }

  <div class="shell">
    <header>
      <a class="brand" href="/" aria-label="Year of Light">
        <Icon name={icons.sun}/><span>"Year of Light"</span>
      </a>
      <nav>
        <NavLink href="/" section="rooms"><Icon name={icons.door_open}/>"Rooms"</NavLink>
        <NavLink href="/hand-in" section="hand-in">
          <Icon name={icons.pencil_line}/>"Hand in"
        </NavLink>
        <NavLink href="/sheets" section="sheets"><Icon name={icons.scroll_text}/>"Sheets"</NavLink>
        if @me.is_conservator { <ReviewLink/> }
        <NavLink href="/season" section="season">
          <Icon name={icons.calendar_days}/>"Season"
        </NavLink>
        if @me.is_conservator {
          <NavLink href="/people" section="people"><Icon name={icons.users}/>"People"</NavLink>
        }
      </nav>
      <div class="row">
        <a class="button ghost" href="/account" aria-label="Your account">
          <Avatar name={@me.name}/>
          <span class="own-name">{@me.name}</span>
        </a>
        <button class="ghost" on.click={Server.sign_out("/")}>"Sign out"</button>
      </div>
    </header>
    <main class="flow">children()</main>
  </div>
  <dialog.ConfirmDialog/>
  <toasts.ToastList/>
  <tooltips.Tooltips/>
}

view ReviewLink() {
  live waiting = Server.review.waiting_count()

  <NavLink href="/review" section="review">
    <Icon name={icons.inbox}/>
    "Review"
    if @waiting is some(count) and count > 0 { <span class="badge">"{count}"</span> }
  </NavLink>
}

// `section` is how the addresses of this link's screens begin.
view NavLink(section: Str, children: view(), ...a) {
  live is_current = (router.segments().first() else "rooms") == section

  <a aria-current={if @is_current { "page" }} ...>
    children()
  </a>
}

// An input and its label. If what's typed is refused, Stet puts the reason after the label, inside
// the div.
pub view Field(label: Str, hint: Str = "", ...input) {
  <div>
    <label>{label} <input .../></label>
    if not hint.is_empty() { <small class="muted">{hint}</small> }
  </div>
}

// Links to the screen at `path` for each of these years.
pub view YearLinks(path: Href, years: [Int], current: Int) {
  <nav class="years" aria-label="Year">
    for year in years {
      <a
        class="button ghost"
        href="{path}?year={year}"
        aria-current={if year == current { "page" }}
      >
        "{year}"
      </a>
    }
  </nav>
}

pub view DialogButtons(label: Str, on.cancel) {
  <footer>
    <button type="button" on.click={on.cancel()}>"Cancel"</button>
    <button class="primary">{label}</button>
  </footer>
}
