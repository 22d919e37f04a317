// The frames that go around the screens.
import avatar { Avatar }
import icons { Icon }
import router
import widgets/dialog
import widgets/toasts
import ../../src/account
import ./sign_in { SignInAgain }

// Goes around every screen, including the sign-in form.
pub view Layout(children: view()) {
  <title>"Talks Without Clashes"</title>
  if Server.session_ended { <SignInAgain/> }

  // An invisible screen keeps its typing and its scroll position.
  <div class.signed-out={Server.session_ended}>children()</div>
  <dialog.ConfirmDialog/>
  <toasts.ToastList/>

  // The last title wins, and the screen's may be private.
  if Server.session_ended { <title>"Sign in again"</title> }
}

// Goes around the screens that a visitor may see.
pub view Porch(children: view()) in Layout { <main class="flow narrow">children()</main> }

// Goes around the screens that need an account.
pub view Shell(children: view()) in Layout {
  live name = await Server.account.my_name()
  live is_organizer = await Server.account.is_organizer()

  task live { await Server.follow_changes() }

  <div class="shell">
    <header>
      <a class="brand" href="/"><Icon name={icons.sigma}/>"Talks Without Clashes"</a>
      <nav aria-label="Main">
        <a href="/speaking" aria-current={if is_under("speaking") { "page" }}>
          <Icon name={icons.presentation}/>"My talks"
        </a>
        <a href="/wishes" aria-current={if is_under("wishes") { "page" }}>
          <Icon name={icons.star}/>"Wish list"
        </a>
        <a href="/timetable" aria-current={if is_under("timetable") { "page" }}>
          <Icon name={icons.calendar_days}/>"Timetable"
        </a>
        if @is_organizer {
          <a href="/organize" aria-current={if is_under("organize") { "page" }}>
            <Icon name={icons.sliders_horizontal}/>"Organize"
          </a>
        }
      </nav>
      <div class="row account">
        <a href="/account" aria-label="Your account"><Avatar name={@name}/></a>
        <button class="ghost small" on.click={Server.sign_out("/")}>"Sign out"</button>
      </div>
    </header>
    <main class="flow">children()</main>
  </div>
}

fn is_under(section: Str) -> Bool { router.segments().first() == section }

pub view OrganizerLayout(children: view()) in Shell {
  live page = router.segments().get(1) else ""

  <nav class="subnav" aria-label="Organize">
    <a href="/organize" aria-current={if @page == "" { "page" }}>
      "Meeting"
    </a>
    <a href="/organize/venue" aria-current={if @page == "venue" { "page" }}>
      "Rooms and slots"
    </a>
    <a href="/organize/timetable" aria-current={if @page == "timetable" { "page" }}>
      "Draft"
    </a>
    <a href="/organize/people" aria-current={if @page == "people" { "page" }}>
      "People"
    </a>
  </nav>
  children()
}

// An input and its label. If what's typed is refused, Stet puts the reason after the label, inside
// the div.
pub view Field(label: Str, ...input) {<div><label>{label} <input .../></label></div>}
