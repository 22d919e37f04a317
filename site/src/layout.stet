// The frames that go around the screens.
import avatar { Avatar }
import icons { Icon }
import router
import widgets/dialog
import widgets/toasts
import ../../src/account
import ./sign_in { SignInAgain }

// Goes around every screen, including the sign-in form.
pub view Layout(children: view()) {
  <title>"Talks Without Clashes"</title>
  if Server.session_ended { <SignInAgain/> }

  // An invisible screen keeps its typing and its scroll position.
  <div class.signed-out={Server.session_ended}>children()</div>
  <dialog.ConfirmDialog/>
  <toasts.ToastList/>

  // The last title wins, and the screen's may be private.
  if Server.session_ended { <title>"Sign in again"</title> }
}

// Goes around the screens that a visitor may see.
pub view Porch(children: view()) in Layout { <main class="flow narrow">children()</main> }

// Goes around the screens that need an account.
pub view Shell(children: view()) in Layout {
  live name = await Server.account.my_name()
  live is_organizer = await Server.account.is_organizer()

  task live { await Server.follow_changes() }

  <div class="shell">
    <header>
      <a class="brand" href="/"><Icon name={icons.sigma}/>"Talks Without Clashes"</a>
      <nav aria-label="Main">
        <NavLink section="speaking"><Icon name={icons.presentation}/>"My talks"</NavLink>
        <NavLink section="wishes"><Icon name={icons.star}/>"Wish list"</NavLink>
        <NavLink section="timetable"><Icon name={icons.calendar_days}/>"Timetable"</NavLink>
        <NavLink section="route"><Icon name={icons.route}/>"My route"</NavLink>
        <NavLink section="changes"><Icon name={icons.megaphone}/>"Changes"</NavLink>
        if @is_organizer {
          <NavLink section="organize"><Icon name={icons.sliders_horizontal}/>"Organize"</NavLink>
        }
      </nav>
      <div class="row account">
        <a href="/account" aria-label="Your account"><Avatar name={@name}/></a>
        <button class="ghost small" on.click={Server.sign_out("/")}>"Sign out"</button>
      </div>
    </header>
    <main class="flow">children()</main>
  </div>
}

view NavLink(section: Str, children: view()) {
  <a href="/{section}" aria-current={if router.segments().first() == section { "page" }}>
    children()
  </a>
}

pub view OrganizerLayout(children: view()) in Shell {
  <nav class="subnav" aria-label="Organize">
    <SubLink path="/organize">"Meeting"</SubLink>
    <SubLink path="/organize/venue">"Rooms and slots"</SubLink>
    <SubLink path="/organize/talks">"Talks"</SubLink>
    <SubLink path="/organize/timetable">"Draft"</SubLink>
    <SubLink path="/organize/changes">"Waiting changes"</SubLink>
    <SubLink path="/organize/people">"People"</SubLink>
  </nav>
  children()
}

view SubLink(path: Href, children: view()) {
  live is_current = "/{router.segments().join("/")}" == "{path}"

  <a href={path} aria-current={if @is_current { "page" }}>
    children()
  </a>
}

// An input and its label. If what's typed is refused, Stet puts the reason after the label, inside
// the div.
pub view Field(label: Str, ...input) {<div><label>{label} <input .../></label></div>}
