// The frame around the screens.
import avatar { Avatar }
import icons { Icon }
import router
import widgets/dialog
import widgets/menus
import widgets/toasts
import ../../src/account
import ./open_form { OpenProblemForm }
import ./sign_in { SignInAgain }

// Goes around every screen, including those that a visitor sees.
pub view Layout(children: view()) {
  <title>"Shift Briefing"</title>
  if Server.session_ended { <SignInAgain/> }

  // An invisible screen keeps its typing and its scroll position.
  <div class.signed-out={Server.session_ended}>children()</div>

  // The last title wins, and the screen's may be private.
  if Server.session_ended { <title>"Sign in again"</title> }
}

// Goes around the screens that need no account.
pub view VisitorLayout(children: view()) in Layout { <Doorway>children()</Doorway> }

pub view Doorway(children: view()) {
  <main class="flow doorway">
    <Brand/>
    children()
  </main>
}

// Goes around the screens of someone who is signed in.
pub view Shell(children: view()) in Layout {
  live name = await Server.account.my_name()
  live is_officer = await Server.account.is_officer()

  task live { await Server.follow_changes() }

  // Shifts begin and end without anything being saved.
  task follow_clock {
    loop {
      await sleep(1m)
      Server.refresh()
    }
  }

  <div class="shell">
    <header class="dark">
      <Brand/>
      <nav>
        <NavLink href="/" sections={["", "briefings"]}>
          <Icon name={icons.clipboard_list}/>"Briefing"
        </NavLink>
        <NavLink href="/roster" sections={["roster"]}>
          <Icon name={icons.calendar_days}/>"Roster"
        </NavLink>
        <NavLink href="/stations" sections={["stations", "vehicles"]}>
          <Icon name={icons.warehouse}/>"Stations"
        </NavLink>
        if @is_officer {
          <NavLink href="/roll-call" sections={["roll-call"]}>
            <Icon name={icons.list_checks}/>"Roll call"
          </NavLink>
          <NavLink href="/people" sections={["people"]}><Icon name={icons.users}/>"People"</NavLink>
        }
      </nav>
      <div class="row">
        <menus.Menu class="ghost" aria-label="Your account">
          view label() {
            <Avatar name={@name}/><span class="wide-only">{@name}</span>
          }
          <menus.MenuLink href="/account">"Name and password"</menus.MenuLink>
          <menus.MenuItem on.click={Server.sign_out("/")}>"Sign out"</menus.MenuItem>
        </menus.Menu>
      </div>
    </header>
    <main class="flow">children()</main>
  </div>
  <OpenProblemForm/>
  <dialog.ConfirmDialog/>
  <toasts.ToastList/>
}

view Brand() {
  <a class="brand" href="/"><Icon name={icons.flame}/>"Shift Briefing"</a>
}

// The link is marked as current while the address begins with one of its sections.
view NavLink(sections: [Str], children: view(), ...a) {
  live is_current = sections.has(router.segments().first() else "")

  <a aria-current={if @is_current { "page" }} ...>
    children()
  </a>
}
