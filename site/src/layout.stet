// The frames that go around the screens.
import avatar { Avatar }
import icons { Icon }
import router
import widgets/dialog
import widgets/toasts
import widgets/tooltips
import ../../src/account
import ../../src/notices
import ./notice_list { NoticeList }
import ./sign_in { SignInAgain }
import ./steady_sheet { start_afresh }

// Goes around every screen, including the sign-in form.
pub view Layout(children: view()) {
  <title>"Watchful Eye"</title>
  if Server.session_ended { <SignInAgain/> }

  // An invisible screen keeps its typing and its scroll position.
  <div class.signed-out={Server.session_ended}>
    children()
    <dialog.ConfirmDialog/>
    <toasts.ToastList/>
    <tooltips.Tooltips/>
  </div>

  // The last title wins, and the screen's may be private.
  if Server.session_ended { <title>"Sign in again"</title> }
}

// Goes around the screens that need no account.
pub view PlainLayout(children: view()) in Layout { <main class="flow narrow">children()</main> }

// Goes around the screens that need an account.
pub view Shell(children: view()) in Layout {
  live me = await Server.account.me()
  live unread = await Server.notices.mine()

  task live { await Server.follow_changes() }

  <div class="shell">
    <header>
      <a class="brand" href="/" on.click={start_afresh()}><Icon name={icons.eye}/>"Watchful Eye"</a>
      <nav>
        <NavLink section="" icon={icons.calendar_days}>"Sheet"</NavLink>
        if @me.is_supervisor {
          <NavLink section="shifts" icon={icons.clock}>"Shifts"</NavLink>
          <NavLink section="students" icon={icons.graduation_cap}>"Students"</NavLink>
          <NavLink section="machines" icon={icons.cog}>"Machines"</NavLink>
          <NavLink section="people" icon={icons.users}>"People"</NavLink>
        } else {
          <NavLink section="bookings" icon={icons.bookmark}>"My bookings"</NavLink>
          <NavLink section="ratings" icon={icons.graduation_cap}>"My ratings"</NavLink>
        }
      </nav>
      <div class="row">
        <a class="account" href="/account" aria-label="Your account">
          <Avatar name={@me.name}/>
          <span class="wide-only">{@me.name}</span>
        </a>
        // This waits for unfinished saves itself, and holds even if the tab is closed meanwhile.
        <button class="ghost small" on.click={Server.sign_out("/")}>"Sign out"</button>
      </div>
    </header>
    <main class="flow">
      <NoticeList unread={@unread}/>
      children()
    </main>
  </div>
}

view NavLink(section: Str, icon: icons.Drawing, children: view()) {
  live is_current = (router.segments().first() else "") == section

  <a
    href={if section.is_empty() { "/" } else { "/{section}" }}
    aria-current={if @is_current { "page" }}
    on.click={if section.is_empty() { start_afresh() }}
  >
    <Icon name={icon}/>children()
  </a>
}
