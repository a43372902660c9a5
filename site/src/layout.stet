// The frames that go around the screens.
import avatar { Avatar }
import icons { Icon }
import router
import widgets/dialog
import widgets/toasts
import ../../src/account
import ../../src/overview
import ./sign_in { SignInAgain }

// Goes around every screen.
pub view Layout(children: view()) {
  <title>"News From Your Nest"</title>
  if Server.session_ended { <SignInAgain/> }

  // An invisible screen keeps its typing and its scroll position.
  <div class.signed-out={Server.session_ended}>children()</div>

  // The last title wins, and the screen's may be private.
  if Server.session_ended { <title>"Sign in again"</title> }
}

// Goes around the screens that need no account.
pub view Porch(children: view()) in Layout { <Welcome>children()</Welcome> }

pub view Welcome(children: view()) {
  <div class="welcome">
    <header class="dark">
      <img src="/penguin.svg" alt=""/>
      <h1>"News From Your Nest"</h1>
      <p>
        "Every sponsor hears what happened at their nest, and hears the bad news before we ask again."
      </p>
    </header>
    <main class="stack">children()</main>
  </div>
}

// Goes around the screens that need an account.
pub view Shell(children: view()) in Layout {
  live me = await Server.account.me()
  live losses = await Server.overview.count_with_losses()

  task live { await Server.follow_changes() }

  <div class="shell side">
    <header class="dark">
      <a class="brand" href="/"><img src="/penguin.svg" alt=""/>"News From Your Nest"</a>
      <nav>
        if @me.allowed.has(:keep_book) {
          <NavLink section="to-tell" icon={icons.mail} label="To tell" tally={@losses}/>
          <NavLink section="mailings" icon={icons.mails} label="Mailings"/>
          <NavLink section="renewals" icon={icons.calendar_sync} label="Renewals"/>
          <NavLink section="sponsors" icon={icons.book_heart} label="Sponsors"/>
        }
        <NavLink section="nests" icon={icons.egg} label="Nests"/>
        if @me.allowed.has(:manage_team) {
          <NavLink section="team" icon={icons.users} label="Team"/>
        }
      </nav>
      <div class="row me">
        <a href="/account" aria-label="Your account">
          <Avatar name={@me.name}/>
          <span class="wide-only">{@me.name}<small>{@me.role.title}</small></span>
        </a>
        <button
          class="ghost icon"
          title="Sign out"
          aria-label="Sign out"
          on.click={Server.sign_out("/")}
        >
          <Icon name={icons.log_out}/>
        </button>
      </div>
    </header>
    <main class="flow">children()</main>
  </div>
  <dialog.ConfirmDialog/>
  <toasts.ToastList/>
}

view NavLink(section: Str, icon: icons.Drawing, label: Str, tally: Int = 0) {
  <a href="/{section}" aria-current={if router.segments().first() == section { "page" }}>
    <Icon name={icon}/>
    {label}
    if tally > 0 {
      <span class="tally" title="Sponsors with a loss to hear about">"{tally}"</span>
    }
  </a>
}

// Sends each person to where their work starts.
view Home() at "/" in Shell {
  live me = await Server.account.me()

  task go {
    if @me.allowed.has(:keep_book) { router.replace("/to-tell") } else { router.replace("/nests") }
  }
}
