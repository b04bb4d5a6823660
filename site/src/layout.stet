// What the screens share.
import avatar { Avatar }
import icons { Icon }
import router
import widgets/dialog
import ./sign_in { SignInAgain }
import ../../src/account
import ../../src/news

// Goes around every screen.
pub view Layout(children: view()) {
  <title>"Share My Horse"</title>
  if Server.session_ended { <SignInAgain/> }

  // An invisible screen keeps its typing and its scroll position.
  <div class.signed-out={Server.session_ended}>children()</div>

  // The last title wins, and the screen's may be private.
  if Server.session_ended { <title>"Sign in again"</title> }
}

// Goes around the small screens that work without an account.
pub view Narrow(children: view()) in Layout { <main class="flow narrow">children()</main> }

// Goes around the screens that need an account.
pub view Shell(children: view()) in Layout {
  live name = await Server.account.my_name()
  live unread = await Server.news.count()
  live area: Text = router.segments().first() else ""

  // Shows what the rest of the stable has done meanwhile.
  task live { await Server.follow_changes() }

  <div class="shell">
    <header>
      <a class="brand" href="/">"Share My Horse"</a>
      <nav>
        <a href="/" aria-current={if @area is "" | "horses" { "page" }}>
          <Icon name={icons.layout_grid}/>"Board"
        </a>
        <a href="/my-week" aria-current={if @area == "my-week" { "page" }}>
          <Icon name={icons.calendar_days}/>"My week"
        </a>
        <a href="/proposals" aria-current={if @area == "proposals" { "page" }}>
          <Icon name={icons.handshake}/>
          <span>
            "Proposals"
            if @unread > 0 { <span class="news">"{@unread} new"</span> }
          </span>
        </a>
        <a href="/statement" aria-current={if @area == "statement" { "page" }}>
          <Icon name={icons.receipt}/>"Statement"
        </a>
      </nav>
      <div class="row">
        <a href="/account" aria-label="Your account"><Avatar name={@name}/></a>
        <button class="ghost" on.click={Server.sign_out("/")}>"Sign out"</button>
      </div>
    </header>
    <main class="flow">children()</main>
  </div>
  <dialog.ConfirmDialog/>
}

// An input and its label. If what's typed is refused, Stet puts the reason after the label, inside
// the div.
pub view Field(label: Str, ...input) {<div><label>{label} <input .../></label></div>}
