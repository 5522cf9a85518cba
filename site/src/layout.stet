// What the screens share.
import avatar { Avatar }
import drafts
import icons { Icon }
import router
import widgets/dialog
import widgets/menus
import widgets/toasts
import ../../src/account { Me }
import ../../src/board
import ./quotes { Quotes }
import ./sign_in { SignInAgain }

// Goes around every screen.
pub view Layout(children: view()) {
  <title>"One Question"</title>
  if Server.session_ended { <SignInAgain/> }

  // An invisible screen keeps its typing and its scroll position.
  <div class.signed-out={Server.session_ended}>children()</div>
  <dialog.ConfirmDialog/>
  <toasts.ToastList/>

  // The last title wins, and the screen's may be private.
  if Server.session_ended { <title>"Sign in again"</title> }
}

// Goes around the screens that need an account.
pub view Shell(children: view()) in Layout {
  live me = await Server.account.me()
  live archive_has_news = Server.board.archive_has_news()
  live section = router.segments().first() else "notices"

  task live { await Server.follow_changes() }

  <div class="shell">
    <header>
      <Brand/>
      <nav>
        <a href="/" aria-current={if @section == "notices" { "page" }}>
          <Icon name={icons.pin}/>"Board"
        </a>
        <a
          href="/archive"
          aria-current={if @section == "archive" { "page" }}
          title={if @archive_has_news == true { "There's something new here" }}
        >
          <span class="dotted">
            <Icon name={icons.archive}/>
            if @archive_has_news == true { <span class="news-dot"></span> }
          </span>
          "Archive"
        </a>
        if @me.is_manager {
          <a href="/people" aria-current={if @section == "people" { "page" }}>
            <Icon name={icons.users}/>"People"
          </a>
        }
      </nav>
      <AccountMenu me={@me}/>
    </header>
    <main class="flow">
      children()
      <drafts.UnsavedDrafts/>
      <Quotes status={true}/>
    </main>
  </div>
}

view AccountMenu(me: Me) {
  <div class="row">
    <menus.Menu class="ghost" aria-label="Your account">
      view label() {
        <Avatar name={me.name}/>
        <span class="wide-only typed">{me.name}</span>
      }
      <menus.MenuLink href="/account">"Account"</menus.MenuLink>
      <menus.MenuItem on.click={Server.sign_out("/")}>"Sign out"</menus.MenuItem>
    </menus.Menu>
  </div>
}

// Goes around the screens that a visitor can see.
pub view LobbyLayout(children: view()) in Layout { <Lobby>children()</Lobby> }

pub view Lobby(children: view()) {
  <main class="flow lobby">
    <Brand/>
    children()
  </main>
}

view Brand() {
  <a class="brand" href="/"><Icon name={icons.message_circle_question_mark}/>"One Question"</a>
}

// An input and its label. If what's typed is refused, Stet puts the reason after the label, inside
// the div.
pub view Field(label: Str, ...input) {<div><label>{label} <input dir="auto" .../></label></div>}
