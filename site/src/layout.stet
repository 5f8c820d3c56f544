// What the screens share.
import avatar { Avatar }
import icons { Icon }
import router
import widgets/dialog
import widgets/menus
import widgets/toasts
import ../../src/account { Me }
import ./belt_picture { BeltPicture }
import ./sign_in { SignInAgain }

// Goes around every screen.
pub view Layout(children: view()) {
  <title>"The Office Title Belt"</title>
  if Server.session_ended { <SignInAgain/> }

  // An invisible screen keeps its typing and its scroll position.
  <div class.signed-out={Server.session_ended}>children()</div>
  <dialog.ConfirmDialog/>
  <toasts.ToastList/>

  // The last title wins, and the screen's may be private.
  if Server.session_ended { <title>"Sign in again"</title> }
}

// Goes around the screens that a visitor can see.
pub view VisitorLayout(children: view()) in Layout { <Doorway>children()</Doorway> }

pub view Doorway(children: view()) {
  <main class="flow doorway">
    <div class="arena">
      <BeltPicture engraving="Your name here"/>
      <p>"One belt, one champion, and a line of challengers they can't dodge."</p>
    </div>
    children()
  </main>
}

// Goes around the screens that need an account.
pub view Shell(children: view()) in Layout {
  live me = await Server.account.me()

  task live { await Server.follow_changes() }

  // A day can end with nothing being saved, and the page may be left open on a wall.
  task follow_the_date {
    loop {
      await sleep(5m)
      Server.refresh()
    }
  }

  <div class="shell">
    <header>
      <a class="brand" href="/"><Icon name={icons.trophy}/>"Title Belt"</a>
      <nav>
        <NavLink href="/"><Icon name={icons.crown}/>"Belt"</NavLink>
        <NavLink href="/reigns"><Icon name={icons.scroll_text}/>"Reigns"</NavLink>
        <NavLink href="/standings"><Icon name={icons.medal}/>"Standings"</NavLink>
        <NavLink href="/holidays"><Icon name={icons.tree_palm}/>"Holidays"</NavLink>
        <NavLink href="/rules"><Icon name={icons.scale}/>"Rules"</NavLink>
      </nav>
      <AccountMenu me={@me}/>
    </header>
    <main class="flow">children()</main>
  </div>
}

view NavLink(href: Href, children: view()) {
  live is_current = "/{router.segments().first() else ""}" == "{href}"

  <a href={href} aria-current={if @is_current { "page" }}>
    children()
  </a>
}

view AccountMenu(me: Me) {
  <div class="row">
    <menus.Menu class="ghost" aria-label="Your menu">
      view label() {
        <Avatar name={me.name}/>
        <span class="wide-only">{me.name}</span>
      }
      <menus.MenuLink href="/account">"Your account"</menus.MenuLink>
      if me.role is not :player { <menus.MenuLink href="/people">"People"</menus.MenuLink> }
      <menus.MenuItem on.click={Server.sign_out("/")}>"Sign out"</menus.MenuItem>
    </menus.Menu>
  </div>
}

// An input and its label. If what's typed is refused, Stet puts the reason after the label, inside
// the div.
pub view Field(label: Str, ...input) {<div><label>{label} <input .../></label></div>}
