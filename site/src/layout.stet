// What the screens share.
import avatar { Avatar }
import drafts
import icons { Icon }
import router
import widgets/dialog
import widgets/menus
import widgets/toasts
import ../../src/account { Profile }
import ../../src/own_conversations
import ./sign_in { SignInAgain, SignInButton }

const app_name = "Did This Page Help"

// Goes around every screen, including the sign-in form.
pub view Layout(children: view()) {
  <title>{app_name}</title>
  if Server.session_ended { <SignInAgain/> }

  // An invisible screen keeps its typing and its scroll position.
  <div class.signed-out={Server.session_ended}>children()</div>

  // The last title wins, and the screen's may be private.
  if Server.session_ended { <title>"Sign in again"</title> }
}

// Adds the navigation. Each screen draws its own <main>, since they differ in width.
pub view Shell(children: view()) in Layout {
  live me = await Server.account.me()
  live unopened = await Server.own_conversations.unopened()

  task live { await Server.follow_changes() }

  <div class="shell">
    <header>
      <a class="brand" href="/"><Icon name={icons.life_buoy}/>{app_name}</a>
      if @me is some(me) {
        <Navigation me={me} unopened={@unopened}/>
        <AccountMenu me={me}/>
      } else {
        <SignInButton label="Sign in or join" class="end"/>
      }
    </header>
    children()
  </div>
  <drafts.UnsavedDrafts/>
  <dialog.ConfirmDialog/>
  <toasts.ToastList/>
}

// For a screen that's just one short form.
pub view Narrow(children: view()) in Shell { <main class="flow narrow">children()</main> }

view Navigation(me: Profile, unopened: Int) {
  <nav>
    <SectionLink section="articles" href="/"><Icon name={icons.book_open}/>"Articles"</SectionLink>
    <SectionLink section="verdicts" href="/verdicts">
      <Icon name={icons.message_square}/>"Your verdicts"
      if unopened > 0 {
        <span class="badge primary unopened">"{unopened}"</span>
        <span class="sr-only">"with new messages"</span>
      }
    </SectionLink>
    if me.is_writer {
      <SectionLink section="ranking" href="/ranking">
        <Icon name={icons.list_ordered}/>"Ranking"
      </SectionLink>
    }
    if me.is_admin {
      <SectionLink section="people" href="/people"><Icon name={icons.users}/>"People"</SectionLink>
    }
  </nav>
}

view SectionLink(section: Str, children: view(), ...a) {
  live is_current = (router.segments().first() else "articles") == section

  <a aria-current={if @is_current { "page" }} ...>
    children()
  </a>
}

view AccountMenu(me: Profile) {
  <menus.Menu aria-label="Your account" class="ghost end">
    view label() {
      <Avatar name={me.name}/>
      <span class="wide-only own-name">{me.name}</span>
    }
    <menus.MenuLink href="/account">"Password"</menus.MenuLink>
    <menus.MenuItem on.click={Server.sign_out("/")}>"Sign out"</menus.MenuItem>
  </menus.Menu>
}

pub view BackLink(children: view(), ...a) {
  <a class="back" ...><Icon name={icons.arrow_left}/>children()</a>
}

// An input and its label. If what's typed is refused, Stet puts the reason after the label, inside
// the div.
pub view Field(label: Str, ...input) {<div><label>{label} <input .../></label></div>}
