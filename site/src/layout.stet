// What the screens share.
import avatar { Avatar }
import icons { Icon }
import router
import widgets/dialog
import widgets/toasts
import widgets/tooltips
import ../../share/typed_text { isolated }
import ../../src/account
import ./sign_in { SignInAgain }

// Goes around every screen.
pub view Layout(children: view()) {
  <title>"Whose Boat Would Be Out"</title>
  if Server.session_ended { <SignInAgain/> }

  // An invisible screen keeps its typing and its scroll position.
  <div class.signed-out={Server.session_ended}>children()</div>
  <dialog.ConfirmDialog/>
  <toasts.ToastList/>
  <tooltips.Tooltips delay={100ms}/>

  // The last title wins, and the screen's may be private.
  if Server.session_ended { <title>"Sign in again"</title> }
}

// Goes around the screens that a visitor can open.
pub view Porch(children: view()) in Layout { <main class="flow narrow">children()</main> }

// Goes around the screens that need an account.
pub view Shell(children: view()) in Layout {
  live me = await Server.account.me()

  // Shows what the rest of the club does meanwhile.
  task live { await Server.follow_changes() }

  <div class="shell">
    <header class="dark masthead">
      <a class="brand" href="/"><Icon name={icons.sailboat}/>"Whose Boat Would Be Out"</a>
      <nav>
        if @me.role is not :waiting {
          <NavLink href="/" sections={["", "ballots"]} icon={icons.vote}>"Ballots"</NavLink>
          <NavLink href="/fleet" sections={["fleet", "boats"]} icon={icons.sailboat}>
            "Fleet"
          </NavLink>
          <NavLink href="/propose" sections={["propose"]} icon={icons.ruler}>"Propose"</NavLink>
        }
        if @me.role is :measurer {
          <NavLink href="/classes" sections={["classes"]} icon={icons.shapes}>"Classes"</NavLink>
        }
        if @me.is_staff {
          <NavLink href="/people" sections={["people"]} icon={icons.users}>"People"</NavLink>
        }
      </nav>
      <div class="row end">
        <a class="me" href="/account" aria-label="Your account">
          <Avatar name={@me.name}/>
          <span class="wide-only">{isolated(@me.name)}</span>
        </a>
        <button class="ghost small" on.click={Server.sign_out("/")}>"Sign out"</button>
      </div>
    </header>
    <main class="flow">children()</main>
  </div>
}

// `sections` are the first segments of the addresses at which this link is the current one.
view NavLink(href: Href, sections: List<Text>, icon: icons.Drawing, children: view()) {
  live is_current = sections.has(router.segments().first() else "")

  <a href={href} aria-current={if @is_current { "page" }}>
    <Icon name={icon}/>children()
  </a>
}

// An input and its label. If what's typed is refused, Stet puts the reason after the label, inside
// the div.
pub view Field(label: Str, ...input) {<div><label>{label} <input .../></label></div>}
