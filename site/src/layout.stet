// What the screens share.
import avatar { Avatar }
import icons { Icon }
import router
import widgets/dialog
import widgets/menus
import widgets/toasts
import ../../src/account
import ../../src/households
import ../../src/offers
import ./sign_in { SignInAgain }

// Goes around every screen, including those for visitors.
pub view Layout(children: view()) {
  <title>"Enough Until Next Season"</title>
  if Server.session_ended { <SignInAgain/> }

  // An invisible screen keeps its typing and its scroll position.
  <div class.signed-out={Server.session_ended}>
    children()<dialog.ConfirmDialog/><toasts.ToastList/>
  </div>

  // The last title wins, and the screen's may be private.
  if Server.session_ended { <title>"Sign in again"</title> }
}

// Goes around the screens about accounts, which need no household.
pub view Plain(children: view()) in Layout {
  <main class="flow narrow"><Brand/>children()</main>
}

// Goes around the screens of someone who belongs to a household.
pub view Shell(children: view()) in Layout {
  live name = await Server.account.my_name()
  live our_offers = await Server.offers.list()
  live to_answer = @our_offers.count(it => it.stage == :yours_to_answer)

  task live { await Server.follow_changes() }

  <div class="shell">
    <header>
      <Brand/>
      <nav>
        <a href="/" aria-current={current("")}><Icon name={icons.refrigerator}/>"Freezer"</a>
        <a href="/matches" aria-current={current("matches")}>
          <Icon name={icons.arrow_left_right}/>"Matches"
        </a>
        <a href="/neighbors" aria-current={current("neighbors")}>
          <Icon name={icons.users}/>"Neighbors"
        </a>
        <a href="/offers" aria-current={current("offers")}>
          <Icon name={icons.inbox}/>
          <span>
            "Offers" if @to_answer > 0 { <span class="count">"{@to_answer}"</span> }
          </span>
        </a>
        <a href="/household" aria-current={current("household")}>
          <Icon name={icons.house}/>"Household"
        </a>
      </nav>
      <div class="row"><AccountMenu name={@name}/></div>
    </header>
    <main class="flow">children()</main>
  </div>
}

view AccountMenu(name: Str) {
  <menus.Menu class="ghost icon" aria-label="Account menu">
    view label() { <Avatar name={name}/> }
    <menus.MenuLink href="/account">"Your account"</menus.MenuLink>
    <menus.MenuItem on.click={Server.sign_out("/")}>"Sign out"</menus.MenuItem>
  </menus.Menu>
}

fn current(section: Str) -> Literal? {
  if (router.segments().first() else "") == section { "page" } else { none }
}

pub view Brand() {
  <a class="brand" href="/">
    <Icon name={icons.snowflake}/><span>"Enough Until Next Season"</span>
  </a>
}

// An input and its label. If what's typed is refused, Stet puts the reason after the label, inside
// the div.
pub view Field(label: Str, hint: Str = "", ...input) {
  <div class="field">
    <label>{label} <input .../></label>
    if not hint.is_empty() { <small class="muted">{hint}</small> }
  </div>
}
