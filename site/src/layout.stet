// The frames that go around the screens.
import avatar { Avatar }
import icons { Icon }
import router
import widgets/dialog
import widgets/toasts
import widgets/tooltips
import ../../src/account
import ../../src/approvals
import ./sign_in { SignInAgain }

// Goes around every screen.
pub view Layout(children: view()) {
  <title>"Timesheets"</title>
  if Server.session_ended { <SignInAgain/> }

  // An invisible screen keeps its typing and its scroll position.
  <div class.signed-out={Server.session_ended}>children()</div>

  // The last title wins, and the screen's may be private.
  if Server.session_ended { <title>"Sign in again"</title> }
}

// Goes around the screens that a visitor can reach.
pub view Lobby(children: view()) in Layout { <Welcome>children()</Welcome> }

pub view Welcome(children: view()) {
  <main class="lobby stack">
    <a class="wordmark" href="/"><Icon name={icons.timer}/>"Timesheets"</a>
    children()
  </main>
}

// Goes around the screens that need an account.
pub view Shell(children: view()) in Layout {
  live me = await Server.account.me()
  live waiting_count = await Server.approvals.waiting_count()

  // Shows what other people have done meanwhile.
  task live { await Server.follow_changes() }

  <div class="shell side">
    <header>
      <a class="brand" href="/"><Icon name={icons.timer}/>"Timesheets"</a>
      <nav>
        <a href="/" aria-current={current_if("")}><Icon name={icons.calendar_days}/>"My week"</a>
        if @waiting_count is some(count) {
          <a href="/approvals" aria-current={current_if("approvals")}>
            <Icon name={icons.stamp}/>"Approvals"
            if count > 0 { <span class="badge primary">"{count}"</span> }
          </a>
        }
        <a href="/projects" aria-current={current_if("projects")}>
          <Icon name={icons.folder_kanban}/>"Projects"
        </a>
        if @me.is_payroll {
          <a href="/payroll" aria-current={current_if("payroll")}>
            <Icon name={icons.book_check}/>"Payroll"
          </a>
          <a href="/people" aria-current={current_if("people")}>
            <Icon name={icons.users}/>"People"
          </a>
        }
      </nav>
      <div class="row me">
        <Avatar name={@me.name}/>
        <a href="/account">{@me.name}</a>
        <button
          class="ghost icon end"
          aria-label="Sign out"
          data-tip="Sign out"
          on.click={Server.sign_out("/")}
        >
          <Icon name={icons.log_out}/>
        </button>
      </div>
    </header>
    <main class="flow">children()</main>
  </div>
  <dialog.ConfirmDialog/>
  <toasts.ToastList/>
  <tooltips.Tooltips/>
}

fn current_if(section: Str) -> Literal? {
  if (router.segments().first() else "") == section { "page" } else { none }
}

// An input and its label. If what's typed is refused, Stet puts the reason after the label, inside
// the div.
pub view Field(label: Str, ...input) {<div><label>{label} <input .../></label></div>}

// A button that shows only an icon, and has its label as a tooltip.
pub view IconButton(label: Str, children: view(), ...button) {
  <button class="ghost icon small" aria-label={label} data-tip={label} ...>children()</button>
}
