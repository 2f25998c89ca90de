// What the screens share.
import drafts
import icons { Icon }
import router
import extra/data_table
import widgets/dialog
import widgets/toasts
import ../../src/account
import ../../src/publishing
import ../../src/review
import ./review_queue { to_decide_in }
import ./sign_in { SignInAgain }

// Goes around every screen.
view Layout(children: view()) {
  <title>"Tender Quantity Queries"</title>
  if Server.session_ended { <SignInAgain/> }

  // An invisible screen keeps its typing and its scroll position.
  <div class.signed-out={Server.session_ended}>
    children()
    <drafts.UnsavedDrafts/>
    <dialog.ConfirmDialog/>
    <toasts.ToastList/>
  </div>

  // The last title wins, and the screen's may be private.
  if Server.session_ended { <title>"Sign in again"</title> }
}

// The bar along the top. Each screen in it draws its own <main>.
pub view Shell(children: view()) in Layout {
  live viewer = await Server.account.viewer()

  task live { await Server.follow_changes() }

  <div class="shell">
    <header class="dark top-bar">
      <a class="brand" href="/"><Icon name={icons.ruler}/>"Quantity Queries"</a>
      <nav>
        <NavLink section="items" href="/"><Icon name={icons.table_2}/>"Bill"</NavLink>
        <NavLink section="addenda" href="/addenda"><Icon name={icons.file_text}/>"Addenda"</NavLink>
        if @viewer?.is_estimator == true {
          <EstimatorLinks/>
        } else if @viewer is not none {
          <NavLink section="queries" href="/queries">
            <Icon name={icons.message_square}/>"My queries"
          </NavLink>
        }
      </nav>
      <div class="row">
        if @viewer is some(viewer) {
          <a class="account-link" href="/account">{viewer.name}</a>
          <button class="ghost small" on.click={Server.sign_out("/")}>"Sign out"</button>
        } else {
          <a class="button small primary" href="/sign-in">"Sign in or join"</a>
        }
      </div>
    </header>
    children()
  </div>
}

view EstimatorLinks() {
  live queue = Server.review.queue()
  live pending = Server.publishing.pending()
  live undecided = if @queue is some(items) { to_decide_in(items).size } else { 0 }
  live unsent = if @pending is some(it) { it.corrections.size + it.replies.size } else { 0 }

  <NavLink section="review" href="/review">
    <Icon name={icons.scale}/>"Review" <Tally count={@undecided}/>
  </NavLink>
  <NavLink section="publish" href="/publish">
    <Icon name={icons.send}/>"Publish" <Tally count={@unsent}/>
  </NavLink>
  <NavLink section="people" href="/people"><Icon name={icons.users}/>"People"</NavLink>
}

view Tally(count: Int) {
  if count > 0 { <span class="badge">"{count}"</span> }
}

// `section` is the first segment of the addresses that belong to the link.
view NavLink(section: Str, children: view(), ...a) {
  live is_current = (router.segments().first() else "items") == section

  <a aria-current={if @is_current { "page" }} ...>
    children()
  </a>
}

// Goes around a screen that's just a short form or list.
pub view Narrow(children: view()) in Shell { <main class="flow narrow">children()</main> }

// An input and its label. If what's typed is refused, Stet puts the reason after the label, inside
// the div.
pub view Field(label: Str, ...input) {<div><label>{label} <input .../></label></div>}

// Given this, a table draws all of an item's rows, in the order that they come.
pub const one_page = data_table.Query { page_size: 1_000 }
