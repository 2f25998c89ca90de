// The new items that the estimator hasn't published.
import calls
import icons { Icon }
import router
import widgets/dialog
import ../../src/drafting { NewItem }
import ./figures { Measured, amount }
import ./layout { Shell }
import ./measurements_form { Measurements }
import ./tender_forms { EditItemDialog }

pub fn address_of_item(reference: Str, is_draft: Bool) -> Href {
  if is_draft { "/drafts/{reference}" } else { "/items/{reference}" }
}

view DraftScreen(reference: Text) at "/drafts/{reference}" in Shell {
  live draft = await Server.drafting.one(reference)
  live decision = calls.deciding_on(@draft)
  var is_editing = false

  fn discard() {
    question = "Discard {reference} and its measurements?"
    detail =
      "Its reports go back under “Not in the bill”, and any that you've accepted are reopened."
    if await dialog.confirm(question, detail: detail, accept: "Discard", is_destructive: true) {
      await Server.drafting.discard(@decision.seen)
      router.replace("/")
    }
  }

  <title>"Draft {reference}"</title>
  <main class="flow">
    <header>
      <hgroup>
        <h1>
          "{reference} · {@draft.item.section} " <DraftBadge/>
          if @draft.stage is :kept_back { " " <KeptBackBadge/> }
        </h1>
        <p>{@draft.item.description}</p>
      </hgroup>
      <button class="ghost" on.click={await discard()}>"Discard draft"</button>
      <button on.click={@is_editing = true}>"Edit draft"</button>
    </header>
    <Measurements item={@draft.item}>
      if @draft.stage is :kept_back {
        "This item stays out of every addendum until you include it on the "
        <a href="/publish">"publish screen"</a> "."
      } else {
        "Your next addendum will add this item to the bill, with their total as its quantity."
      }
    </Measurements>
    if @is_editing {
      <EditItemDialog item={@draft.item} is_issued={true} on.close={@is_editing = false}/>
    }
  </main>
}

pub view DraftBadge() {
  <span class="badge"><Icon name={icons.lock}/>"Draft"</span>
}

view KeptBackBadge() { <span class="badge warning">"Kept back"</span> }

pub view DraftList() {
  live new_items = Server.drafting.new_items()

  drafts = (@new_items else return).filter(it => it.stage.is_draft)

  if drafts.is_empty() { return }

  <section class="card stack" aria-label="Drafts">
    <hgroup>
      <h2>"Drafts"</h2>
      <p>
        "Only estimators see these. Publishing adds them to the bill, apart from any that you keep back."
      </p>
    </hgroup>
    <ul class="list drafts">
      for draft in drafts key draft.item.reference {
        <li><DraftSummary draft={draft}/></li>
      }
    </ul>
  </section>
}

// What a list's row says about a draft. `children` go below its wording.
pub view DraftSummary(draft: NewItem, children: view()) {
  live item = draft.item

  <div>
    <a href="/drafts/{@item.reference}">"{@item.reference} · {@item.section}"</a>
    if draft.stage is :kept_back { " " <KeptBackBadge/> }
    <small class="typed">{@item.description}</small>
    children()
  </div>
  <Measured figure={amount(draft.total)} unit={@item.unit}/>
}
