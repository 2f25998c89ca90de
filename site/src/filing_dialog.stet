// Choosing the new item to file a report under, or drafting one for it.
import text_search
import widgets/combobox
import widgets/dialog
import ../../src/bill { BillItem }
import ../../src/drafting { NewItem }
import ../../src/review { Review }
import ./draft_screen { DraftBadge }
import ./tender_forms { DraftItemDialog }

type Choice = existing(item: BillItem, is_draft: Bool) | another

fn choices_for(shown: Review, new_items: [NewItem], typed: Str) -> List<Choice> {
  fitting = new_items.filter(it => {
    it.item.unit == shown.summary.unit
      and not is_filed_under(shown, it.item)
      and text_search.contains("{it.item.reference} {it.item.description}", typed)
  })

  fitting.map(it => Choice.existing(it.item, it.stage.is_draft)) + [Choice.another]
}

fn is_filed_under(shown: Review, item: BillItem) -> Bool {
  shown.against is :item(current, _) and current.reference == item.reference
}

// `on.choose` gets the item's reference.
pub view FilingDialog(shown: Review, on.close, on.choose: Text) {
  live new_items = Server.drafting.new_items()
  var typed = ""
  var is_drafting = false
  live choices = @new_items.map(items => choices_for(shown, items, @typed)) else []

  if @is_drafting {
    <DraftItemDialog unit={shown.summary.unit} on.close={on.close()} on.saved={on.choose(value)}/>
    return
  }

  <dialog.Dialog aria-label="File this report" on.close={on.close()}>
    <div class="stack">
      <h2>"File the report from {shown.summary.bidder}"</h2>
      <p class="muted">
        "Choose a new item that's in {shown.summary.unit.symbol}. The bidder can't tell."
        if shown.summary.unsent?.verdict == :accepted { " Moving it reopens your acceptance." }
      </p>
      <combobox.Combobox
        aria-label="New item"
        placeholder="Search by reference or wording"
        autofocus
        mode={:always_open}
        text={@typed}
        options={@choices}
        on.input={@typed = value}
        on.pick={
          if value is :existing(item, _) { on.choose(item.reference) } else { @is_drafting = true }
        }
      >
        view row(choice) { <ChoiceLabel choice={choice}/> }
      </combobox.Combobox>
      <div class="row"><button class="end" on.click={on.close()}>"Cancel"</button></div>
    </div>
  </dialog.Dialog>
}

view ChoiceLabel(choice: Choice) {
  match choice {
    :existing(item, is_draft) => <span class="typed">
      <span class="reference">{item.reference}</span> " {item.description} "
      if is_draft { <DraftBadge/> }
    </span>
    :another => "Draft a new item…"
  }
}
