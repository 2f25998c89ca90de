// The estimator's forms for the tender's details and for items that haven't gone out.
import editing { Draft }
import widgets/dialog
import ../../share/inputs { ItemDetails, Reference, TenderDetails }
import ../../share/measure { Unit }
import ../../src/bill { BillItem }
import ../../src/drafting
import ../../src/importing
import ../../src/preparing
import ./layout { Field }

pub view StartTenderForm() {
  var draft = Draft<TenderDetails>.blank()

  <form class="card" edits={edit @draft} key={1} on.submit={await Server.preparing.start(form)}>
    <h2>"Your own job"</h2>
    <TenderFields details={edit @draft}/>
    <footer><button class="primary">"Start the tender"</button></footer>
  </form>
}

pub view EditTenderDialog(details: TenderDetails, on.close) {
  var draft = Draft.of(details)

  <dialog.Dialog aria-label="Tender details" on.close={on.close()}>
    <form
      edits={edit @draft}
      key={1}
      on.submit={
        await Server.preparing.edit_tender(form)
        on.close()
      }
    >
      <h2>"Tender details"</h2>
      <TenderFields details={edit @draft}/>
      <footer>
        <button type="button" on.click={on.close()}>"Cancel"</button>
        <button class="primary">"Save"</button>
      </footer>
    </form>
  </dialog.Dialog>
}

view TenderFields(edit details: Draft<TenderDetails>) {
  <Field label="Job" value={edit @details.title} required/>
  <Field label="Client" value={edit @details.client} required/>
  <Field label="Queries close" type="datetime-local" value={edit @details.queries_close} required/>
}

// `section` is the one to suggest.
pub view AddItemDialog(section: Str, on.close) {
  <dialog.Dialog aria-label="New item" on.close={on.close()}>
    <form
      on.submit={
        // allow(unchecked-edit): This only adds an item, and the section is a suggestion.
        await Server.preparing.add_item(form)
        on.close()
      }
    >
      <h2>"New item"</h2>
      <BlankItemFields section={section} unit={:m2}/>
      <footer>
        <button type="button" on.click={on.close()}>"Cancel"</button>
        <button class="primary">"Add"</button>
      </footer>
    </form>
  </dialog.Dialog>
}

// Its wording will be public, so this takes none to start with. `on.saved` gets the reference.
pub view DraftItemDialog(unit: Unit, on.close, on.saved: Text) {
  fn save(reference: Reference, details: ItemDetails) {
    await Server.drafting.add(reference, details)
    await on.saved(reference)
  }

  <dialog.Dialog aria-label="Draft a new item" on.close={on.close()}>
    // allow(unchecked-edit): This only adds a draft, and the unit is a suggestion.
    <form on.submit={await save(form)}>
      <h2>"Draft a new item"</h2>
      <p class="muted">
        "Only estimators see it until you publish, and then everyone reads your wording."
      </p>
      <BlankItemFields section="" unit={unit}/>
      <footer>
        <button type="button" on.click={on.close()}>"Cancel"</button>
        <button class="primary">"Save the draft"</button>
      </footer>
    </form>
  </dialog.Dialog>
}

view BlankItemFields(section: Str, unit: Unit) {
  <Field label="Reference" name="reference" placeholder="F10.1" required autofocus/>
  <Field label="Section" name="section" value={section} required/>
  <label>"What's measured" <textarea name="description" required></textarea></label>
  <label>"Measured in" <select name="unit" value={unit.name}><UnitOptions/></select></label>
}

pub view PasteItemsDialog(on.close) {
  <dialog.Dialog aria-label="Paste items" class="wide-dialog" on.close={on.close()}>
    <form
      class="full-width"
      on.submit={
        await Server.importing.add_items(form)
        on.close()
      }
    >
      <h2>"Paste items"</h2>
      <p class="muted">
        "Use a line for each measurement, with the columns Ref, Section, Description, Unit, Drawing, "
        "Location, Count, Length, Width, Depth and Deduct. Leave the first four blank to go on with "
        "the item above."
      </p>
      <label>
        "Your spreadsheet's cells"
        <textarea name="text" class="pasted" required autofocus></textarea>
      </label>
      <footer>
        <button type="button" on.click={on.close()}>"Cancel"</button>
        <button class="primary">"Add them"</button>
      </footer>
    </form>
  </dialog.Dialog>
}

// Once the bill `is_issued`, the only items that she can edit are drafts.
pub view EditItemDialog(item: BillItem, is_issued: Bool, on.close) {
  var draft =
    Draft.of(ItemDetails { section: item.section, description: item.description, unit: item.unit })

  <dialog.Dialog aria-label="Edit {item.reference}" on.close={on.close()}>
    <form
      edits={edit @draft}
      key={item.reference}
      on.submit={
        if is_issued {
          await Server.drafting.reword(item.reference, form)
        } else {
          await Server.preparing.edit_item(item.reference, form)
        }

        on.close()
      }
    >
      <h2>"Edit {item.reference}"</h2>
      <Field label="Section" value={edit @draft.section} required/>
      <label>
        "What's measured" <textarea value={edit @draft.description} required></textarea>
      </label>
      <label>"Measured in" <select value={edit @draft.unit}><UnitOptions/></select></label>
      <footer>
        <button type="button" on.click={on.close()}>"Cancel"</button>
        <button class="primary">"Save"</button>
      </footer>
    </form>
  </dialog.Dialog>
}

pub view UnitOptions() {
  for unit in Unit.all { <option value={unit.name}>{unit.symbol}</option> }
}
