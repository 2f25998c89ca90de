// The estimator's own measurements of an item.
import drafts
import editing { Draft }
import icons { Icon }
import widgets/toasts
import ../../share/inputs { Entry }
import ../../src/bill { BillItem }
import ../../src/measuring
import ./row_editor { RowEditor }

// `children` says what changing them does.
pub view Measurements(item: BillItem, children: view()) {
  live saved = Server.measuring.entries(item.reference)

  <section>
    <header>
      <hgroup>
        <h2>"Your measurements"</h2>
        <p>children()</p>
      </hgroup>
      <span class="badge"><Icon name={icons.lock}/>"Private"</span>
    </header>
    if @saved is some(entries) { <MeasurementsForm item={item} entries={entries}/> }
  </section>
}

view MeasurementsForm(item: BillItem, entries: List<Entry>) {
  var draft = Draft.of(entries)

  <form
    class="full-width"
    edits={edit @draft}
    key={item.reference}
    on.submit={
      await Server.measuring.save(item.reference, form)
      toasts.show("Your measurements are saved.", kind: :success)
    }
  >
    <RowEditor entries={edit @draft} unit={item.unit}/>
    <drafts.Autosave name="measurements"/>
    <footer>
      <button type="button" on.click={form.reset()}>"Discard changes"</button>
      <button class="primary">"Save measurements"</button>
    </footer>
  </form>
}
