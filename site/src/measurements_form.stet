// The estimator's own measurements of an item.
import drafts
import editing { Draft }
import icons { Icon }
import widgets/toasts
import ../../share/inputs { Entry }
import ../../src/bill { BillItem }
import ../../src/measuring
import ./row_editor { RowEditor }

pub view Measurements(item: BillItem, is_issued: Bool) {
  live saved = Server.measuring.entries(item.reference)

  <section>
    <header>
      <hgroup>
        <h2>"Your measurements"</h2>
        <p>
          if is_issued {
            "If you change their total, the correction waits for your next addendum."
          } else {
            "Their total is the quantity in the bill."
          }
        </p>
      </hgroup>
      <span class="badge"><Icon name={icons.lock}/>"Private"</span>
    </header>
    if @saved is some(entries) { <MeasurementsForm item={item} entries={entries}/> }
  </section>
}

view MeasurementsForm(item: BillItem, entries: List<Entry>) {
  var draft = Draft.of(entries)

  <form
    class="full-width"
    edits={edit @draft}
    key={item.reference}
    on.submit={
      await Server.measuring.save(item.reference, form)
      toasts.show("Your measurements are saved.", kind: :success)
    }
  >
    <RowEditor entries={edit @draft} unit={item.unit}/>
    <drafts.Autosave name="measurements"/>
    <footer>
      <button type="button" on.click={form.reset()}>"Discard changes"</button>
      <button class="primary">"Save measurements"</button>
    </footer>
  </form>
}
