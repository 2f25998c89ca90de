// A bidder reports work that the bill leaves out.
import drafts
import editing { Draft }
import icons { Icon }
import router
import widgets/toasts
import ../../share/inputs { Report }
import ../../src/account
import ../../src/bill
import ../../src/queries
import ./layout { Shell }
import ./query_form { start_from }
import ./row_editor { RowEditor }
import ./tender_forms { UnitOptions }

view ReportScreen() at "/report" in Shell {
  // A visitor is refused this, and so is asked to sign in before they type anything.
  live _name = await Server.account.my_name()
  live takes_queries = await Server.bill.takes_queries()

  <title>"Report a missing item"</title>
  <main class="flow">
    <header>
      <hgroup>
        <h1>"Report a missing item"</h1>
        <p>"Describe work that has no item in the bill, and measure the whole of it."</p>
      </hgroup>
      <span class="badge"><Icon name={icons.lock}/>"Only the estimator sees this"</span>
    </header>

    // The form stays, so that someone whom the deadline overtakes keeps what they've typed.
    if not @takes_queries {
      <p class="alert">"Queries aren't open, so a report can't be sent."</p>
    }
    <ReportForm/>
  </main>
}

fn start(edit report: Draft<Report>) {
  report.missing.unit.set(:m2)
  start_from(edit report.working, [])
}

view ReportForm() {
  var draft = Draft<Report>.blank().preset((edit report) => start(edit report))

  <form
    class="full-width"
    edits={edit @draft}
    key={1}
    on.submit={
      await Server.queries.report(form)
      toasts.show("Your report has been sent.", kind: :success)
      router.push("/queries")
    }
  >
    <label>"What's missing" <textarea value={edit @draft.missing.description}></textarea></label>
    <label class="unit-choice">
      "Measured in" <select value={edit @draft.missing.unit}><UnitOptions/></select>
    </label>
    <RowEditor entries={edit @draft.working.entries} unit={@draft.missing.unit.value() else :m2}/>
    <label>
      "Note for the estimator (optional)" <textarea value={edit @draft.working.note}></textarea>
    </label>
    <drafts.Autosave name="report"/>
    <footer><button class="primary">"Send the report"</button></footer>
  </form>
}
