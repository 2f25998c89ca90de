// Accepting or declining the query that's being reviewed.
import widgets/dialog
import widgets/shortcuts { KeyCaps }
import ../../src/deciding
import ../../src/review { Review, Summary }
import ../../src/state { Decision, Verdict }
import ./figures { with_unit }
import ./query_card { VerdictBadge }

pub view DecisionBar(summary: Summary, on.decide: Verdict, on.reopen, on.help) {
  <div class="row decision-bar">
    match (summary.status, summary.unsent) {
      (:withdrawn, _) => <p>"The bidder has withdrawn this query."</p>
      (:answered(answer), _) => <Decided
        decision={answer.decision}
        progress="The reply has been sent."
      />
      (:waiting, some(decision)) => {
        <Decided decision={decision} progress="The reply goes out when you publish."/>
        <button class="end" aria-label="Reopen" on.click={on.reopen()}>
          "Reopen" <KeyCaps keys="r"/>
        </button>
      }
      (:waiting, none) => {
        <button class="ghost wide-only key-hints" aria-label="All shortcuts" on.click={on.help()}>
          <KeyCaps keys="j"/><KeyCaps keys="k"/><span>"move"</span>
          <KeyCaps keys="a"/><span>"adopt"</span>
          <KeyCaps keys="u"/><span>"undo"</span>
          <KeyCaps keys="n"/><span>"next query"</span>
          <KeyCaps keys="?"/><span>"more"</span>
        </button>
        <button class="end" aria-label="Decline" on.click={on.decide(:declined)}>
          "Decline" <KeyCaps keys="d"/>
        </button>
        <button class="primary" aria-label="Accept" on.click={on.decide(:accepted)}>
          "Accept" <KeyCaps keys="y"/>
        </button>
      }
    }
  </div>
}

view Decided(decision: Decision, progress: Str) {
  <VerdictBadge verdict={decision.verdict}/>
  <p class="typed">"{decision.note} " <span class="muted">{progress}</span></p>
}

pub view DecisionDialog(shown: Review, verdict: Verdict, on.close, on.saved) {
  live is_declining = verdict is :declined
  live verb: Text = if @is_declining { "Decline" } else { "Accept" }

  <dialog.Dialog aria-label="{@verb} this query" on.close={on.close()}>
    <form
      on.submit={
        await Server.deciding.decide(shown.summary.id, verdict, form)
        await on.saved()
      }
    >
      <h2>"{@verb} the query from {shown.summary.bidder}"</h2>
      <p class="muted">{consequence(shown, verdict)}</p>
      <label>
        if @is_declining { "Reason" } else { "Note (optional)" }
        <input name="note" autocomplete="off" autofocus/>
        <small>"Only this bidder sees it, and not until you publish."</small>
      </label>
      <footer>
        <button type="button" on.click={on.close()}>"Cancel"</button>
        <button class="primary">"{@verb} it"</button>
      </footer>
    </form>
  </dialog.Dialog>
}

fn consequence(shown: Review, verdict: Verdict) -> Text {
  item = shown.item else return "This report isn't filed under an item."
  total = with_unit(shown.working_total, item.unit)
  if shown.working_total == item.quantity { return "The bill stays at {total}." }

  match verdict {
    :accepted => "The next addendum will correct the quantity to {total}."
    :declined => "Your changes to this item stand, so it will still be corrected to {total}."
  }
}
