// Accepting or declining the query that's being reviewed.
import widgets/dialog
import widgets/shortcuts { KeyCaps }
import ../../src/deciding
import ../../src/review { Review }
import ../../src/state { Decision, Verdict }
import ./figures { with_unit }
import ./query_card { VerdictBadge }

pub view DecisionBar(shown: Review, on.decide: Verdict, on.reopen, on.file, on.unfile, on.help) {
  <div class="row decision-bar">
    match (shown.summary.status, shown.summary.unsent) {
      (:withdrawn, _) => <p>"The bidder has withdrawn this query."</p>
      (:answered(answer), _) => <Decided
        decision={answer.decision}
        progress="The reply has been sent."
      />
      (:waiting, some(decision)) => {
        <Decided decision={decision} progress={when_sent(shown, decision.verdict)}/>
        <FilingButtons shown={shown} on.file={on.file()} on.unfile={on.unfile()}/>
        <button aria-label="Reopen" on.click={on.reopen()}>
          "Reopen" <KeyCaps keys="r"/>
        </button>
      }
      (:waiting, none) => {
        <button class="ghost wide-only key-hints" aria-label="All shortcuts" on.click={on.help()}>
          <KeyCaps keys="j"/><KeyCaps keys="k"/><span>"move"</span>
          if shown.against is not :unfiled {
            <KeyCaps keys="a"/><span>"adopt"</span>
            <KeyCaps keys="u"/><span>"undo"</span>
          }
          <KeyCaps keys="n"/><span>"next query"</span>
          <KeyCaps keys="?"/><span>"more"</span>
        </button>
        <FilingButtons shown={shown} on.file={on.file()} on.unfile={on.unfile()}/>
        <button aria-label="Decline" on.click={on.decide(:declined)}>
          "Decline" <KeyCaps keys="d"/>
        </button>
        if shown.against is not :unfiled {
          <button class="primary" aria-label="Accept" on.click={on.decide(:accepted)}>
            "Accept" <KeyCaps keys="y"/>
          </button>
        }
      }
    }
  </div>
}

fn when_sent(shown: Review, verdict: Verdict) -> Text {
  if shown.against is :item(_, :kept_back) and verdict is :accepted {
    "The reply waits until you include the draft and publish."
  } else {
    "The reply goes out when you publish."
  }
}

view FilingButtons(shown: Review, on.file, on.unfile) {
  if shown.against is :unfiled {
    <button class="primary" aria-label="File" on.click={on.file()}>
      "File" <KeyCaps keys="f"/>
    </button>
  } else if shown.kind is :report(_) {
    <button class="ghost" aria-label="Move" on.click={on.file()}>"Move" <KeyCaps keys="f"/></button>
    <button class="ghost" aria-label="Unfile" on.click={on.unfile()}>
      "Unfile" <KeyCaps keys="x"/>
    </button>
  }
}

view Decided(decision: Decision, progress: Str) {
  <VerdictBadge verdict={decision.verdict}/>
  <p class="typed">"{decision.note} " <span class="muted">{progress}</span></p>
}

pub view DecisionDialog(shown: Review, verdict: Verdict, on.close, on.saved) {
  live is_declining = verdict is :declined
  live verb: Text = if @is_declining { "Decline" } else { "Accept" }

  <dialog.Dialog aria-label="{@verb} this query" on.close={on.close()}>
    <form
      on.submit={
        await Server.deciding.decide(shown.summary.id, verdict, form)
        await on.saved()
      }
    >
      <h2>"{@verb} the query from {shown.summary.bidder}"</h2>
      <p class="muted">{consequence(shown, verdict)}</p>
      <label>
        if @is_declining { "Reason" } else { "Note (optional)" }
        <input name="note" autocomplete="off" autofocus/>
        <small>"Only this bidder sees it, and not until you publish."</small>
      </label>
      <footer>
        <button type="button" on.click={on.close()}>"Cancel"</button>
        <button class="primary">"{@verb} it"</button>
      </footer>
    </form>
  </dialog.Dialog>
}

fn consequence(shown: Review, verdict: Verdict) -> Text {
  :item(item, stage) = shown.against else return "This report isn't filed under an item."
  total = with_unit(shown.working_total, item.unit)
  match (stage, verdict) {
    (:kept_back, _) => "Your draft of {item.reference} comes to {total}, and is kept back. {when_sent(shown, verdict)}"
    (:included, _) =>
      "Your draft of {item.reference} comes to {total}, and goes out when you publish."
    (:in_bill, _) if shown.working_total == item.quantity => "The bill stays at {total}."
    (:in_bill, :accepted) => "The next addendum will correct the quantity to {total}."
    (:in_bill, :declined) =>
      "Your changes to this item stand, so it will still be corrected to {total}."
  }
}
