// The estimator's private review of the queries.
import calls { Seen }
import icons { Icon }
import router
import widgets/dialog
import widgets/shortcuts
import widgets/tabs
import widgets/toasts
import ../../src/deciding
import ../../src/filing
import ../../src/review { Against, Finding, QueryId, Summary }
import ../../src/state { Verdict }
import ./decision_bar { DecisionBar, DecisionDialog }
import ./draft_screen { address_of_item }
import ./figures { working }
import ./filing_dialog { FilingDialog }
import ./findings_table { FindingsTable }
import ./layout { Shell }
import ./review_heading { BidderTabs, ItemHeading, Sender, Totals, UnfiledReport }
import ./review_keys { Shortcut, ShortcutsDialog, commands, following }
import ./review_queue { Queue, active_in, address_of, is_undecided, is_waiting, to_decide_in }

view ReviewStart() at "/review" in Shell {
  live queue = await Server.review.queue()
  live first = to_decide_in(@queue).first()?.id

  task open_first {
    restart on @first

    if @first is some(id) { router.replace(address_of(id)) }
  }

  <title>"Review"</title>
  <main class="review">
    <Queue queue={@queue}/>
    <div class="workspace">
      if @first is none {
        <div class="empty">
          <Icon name={icons.check_check}/>
          <h1>"There's nothing to decide"</h1>
          <p>"A new query will open here as soon as it's sent."</p>
          <a class="button" href="/publish">"See what's ready to publish"</a>
        </div>
      }
    </div>
  </main>
}

fn open(wanted: Summary?) {
  if wanted is some(summary) { router.push(address_of(summary.id)) }
}

fn name_of(against: Against) -> Text {
  if against is :item(item, _) { item.reference } else { "a report" }
}

fn confirm_replacing(finding: Finding) -> Bool {
  change: Text = if finding.ours is some(row) {
    "You have {row.location} as {working(row)}, which you haven't published."
  } else {
    "You've removed this row since you last published."
  }

  await dialog.confirm(
    "Replace your change?",
    detail: "{change} Undo won't bring that back.",
    accept: "Adopt theirs",
    decline: "Keep mine",
  )
}

view ReviewScreen(bidder_id: Text, number: Int) at "/review/{bidder_id}/{number}" in Shell {
  live queue = await Server.review.queue()
  live shown = await Server.review.one(QueryId { bidder_id, number })
  live emails = await Server.review.emails([bidder_id])
  live active = active_in(@queue)
  live unsent = calls.deciding_on(@shown.summary.unsent)
  live is_unfiled = @shown.against is :unfiled
  var proposed: Verdict? = none
  var is_filing = false
  var shows_help = false
  var listener = shortcuts.Listener()

  // The cursor stays with its finding, even if the ranks change.
  var cursor: Text? = none
  live rank = @shown.findings.find_where(finding => finding.id == @cursor) else 0

  fn move_to(wanted: Int) {
    @cursor = (@shown.findings.get(wanted) else return).id
    Window.scroll_into_view("finding-{wanted}")
  }

  action adopt(finding: Finding) {
    skip if running for finding

    if finding.has_changed and not await confirm_replacing(finding) { return }

    // allow(unchecked-edit): This is private, and she confirms the outcome as she publishes.
    await Server.deciding.adopt(@shown.summary.id, Seen.of(finding.pair))
  }

  action undo(finding: Finding) {
    skip if running for finding

    (:item(item, _), some(line)) = (@shown.against, finding.pair.line) else return

    // allow(unchecked-edit): As above.
    await Server.deciding.undo(item.reference, Seen.of(line))
  }

  action reopen() {
    skip if running

    await Server.deciding.reopen(@shown.summary.id, @unsent.seen)
  }

  action file(reference: Text) {
    queue if running

    @is_filing = false
    @cursor = none
    await Server.filing.file(@shown.summary.id, reference)
  }

  action unfile() {
    skip if running

    await Server.filing.unfile(@shown.summary.id)
  }

  fn open_next_undecided() {
    next = following(@active, @shown.summary.id).first_where(summary => is_undecided(summary))
    if next is none { router.push("/review") } else { open(next) }
  }

  fn perform(shortcut: Shortcut) {
    summary = @shown.summary
    finding = if is_waiting(summary) and not @is_unfiled {
      @shown.findings.get(@rank)
    } else {
      none
    }

    may_file = is_waiting(summary) and @shown.kind is :report(_)
    match shortcut {
      :next_row => move_to(@rank + 1)
      :previous_row => move_to(@rank - 1)
      :adopt => if finding is some(it) and it.standing is :differs { adopt(it) }
      :undo => if finding is some(it) and it.standing is :adopted { undo(it) }
      :accept if is_undecided(summary) and @is_unfiled =>
        toasts.show("File this report under a new item first.")
      :accept => if is_undecided(summary) { @proposed = :accepted }
      :decline => if is_undecided(summary) { @proposed = :declined }
      :reopen => if summary.unsent is not none { reopen() }
      :file => if may_file { @is_filing = true }
      :unfile => if may_file and not @is_unfiled { unfile() }
      :next_query => open(following(@active, summary.id).first())
      :previous_query => open(following(@active, summary.id).last())
      :edit_rows => if @shown.against is :item(item, stage) {
        router.push(address_of_item(item.reference, stage.is_draft))
      }
      :help => @shows_help = true
    }
  }

  <title>"Review {name_of(@shown.against)}"</title>
  <main
    class="review"
    tabindex="-1"
    autofocus
    on.keydown={if @listener.press(event, commands) is some(shortcut) { perform(shortcut) }}
    on.keydown.down.prevent={perform(:next_row)}
    on.keydown.up.prevent={perform(:previous_row)}
  >
    <Queue queue={@queue} current={@shown.summary}/>
    <div class="workspace">
      if @shown.against is :item(item, stage) {
        <ItemHeading item={item} is_draft={stage.is_draft}/>
        <BidderTabs queue={@queue} shown={@shown} item={item}/>
        <tabs.Panel id="bidders" class="stack comparison">
          <Totals shown={@shown} item={item}/>
          <Sender shown={@shown} email={@emails.get(bidder_id)}/>
          <FindingsTable
            findings={@shown.findings}
            unit={item.unit}
            current={@rank}
            may_adopt={is_waiting(@shown.summary)}
            on.select={@cursor = value}
            on.adopt={adopt(value)}
            on.undo={undo(value)}
          />
        </tabs.Panel>
      } else {
        <UnfiledReport shown={@shown} email={@emails.get(bidder_id)} current={@rank}/>
      }
      <DecisionBar
        shown={@shown}
        on.decide={@proposed = value}
        on.reopen={reopen()}
        on.file={@is_filing = true}
        on.unfile={unfile()}
        on.help={@shows_help = true}
      />
    </div>
    if @proposed is some(verdict) {
      <DecisionDialog
        shown={@shown}
        verdict={verdict}
        on.close={@proposed = none}
        on.saved={open_next_undecided()}
      />
    }
    if @is_filing {
      <FilingDialog shown={@shown} on.close={@is_filing = false} on.choose={file(value)}/>
    }
    if @shows_help { <ShortcutsDialog on.close={@shows_help = false}/> }
  </main>
}
