// The estimator checks what has accumulated, and publishes it.
import calls
import icons { Icon }
import widgets/dialog
import widgets/toasts
import ../../share/measure { Row, quantity_of }
import ../../src/addenda { CorrectedItem }
import ../../src/bill { BillItem }
import ../../src/deciding
import ../../src/drafting { NewItem }
import ../../src/pending { Pending, PendingCorrection, PendingReply, Source }
import ../../src/publishing
import ../../src/review { QueriedItem, QueryId }
import ../../src/takeoff { Line }
import ./addenda_screen { CorrectionsTable }
import ./draft_screen { DraftSummary }
import ./figures { Change, working }
import ./layout { Shell }
import ./query_card { VerdictBadge }
import ./review_queue { address_of, not_in_bill, to_decide_in }

view PublishScreen() at "/publish" in Shell {
  live pending = await Server.publishing.pending()
  live queue = await Server.review.queue()
  live new_items = await Server.drafting.new_items()
  live included = @new_items.filter(it => it.stage is :included)
  live kept_back = @new_items.filter(it => it.stage is :kept_back)
  live undecided = to_decide_in(@queue).size
  live is_empty = @pending.corrections.is_empty() and @pending.replies.is_empty()

  <title>"Publish"</title>
  <main class="flow">
    <header>
      <hgroup>
        <h1>"Publish"</h1>
        <p>
          "Corrections, drafts and replies wait here, where no bidder can see them, and go out together, apart from any draft that you keep back."
        </p>
      </hgroup>
      if not @is_empty { <PublishButton pending={@pending}/> }
    </header>
    if @undecided > 0 {
      <p class="alert warning">
        <span>
          "You still have "
          <a href="/review">"{@undecided.with_noun("query", "queries")} to decide"</a>
          ", now or for a later addendum."
        </span>
      </p>
    }
    for draft in @included key draft.item.reference {
      if draft.total != 0 { continue }
      <p class="alert danger">
        <span>
          <a href="/drafts/{draft.item.reference}">{draft.item.reference}</a>
          " comes to zero, so you can't publish until you measure it, keep it back or discard it."
        </span>
      </p>
    }
    if @is_empty {
      <div class="empty">
        <Icon name={icons.send}/>
        last_way = if @kept_back.is_empty() { "draft an item" } else { "include a draft" }
        <p>"There's nothing to publish until you adopt a row, decide a query or {last_way}."</p>
      </div>
    }
    if not @pending.corrections.is_empty() {
      <section>
        <h2>"Addendum {@pending.number}, as everyone will see it"</h2>
        <CorrectionsTable
          number={@pending.number}
          items={@pending.corrections.map(it => as_published(it))}
          is_published={false}
        />
      </section>
    }
    if not @included.is_empty() {
      <section>
        <h2>"Drafts in this addendum"</h2>
        <ul class="list included" tabindex="-1">
          for draft in @included key draft.item.reference { <DraftRow draft={draft}/> }
        </ul>
      </section>
    }
    <div class="columns">
      if not @pending.corrections.is_empty() { <ChangedRows corrections={@pending.corrections}/> }
      if not @pending.replies.is_empty() { <Replies replies={@pending.replies}/> }
    </div>
    if not @kept_back.is_empty() {
      <section>
        <hgroup>
          <h2>"Drafts left out"</h2>
          <p>"Each stays out of every addendum until you include it."</p>
        </hgroup>
        <ul class="list kept-back" tabindex="-1">
          for draft in @kept_back key draft.item.reference {
            <DraftRow
              draft={draft}
              waiting_acceptances={acceptances_on(@queue, draft.item.reference)}
            />
          }
        </ul>
      </section>
    }
  </main>
}

fn as_published(correction: PendingCorrection) -> CorrectedItem {
  PendingCorrection { item, corrected, source } = correction
  BillItem { reference, section, description, unit, quantity, .. } = item
  CorrectedItem {
    reference,
    section,
    description,
    unit,
    before: quantity,
    after: corrected,
    is_new: source is :draft(_, _),
  }
}

fn contents_of(pending: Pending) -> Text {
  added = pending.corrections.count(it => it.source is :draft(_, _))
  corrections = (pending.corrections.size - added).with_noun("correction", "corrections")
  rest: Text = "{corrections} and {pending.replies.size.with_noun("reply", "replies")}"
  if added == 0 { rest } else { "{added.with_noun("new item", "new items")}, {rest}" }
}

view PublishButton(pending: Pending) {
  live decision = calls.deciding_on(pending)
  live label: Text = if pending.corrections.is_empty() {
    "Send the replies"
  } else {
    "Publish Addendum {pending.number}"
  }

  fn publish() {
    contents = contents_of(pending)
    detail: Text = "This sends {contents}, and can't be taken back."
    if await dialog.confirm("{@label}?", detail: detail, accept: "Send now") {
      await Server.publishing.publish(@decision.seen)
      toasts.show("You've sent {contents}.", kind: :success)
    }
  }

  <button class="primary" on.click={await publish()}>{@label}</button>
}

// Counts only those that she hasn't sent.
fn acceptances_on(queue: [QueriedItem], reference: Str) -> Int {
  queried = queue.first_where(it => it.item?.reference == reference) else return 0
  queried.queries.count(it => it.unsent?.verdict == :accepted)
}

view DraftRow(draft: NewItem, waiting_acceptances: Int = 0) {
  live is_kept_back = draft.stage is :kept_back
  live label: Text = if @is_kept_back { "Include" } else { "Keep back" }

  <li>
    <DraftSummary draft={draft}>
      if waiting_acceptances > 0 {
        <small>
          "{waiting_acceptances.with_noun("acceptance waits", "acceptances wait")} with it."
        </small>
      }
    </DraftSummary>
    <button
      class="small"
      aria-label="{@label} {draft.item.reference}"
      on.click={await Server.drafting.set_kept_back(draft.item.reference, not @is_kept_back)}
    >
      {@label}
    </button>
  </li>
}

view ChangedRows(corrections: List<PendingCorrection>) {
  <section>
    <h2>"The rows behind it, which stay private"</h2>
    <ul class="list changed-rows" tabindex="-1">
      for correction in corrections key correction.item.reference {
        <RowsBehind item={correction.item} source={correction.source}/>
      }
    </ul>
  </section>
}

view RowsBehind(item: BillItem, source: Source) {
  match source {
    :bill_item(changes) => for line in changes key line.id { <ChangedRow item={item} line={line}/> }
    :draft(typed, adopted) => {
      for index, row in typed key index {
        <li>
          <RowChange item={item} before={none} after={row}/>
          <span class="badge">"Typed"</span>
        </li>
      }
      for line in adopted key line.id { <ChangedRow item={item} line={line}/> }
    }
  }
}

view ChangedRow(item: BillItem, line: Line) {
  live decision = calls.deciding_on(line)
  live place = line.working?.location else line.baseline?.location else ""

  <li>
    <RowChange item={item} before={line.baseline} after={line.working}/>
    <button
      class="small ghost"
      aria-label="Undo {@place}"
      on.click={await Server.deciding.undo(item.reference, @decision.seen)}
    >
      "Undo"
    </button>
  </li>
}

view RowChange(item: BillItem, before: Row?, after: Row?) {
  <div>
    "{item.reference} · {after?.location else before?.location else ""}"
    <small>"{written(before)} → {written(after)}"</small>
  </div>
  <Change by={quantity_of(after) - quantity_of(before)} unit={item.unit}/>
}

fn written(row: Row?) -> Text { row.map(it => working(it)) else "No row" }

view Replies(replies: List<PendingReply>) {
  live emails = Server.review.emails(replies.map(reply => reply.bidder_id))

  <section>
    <h2>"Replies, each to its own bidder"</h2>
    <ul class="list replies">
      for reply in replies key "{reply.bidder_id} {reply.number}" {
        id = QueryId { bidder_id: reply.bidder_id, number: reply.number }
        <li>
          <div>
            <a href={address_of(id)}>"{reply.reference else not_in_bill} · {reply.bidder}"</a>
            if @emails?.get(reply.bidder_id) is some(email) {
              <small class="typed email">{email}</small>
            }
            <small class="typed">{reply.decision.note}</small>
          </div>
          <VerdictBadge verdict={reply.decision.verdict}/>
        </li>
      }
    </ul>
  </section>
}
