// The list of queries down the side of the review screen, by item.
import ../../src/review { QueriedItem, QueryId, Summary }
import ./figures { Change }
import ./query_card { VerdictBadge }

pub const not_in_bill = "Not in the bill"

pub fn address_of(id: QueryId) -> Href { "/review/{id.bidder_id}/{id.number}" }

pub fn is_waiting(summary: Summary) -> Bool { summary.status is :waiting }
pub fn is_undecided(summary: Summary) -> Bool { is_waiting(summary) and summary.unsent is none }

// While its bidder is disabled, an undecided query goes with the answered and withdrawn ones.
fn is_set_aside(summary: Summary) -> Bool { is_undecided(summary) and summary.is_bidder_disabled }

pub fn is_active(summary: Summary) -> Bool { is_waiting(summary) and not is_set_aside(summary) }

// These are in the order that they're listed.
pub fn active_in(queue: [QueriedItem]) -> List<Summary> {
  queue.flat_map(queried => queried.queries.filter(summary => is_active(summary)))
}

pub fn to_decide_in(queue: [QueriedItem]) -> List<Summary> {
  active_in(queue).filter(summary => is_undecided(summary))
}

pub view Queue(queue: List<QueriedItem>, current: Summary? = none) {
  live inactive_count = queue.sum(queried => queried.queries.size) - active_in(queue).size
  live has_set_aside = queue.any(queried => queried.queries.any(summary => is_set_aside(summary)))

  <section class="queue" aria-label="Queries">
    <h2>"{to_decide_in(queue).size} to decide"</h2>
    <Groups queue={queue} shows_active={true} current={current?.id}/>
    if @inactive_count > 0 {
      <details open={current is some(shown) and not is_active(shown)}>
        <summary>
          if @has_set_aside {
            "{@inactive_count} answered, withdrawn or set aside"
          } else {
            "{@inactive_count} answered or withdrawn"
          }
        </summary>
        <Groups queue={queue} shows_active={false} current={current?.id}/>
      </details>
    }
  </section>
}

view Groups(queue: List<QueriedItem>, shows_active: Bool, current: QueryId?) {
  for queried in queue key queried.item?.reference else "" {
    listed = queried.queries.filter(summary => is_active(summary) == shows_active)
    if listed.is_empty() { continue }

    if queried.item is some(item) {
      <h3><span class="reference">{item.reference}</span> " {item.description}"</h3>
    } else {
      <h3><span class="reference">{not_in_bill}</span></h3>
    }
    for summary in listed key "{summary.id.bidder_id} {summary.id.number}" {
      <QueueLink summary={summary} is_current={current == summary.id}/>
    }
  }
}

view QueueLink(summary: Summary, is_current: Bool) {
  task stay_in_view {
    run while is_current

    Window.scroll_into_view("current-query")
  }

  <a
    href={address_of(summary.id)}
    id={if is_current { "current-query" }}
    aria-current={if is_current { "page" }}
  >
    <span class="bidder">{summary.bidder}</span>
    " "
    if is_set_aside(summary) {
      <DisabledBadge/>
    } else if is_undecided(summary) {
      <Change by={summary.gap} unit={summary.unit}/>
    } else {
      <Outcome summary={summary}/>
    }
    if summary.excerpt is some(excerpt) { " " <small class="excerpt">{excerpt}</small> }
  </a>
}

pub view DisabledBadge() { <span class="badge">"Disabled bidder"</span> }

view Outcome(summary: Summary) {
  match summary.status {
    :waiting => if summary.unsent is some(decision) { <VerdictBadge verdict={decision.verdict}/> }
    :answered(answer) => <VerdictBadge verdict={answer.decision.verdict}/>
    :withdrawn => <span class="badge">"Withdrawn"</span>
  }
}
