// The list of queries down the side of the review screen, by item.
import ../../share/measure { Unit }
import ../../src/review { QueriedItem, QueryId, Summary }
import ./figures { Change }
import ./query_card { VerdictBadge }

pub fn address_of(id: QueryId) -> Href { "/review/{id.bidder_id}/{id.number}" }

pub fn is_waiting(summary: Summary) -> Bool { summary.status is :waiting }
pub fn is_undecided(summary: Summary) -> Bool { is_waiting(summary) and summary.unsent is none }

// These are in the order that they're listed.
pub fn waiting_in(queue: [QueriedItem]) -> List<Summary> {
  queue.flat_map(queried => queried.queries.filter(summary => is_waiting(summary)))
}

pub fn undecided_in(queue: [QueriedItem]) -> List<Summary> {
  waiting_in(queue).filter(summary => is_undecided(summary))
}

pub view Queue(queue: List<QueriedItem>, current: Summary? = none) {
  live closed_count = queue.sum(queried => queried.queries.size) - waiting_in(queue).size

  <section class="queue" aria-label="Queries">
    <h2>"{undecided_in(queue).size} to decide"</h2>
    <Groups queue={queue} shows_waiting={true} current={current?.id}/>
    if @closed_count > 0 {
      <details open={current is some(shown) and not is_waiting(shown)}>
        <summary>"{@closed_count} answered or withdrawn"</summary>
        <Groups queue={queue} shows_waiting={false} current={current?.id}/>
      </details>
    }
  </section>
}

view Groups(queue: List<QueriedItem>, shows_waiting: Bool, current: QueryId?) {
  for queried in queue key queried.item.reference {
    item = queried.item
    listed = queried.queries.filter(summary => is_waiting(summary) == shows_waiting)
    if listed.is_empty() { continue }

    <h3><span class="reference">{item.reference}</span> " {item.description}"</h3>
    for summary in listed key "{summary.id.bidder_id} {summary.id.number}" {
      <QueueLink summary={summary} unit={item.unit} is_current={current == summary.id}/>
    }
  }
}

view QueueLink(summary: Summary, unit: Unit, is_current: Bool) {
  task stay_in_view {
    run while is_current

    Window.scroll_into_view("current-query")
  }

  <a
    href={address_of(summary.id)}
    id={if is_current { "current-query" }}
    aria-current={if is_current { "page" }}
  >
    <span class="bidder">{summary.bidder}</span>
    " "
    if is_undecided(summary) {
      <Change by={summary.gap} unit={unit}/>
    } else {
      <Outcome summary={summary}/>
    }
  </a>
}

view Outcome(summary: Summary) {
  match summary.status {
    :waiting => if summary.unsent is some(decision) { <VerdictBadge verdict={decision.verdict}/> }
    :answered(answer) => <VerdictBadge verdict={answer.decision.verdict}/>
    :withdrawn => <span class="badge">"Withdrawn"</span>
  }
}
