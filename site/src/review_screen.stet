// The estimator's private review of the queries.
import calls { Seen }
import icons { Icon }
import router
import widgets/tabs
import ../../src/deciding
import ../../src/review { Finding, QueryId }
import ./findings_table { FindingsTable }
import ./layout { Shell }
import ./review_heading { BidderTabs, ItemHeading, Totals }
import ./review_queue { Queue, address_of, is_undecided, is_waiting, waiting_in }

view ReviewStart() at "/review" in Shell {
  live queue = await Server.review.queue()
  live first = waiting_in(@queue).first_where(summary => is_undecided(summary))?.id

  task open_first {
    restart on @first

    if @first is some(id) { router.replace(address_of(id)) }
  }

  <title>"Review"</title>
  <main class="split review">
    <Queue queue={@queue}/>
    <article>
      if @first is none {
        <div class="empty">
          <Icon name={icons.check_check}/>
          <h1>"There's nothing to decide"</h1>
          <p>"A new query will open here as soon as it's sent."</p>
        </div>
      }
    </article>
  </main>
}

view ReviewScreen(bidder_id: Text, number: Int) at "/review/{bidder_id}/{number}" in Shell {
  live queue = await Server.review.queue()
  live shown = await Server.review.one(QueryId { bidder_id, number })

  // The cursor stays with its finding, even if the ranks change.
  var cursor: Text? = none
  live rank = @shown.findings.find_where(finding => finding.id == @cursor) else 0

  fn move_to(wanted: Int) {
    @cursor = (@shown.findings.get(wanted) else return).id
    Window.scroll_into_view("finding-{wanted}")
  }

  action adopt(finding: Finding) {
    skip if running for finding

    // allow(unchecked-edit): This is private and can be undone, and she confirms it as she publishes.
    await Server.deciding.adopt(@shown.summary.id, Seen.of(finding.pair))
  }

  action undo(finding: Finding) {
    skip if running for finding

    // allow(unchecked-edit): As above, she confirms the outcome as she publishes.
    await Server.deciding.undo(@shown.item.reference, Seen.of(finding.pair.line else return))
  }

  <title>"Review {@shown.item.reference}"</title>
  <main class="split review">
    <Queue queue={@queue} current={@shown.summary}/>
    <article>
      <ItemHeading item={@shown.item}/>
      <BidderTabs queue={@queue} shown={@shown}/>
      <tabs.Panel id="bidders" class="stack comparison">
        <Totals shown={@shown}/>
        <FindingsTable
          findings={@shown.findings}
          unit={@shown.item.unit}
          current={@rank}
          may_adopt={is_waiting(@shown.summary)}
          on.select={@cursor = value}
          on.adopt={adopt(value)}
          on.undo={undo(value)}
        />
      </tabs.Panel>
    </article>
  </main>
}
