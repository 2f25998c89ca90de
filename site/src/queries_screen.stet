// All of a bidder's own queries.
import icons { Icon }
import ../../src/queries
import ./layout { Shell }
import ./query_card { QueryCard }

view QueriesScreen() at "/queries" in Shell {
  live mine = await Server.queries.mine()

  <title>"Your queries"</title>
  <main class="flow">
    <header>
      <hgroup>
        <h1>"Your queries"</h1>
        <p>
          "Replies come when the estimator publishes, so that no bidder hears of a correction first."
        </p>
      </hgroup>
    </header>
    if @mine.is_empty() {
      <div class="empty">
        <Icon name={icons.message_square}/>
        <p>
          "You haven't queried anything. If a quantity looks wrong, open its item and show your working."
        </p>
        <a class="button" href="/">"Go to the bill"</a>
      </div>
    }
    for own in @mine { <QueryCard own={own}/> }
  </main>
}
