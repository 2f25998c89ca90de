import server/access_test { Customer }
import server/scenarios
import ../share/inputs { ItemDetails, Reference, Working }
import ../share/measure { Row, Unit }
import ./account { joined, signed_in }
import ./drafting
import ./main { play }
import ./people { invited }
import ./queries
import ./testing/actions { reporting }
import ./testing/rows { entries_of, their_rows, trays, two_runs, wall }
import ./testing/setups { issued }

// This fails if a bidder can see or change what's another's, or use what's only for estimators. It
// finds each export by itself. It lets a `:shared` route send anything, so privacy.tests has more.
test "each route keeps bidders apart" with scenarios {
  set_time_limit(5m)
  access_test.run(play_once_issued, set_up_users, [
    :shared("/_calls/account/join"),
    :shared("/_calls/reset/*"),
    :shared("/_calls/bill/*"),
    :shared("/bill.csv"),
    :shared("/_calls/addenda/list"),
  ])
}

fn play_once_issued(scene: fn()) {
  play(() => {
    _ = issued()
    scene()
  })
}

const only_for_estimators: List<Text> = [
  "/_calls/deciding/*",
  "/_calls/drafting/*",
  "/_calls/filing/*",
  "/_calls/importing/*",
  "/_calls/measuring/*",
  "/_calls/people/*",
  "/_calls/preparing/*",
  "/_calls/publishing/*",
  "/_calls/review/*",
  "/_calls/sample/*",
]

// What a lower role may use comes after `except`, so that a route that's added later is refused
// too.
const only_for_admins = """
  /_calls/people/* except /_calls/people/list /_calls/people/invite /_calls/people/withdraw
  /_calls/people/set_disabled
  """

// This is called for each of two bidders, on one server.
fn set_up_users(name: Str) -> Customer {
  (bidder, signed_out, admin) = (joined(name), joined("old-{name}"), signed_in("admin"))
  expect signed_out.post("/_calls/sign_out", "").status() == 204
  ((clerk, _), (leaver, leaver_id)) =
    (invited("clerk-{name}", :estimator), invited("left-{name}", :estimator))
  working = Working { entries: entries_of(their_rows()), note: "From {name}" }
  bidder.send(Server.queries.raise("F1", working))
  bidder.send(reporting(two_runs(), description: "No trays, says {name}"))
  bidder.send(reporting(their_rows(), unit: :m2))
  bidder.send(reporting([Row { ..wall("Footing", 4, 1), width: 0.6 }], unit: :m3))
  for unit in Unit.all {
    reference = Reference.of("{name}-{unit.name}".upper_ascii()) else panic("their names are short")
    admin.send(Server.drafting.add(reference, ItemDetails { ..trays, unit }))
  }

  Customer {
    people: [bidder],
    staff: [copy admin, copy clerk],  // They may see every bidder's queries.
    staff_only: only_for_estimators,
    refused: [(signed_out, "/_calls/account/my_name /_calls/queries/*"), (clerk, only_for_admins)],
    leavers: [(leaver, admin.new_call(Server.people.set_disabled(leaver_id, true)))],
  }
}
