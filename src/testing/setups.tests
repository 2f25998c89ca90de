// The tenders that scenes start from. Eve is the estimator, and Ash and Birch are bidders.
import server/scenarios { TestClient }
import ../../share/inputs { ItemDetails, TenderDetails }
import ../../share/measure { Location, Row }
import ../account { joined, signed_in }
import ../importing
import ../preparing
import ./actions { issue, raising, remeasure, reporting }
import ./rows {
  birchs_trays, brickwork, her_rows, their_rows, two_runs, two_walls, wall, wall_with_windows,
}

// Starts a tender whose queries close in a week. Returns its estimator.
fn started() -> TestClient {
  eve = signed_in("admin")
  details = TenderDetails { title: "School", client: "Council", queries_close: Clock.now() + 168h }
  eve.send(Server.preparing.start(details))
  eve
}

// The bill has one item, F1, which isn't measured. Returns its estimator.
pub fn unissued() -> TestClient {
  eve = started()
  eve.send(Server.preparing.add_item("F1", brickwork))
  eve
}

// Issues a bill in which F1 has these rows, and F2 is 20 m². Returns its estimator.
pub fn issued(rows: List<Row> = her_rows()) -> TestClient {
  eve = unissued()
  eve.send(Server.preparing.add_item("F2", ItemDetails { ..brickwork, description: "Blockwork" }))
  remeasure(eve, "F1", rows)
  remeasure(eve, "F2", [wall("Partition", 8, 2.5)])
  issue(eve)
  eve
}

// Returns a new bidder who has queried F1.
pub fn querying(name: Str, rows: List<Row> = their_rows()) -> TestClient {
  bidder = joined(name)
  bidder.send(raising("F1", rows))
  bidder
}

// She has only the wall, and Ash and Birch each deduct a window from it. Returns the estimator.
pub fn two_windows_found(ashs: Location, birchs: Location) -> TestClient {
  eve = unissued()
  remeasure(eve, "F1", wall_with_windows([]))
  issue(eve)
  _ = querying("ash", rows: wall_with_windows([ashs]))
  _ = querying("birch", rows: wall_with_windows([birchs]))
  eve
}

// Issues a bill that has F10.1 at 60 m² and J42.2 at 68 m. Returns its estimator.
pub fn issued_without_trays() -> TestClient {
  eve = started()
  eve.send(Server.preparing.add_item("F10.1", brickwork))
  remeasure(eve, "F10.1", two_walls())
  eve.send(Server.importing.add_items("J42.2,Roofing,Coping,m,A-201,Parapets,2,34"))
  issue(eve)
  eve
}

// Issues a bill with no cavity trays, which Ash and Birch both report. Returns Eve, Ash and Birch.
pub fn reported() -> (TestClient, TestClient, TestClient) {
  (eve, ash, birch) = (issued_without_trays(), joined("ash"), joined("birch"))
  ash.send(reporting(two_runs(), description: "No cavity trays, says Ash Ltd"))
  birch.send(reporting(birchs_trays()))
  (eve, ash, birch)
}
