// Using the page, and reading it back.
import test_tabs { BrowserTab, css }
import server/scenarios { TestClient }
import ../../share/measure { Row }

pub fn press(tab: BrowserTab, keys: Str) {
  for key in keys.words() { tab.press(key) }
}

// This leaves a count of 1, and any dimension that the row doesn't have, as the form has them.
pub fn type_row(tab: BrowserTab, number: Int, row: Row) {
  if not tab.is_visible("Location {number}") { tab.click("Add a row") }
  tab.type("Drawing {number}", row.drawing)
  tab.type("Location {number}", row.location)
  if row.count != 1 { tab.type("Count {number}", "{row.count}") }
  for (label, size) in [("Length", row.length), ("Width", row.width), ("Depth", row.depth)] {
    if size is some(metres) { tab.type("{label} {number}", "{F64(metres)}") }
  }

  if row.is_deduction { tab.click("Deduct {number}") }
}

pub fn type_rows(tab: BrowserTab, rows: [Row]) {
  for index, row in rows { type_row(tab, index + 1, row) }
}

// Fills in the form for a new draft.
pub fn type_trays(tab: BrowserTab) {
  tab.type("Reference", "F30.1")
  tab.type("Section", "Masonry")
  tab.type("What's measured", "Cavity trays")
}

// The quantity in the bill, her total, the bidder's total and the gap that's left.
pub fn totals(tab: BrowserTab) -> Text { tab.texts(css("dd")).join(" | ").replace(" m²", "") }

pub fn replies_to(bidder: TestClient) -> List<Text> {
  tab = bidder.open_tab("/queries")
  replies = tab.texts(css("article .badge, .reply p"))
  tab.close()
  replies
}
