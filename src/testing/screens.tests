// Using the page, and reading it back.
import test_tabs { BrowserTab, css }
import server/scenarios { TestClient }
import ../../share/measure { Row }

pub fn press(tab: BrowserTab, keys: Str) {
  for key in keys.words() { tab.press(key) }
}

pub fn type_row(tab: BrowserTab, number: Int, location: Str, length: Str, depth: Str) {
  tab.type("Drawing {number}", "A-101")
  tab.type("Location {number}", location)
  tab.type("Length {number}", length)
  tab.type("Depth {number}", depth)
}

pub fn type_runs(tab: BrowserTab, rows: [Row]) {
  for index, row in rows {
    number = index + 1
    if not tab.is_visible("Location {number}") { tab.click("Add a row") }
    tab.type("Drawing {number}", row.drawing)
    tab.type("Location {number}", row.location)
    tab.type("Count {number}", "{row.count}")
    tab.type("Length {number}", "{row.dimensions()[0]}")
    if row.is_deduction { tab.click("Deduct {number}") }
  }
}

// Fills in the form for a new draft.
pub fn type_trays(tab: BrowserTab) {
  tab.type("Reference", "F30.1")
  tab.type("Section", "Masonry")
  tab.type("What's measured", "Cavity trays")
}

// The quantity in the bill, her total, the bidder's total and the gap that's left.
pub fn totals(tab: BrowserTab) -> Text { tab.texts(css("dd")).join(" | ").replace(" m²", "") }

pub fn replies_to(bidder: TestClient) -> List<Text> {
  tab = bidder.open_tab("/queries")
  replies = tab.texts(css("article .badge, .reply p"))
  tab.close()
  replies
}
