import test_tabs { BrowserTab, css }
import server/scenarios { wait }
import ./accepting { two_walls }
import ./deciding { decide_on }
import ./main { play }
import ./measuring { issued }
import ./queries { querying }
import ./review_page { totals }

with scenarios

// From the review, she removes her last `count` rows, pastes these lines, saves and goes back.
fn paste_over(tab: BrowserTab, count: Int, lines: [Str], saves_between: Bool) {
  tab.click("Edit your rows")
  tab.click("Add a row")
  for number in reverse 3 - count..=2 {
    tab.click("Remove row {number}")
    wait(1s)
  }

  if saves_between {
    tab.click("Remove row {3 - count}")
    tab.click("Save measurements")
    wait(1s)
    tab.click("Add a row")
  }

  tab.paste("Drawing 1", lines.join("\n").replace("|", "\t"))
  tab.click("Save measurements")
  tab.back()
}

test "rows that she removes and pastes back are reviewed as if she had edited them" with test_tabs {
  play(() => {
    (eve, _) = (issued(rows: two_walls()), querying("ash", rows: two_walls(north: 12)))
    (tab, saves_between) = (eve.open_tab("/review"), each(false, true))
    south = "A-201|South wall|1|10||3"
    paste_over(tab, 1, [south], saves_between)
    expect tab.texts(css(".cause, .findings .badge")) == ["The lengths differ", "Agrees"]
    expect tab.texts(css(".effect")) == ["+6.00 m²"]
    expect decide_on(eve, "ash", :accepted) fails e and e.message.contains("Adopt a row first")

    paste_over(tab, 2, ["A-201|North wall|1|9||3", south], saves_between)
    expect tab.texts(css(".cause, .findings .badge")) == ["The lengths differ", "Agrees"]
    expect tab.texts(css(".effect")) == ["+9.00 m²"]
    expect totals(tab) == "60.00 | 57.00 | 66.00 | +9.00"
    expect decide_on(eve, "ash", :accepted) fails e and e.message.contains("Adopt a row first")

    tab.click("Adopt North wall")
    tab.click("Adopt theirs")
    expect totals(tab) == "60.00 | 66.00 | 66.00 | 0.00"
    tab.click("Undo North wall")
    expect totals(tab) == "60.00 | 60.00 | 66.00 | +6.00"
  })
}
