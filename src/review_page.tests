// The review screen, as the estimator uses it.
import test_tabs { BrowserTab, css, role }
import server/scenarios { wait }
import ../share/measure { wall }
import ./main { play }
import ./measuring { issued }
import ./queries { querying, raising }
import ./review { birchs_rows }

with scenarios, test_tabs

// The quantity in the bill, her total, the bidder's total and the gap that's left.
fn totals(tab: BrowserTab) -> Text { tab.texts(css("dd")).join(" | ").replace(" m²", "") }

test "the first query opens with both sets of rows, and the largest difference on top" {
  play(() => {
    (eve, ash, _) = (issued(), querying("ash"), querying("birch", rows: birchs_rows()))
    ash.send(raising("F2", [wall("Partition", 10, 2.5)]))
    tab = eve.open_tab("/review")
    expect tab.texts(css(".queue .bidder")) == ["ash", "birch", "ash"]
    expect tab.texts(css(".queue .measured")) == ["−31.50 m²", "−31.00 m²", "+5.00 m²"]
    expect tab.texts(role(:tab)) == ["ash · 68.50", "birch · 69.00"]
    expect totals(tab) == "100.00 | 100.00 | 68.50 | −31.50"
    expect tab.texts(css(".cause")) == [
      "You counted this twice",
      "You never deducted this",
      "The lengths differ",
      "Agrees",
      "Agrees",
    ]
    expect tab.texts(css(".sum"))[..6].chunks(2).map(sides => sides.join(" | ")) == [
      "1 × 10.00 × 3.00 = 30.00 | No row",
      "No row | Deduct 1 × 2.00 × 1.50 = 3.00",
      "1 × 14.00 × 3.00 = 42.00 | 1 × 14.50 × 3.00 = 43.50",
    ]
    expect tab.texts(css(".effect")) == ["−30.00 m²", "−3.00 m²", "+1.50 m²"]
    expect tab.texts(css(".seconded")) == ["Also found by birch"]
    expect tab.attribute(css("#finding-1 .bar.downward"), "style")?.contains("width: 5%") == true
    expect tab.count(css(".bar.downward")) == 2
  })
}

test "an adopted row keeps its place, shows for the other bidder too, and can be undone" {
  play(() => {
    (eve, _, _) = (issued(), querying("ash"), querying("birch", rows: birchs_rows()))
    tab = eve.open_tab("/review")
    tab.click("Adopt South wall")
    tab.click("Adopt N wall")
    expect totals(tab) == "100.00 | 71.50 | 68.50 | −3.00"
    expect tab.has_text(css("#finding-0"), "Adopted")
      and not tab.has_text(css("#finding-1"), "Adopted")
    tab.click("birch · 69.00")
    tab.click("Undo South wall")
    expect totals(tab) == "100.00 | 101.50 | 69.00 | −32.50"
  })
}

test "a new query opens by itself, and loses its buttons when it's withdrawn" {
  play(() => {
    tab = issued().open_tab("/review")
    expect tab.is_visible("There's nothing to decide")
    ash = querying("ash")
    wait(3s)
    expect tab.is_visible("Adopt South wall") and tab.is_visible("1 to decide")
    ash.send(Server.queries.withdraw(1))
    wait(3s)
    expect not tab.is_visible("Adopt South wall") and tab.is_visible("0 to decide")
  })
}
