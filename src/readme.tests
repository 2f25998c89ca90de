// The example in README.md, step by step.
import test_tabs { css, open_tab }
import server/scenarios { wait }
import ./account { join_by_form, sign_in_by_form }
import ./main { play }
import ./testing/rows { two_walls }
import ./testing/screens { press, totals, type_rows }

const two_lines = """
  F10.1,Masonry,Brickwork,m2,A-201,North wall,1,10,,3
  ,,,,A-201,South wall,1,10,,3
  """

test "the example gives the figures that it says" with scenarios, test_tabs {
  set_time_limit(2m)
  play(() => {
    desk = open_tab("/sign-in")
    sign_in_by_form(desk, "admin", "a-password")
    desk.type("Job", "School")
    desk.type("Client", "Council")
    desk.type("Queries close", "2027-03-19T12:00")
    desk.click("Start the tender")
    desk.click("Paste items")
    desk.type("Your spreadsheet's cells", two_lines)
    desk.click("Add them")
    expect desk.texts(css("td .measured")) == ["60.00 m²"]
    desk.click("Issue the bill")
    desk.click("Issue")

    bidder = open_tab("/sign-in", browser: "private")
    join_by_form(bidder, "ash")
    bidder.click("F10.1")
    type_rows(bidder, two_walls(north: 12))
    expect bidder.texts(css("output")) == ["Total 66.00 m²"]
    bidder.click("Send the query")

    desk.click(css("nav a[href='/review']"))
    expect desk.texts(css(".cause, .effect")) == ["The lengths differ", "+6.00 m²", "Agrees"]
    press(desk, "a")
    expect totals(desk) == "60.00 | 66.00 | 66.00 | 0.00"
    press(desk, "y enter")
    bidder.click("Bill")
    expect bidder.texts(css("td .measured")) == ["60.00 m²"]

    desk.click(css("nav a[href='/publish']"))
    desk.click("Publish Addendum 1")
    desk.click("Send now")
    wait(3s)
    expect bidder.texts(css("td .measured")) == ["66.00 m²"]
    bidder.click("Addenda")
    expect bidder.texts(css("td .measured")) == ["60.00 m²", "+6.00 m²", "66.00 m²"]
    bidder.click("My queries")
    expect bidder.texts(css("article .badge")) == ["Accepted"]
  })
}
