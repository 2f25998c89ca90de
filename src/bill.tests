import test_tabs { css, open_tab }
import server/scenarios { wait }
import ./account { join_by_form }
import ./importing
import ./main { play }
import ./testing/setups { issued, unissued }

with scenarios

test "a visitor sees that there's no bill yet, and can join from there" with test_tabs {
  play(() => {
    tab = open_tab("/")
    expect tab.is_visible("Nothing is out to tender yet")
    tab.click("Sign in or join")
    join_by_form(tab, "ash")
    expect tab.address() == "/" and tab.is_visible("Sign out")
  })
}

test "the bill says when queries close, and the estimator can reopen them" with test_tabs {
  play(() => {
    eve = issued()
    wait(169h)
    (visitor, desk) = (open_tab("/"), eve.open_tab("/"))
    expect visitor.texts(css("dd")) == ["1 Mar 2027", "2 items", "8 Mar 2027", "at 09:00", "None"]
    expect visitor.is_visible("Queries closed on") and not visitor.is_visible("Edit details")

    desk.click("Edit details")
    desk.type("Queries close", "2027-03-19T12:00")
    desk.click("Save")
    wait(3s)
    expect visitor.is_visible("Queries close on") and visitor.is_visible("19 Mar 2027")
  })
}

test "the end of a long bill can be reached by scrolling, and any item by searching"
    with test_tabs {
  play(() => {
    eve = unissued()
    lines = List.filled_by(200, number => "G{number},Roof,Deck {number},m2")
    eve.send(Server.importing.add_items(lines.join("\n")))
    tab = eve.open_tab("/")
    for _ in 0..3 { tab.scroll_by(css("html"), 0.0, 100_000.0) }
    expect tab.texts(css("td .reference")).last() == "G199"
    tab.type("Search the bill", "deck 150")
    wait(1s)
    expect tab.texts(css("td .reference")) == ["G150"]
  })
}
