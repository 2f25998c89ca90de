import test_tabs { open_tab }
import server/scenarios
import ./account { join_by_form }
import ./main { play }

with scenarios

test "a visitor sees that there's no bill yet, and can join from there" with test_tabs {
  play(() => {
    tab = open_tab("/")
    expect tab.is_visible("Nothing is out to tender yet")
    tab.click("Sign in or join")
    join_by_form(tab, "ash")
    expect tab.address() == "/" and tab.is_visible("Sign out")
  })
}
