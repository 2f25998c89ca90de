import test_tabs { css, open_tab }
import server/scenarios { kill, start, wait }
import ./main { play }
import ./testing/actions { publish_twice }
import ./testing/setups { issued }

with scenarios

test "a visitor's open page shows each addendum as it's published" with test_tabs {
  play(() => {
    (eve, tab) = (issued(), open_tab("/addenda"))
    expect tab.has_text(css(".empty"), "No addenda")
    publish_twice(eve)
    wait(3s)
    expect tab.texts(css("h2")) == ["Addendum 2", "Addendum 1"]
    expect tab.texts(css("td .reference")) == ["F1", "F1", "F2"]
    expect tab.texts(css("td .measured")).chunks(3).map(row => row.join(" | ")) == [
      "70.00 m² | +5.00 m² | 75.00 m²",
      "100.00 m² | −30.00 m² | 70.00 m²",
      "20.00 m² | +2.50 m² | 22.50 m²",
    ]
  })
}

test "after a restart, the bill and an item show the original plus the addenda" with test_tabs {
  play(() => {
    publish_twice(issued())
    kill()
    start([])
    tab = open_tab("/")
    expect tab.texts(css("td .measured")) == ["75.00 m²", "22.50 m²"]
    expect tab.texts(css("td .badge")) == ["Issued as 100.00", "Issued as 20.00"]
    expect tab.is_visible("No. 2")
    tab.click("F1")
    expect tab.texts(css("dt")) == ["As issued", "Addendum 1", "Addendum 2", "Quantity now"]
    expect tab.texts(css("dd")) == ["100.00 m²", "−30.00 m²", "+5.00 m²", "75.00 m²"]
  })
}
