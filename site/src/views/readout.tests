import test_tabs { css, open_tab }
import ../browsing { point_at }

with test_tabs

test "pointing at a price reads out both lines and the profit" {
  tab = open_tab("/")
  point_at(tab, 97, 200)
  expect tab.texts(css(".readout dd")) == ["$97", "$1,190", "$1,400", "+$390"]
  tab.hover(css("h1"))
  expect tab.count(css(".readout")) == 0
}

test "pointing at the line shows where a corner would be made" {
  tab = open_tab("/")
  for (price, amount, count) in [(80, 0, 1), (80, 900, 0), (90, 0, 0)] {
    point_at(tab, price, amount)
    expect tab.count(css(".new-corner")) == count
  }
}

test "the keys read out a price too, and leave the line alone" {
  tab = open_tab("/")
  tab.press_in("Right end", "tab")
  for _ in 0..3 { tab.press("left") }
  expect tab.texts(css(".readout dd")) == ["$97", "$1,190", "$1,400", "+$390"]
  tab.press("tab")
  expect tab.count(css(".readout")) == 0 and tab.is_disabled("Undo")
}
