import test_tabs { css, open_tab }
import ../browsing { point_at }

with test_tabs

test "pointing at a price reads out both lines and the profit" {
  tab = open_tab("/")
  point_at(tab, 97, 200)
  expect tab.texts(css(".readout dd")) == ["$97", "$1,190", "$1,400", "+$390"]
  tab.hover(css("h1"))
  expect tab.count(css(".readout")) == 0
}

test "pointing at the line shows where a corner would be made" {
  tab = open_tab("/")
  for (price, amount, count) in [(80, 0, 1), (80, 900, 0), (90, 0, 0)] {
    point_at(tab, price, amount)
    expect tab.count(css(".new-corner")) == count
  }
}

test "the keys read out a price too, and leave the line alone" {
  tab = open_tab("/")
  tab.press_in("Right end", "tab")
  for _ in 0..3 { tab.press("left") }
  expect tab.texts(css(".readout dd")) == ["$97", "$1,190", "$1,400", "+$390"]
  tab.press("tab")
  expect tab.count(css(".readout")) == 0 and tab.is_disabled("Undo")
}

test "the keys reach both edges of any chart, and read what a pointer reads" {
  tab = open_tab("/")
  quotes = each("c 95 9 9\nc 105 2 2", "c 4010 9 9\nc 4510 2 2", "c 0.50 1 1\nc 9.75 0 1")
  browsing.use_quotes(tab, quotes)
  box = tab.bounding_box(css("#payoff"))
  (key, x) = each(("home", 0.5), ("end", box.width - 0.5))
  tab.point_at(css("#payoff"), x, 5.0)
  pointed = tab.texts(css(".readout dd"))
  tab.hover(css("h1"))
  tab.press_in("Price to read out", key)
  expect tab.texts(css(".readout dd")) == pointed and not pointed.is_empty()
}
