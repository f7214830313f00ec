import test_tabs { css, open_tab }
import ../browsing {
  built_line, drag, drawn_line, figures, first_line, pixel_of, point_at, press_and_move, trades,
}

with test_tabs

test "the positions follow a corner while it's dragged" {
  tab = open_tab("/")
  press_and_move(tab, (100, 1700), (105, 1500))
  expect trades(tab) == ["Buy 1 × $90 put", "Sell 1 × $105 put", "Sell 1 × $110 call"]
  tab.pointer_up()
  point_at(tab, 80, 1000)
  expect drawn_line(tab) == [(70, 0), (90, 0), (105, 1500), (110, 1700), (130, -300)]
  expect built_line(tab) == [(70, 0), (90, 0), (105, 1500), (110, 1500), (130, -500)]
}

test "leveling the right end puts a limit on the loss" {
  tab = open_tab("/")
  drag(tab, (129, -200), (129, 1680))
  expect not tab.is_visible("This can lose without limit.")
  expect figures(tab) == ["$1,260", "$1,260", "$740", "$96.30"]
}

test "dragging the line makes a corner, and dragging the background doesn't" {
  tab = open_tab("/")
  drag(tab, (80, 1000), (85, 1200))
  expect drawn_line(tab) == first_line
  drag(tab, (80, 0), (80, 1000))
  expect drawn_line(tab)[..3] == [(70, 1000), (80, 1000), (90, 0)]
}

test "a press on the line lights up the corner that it makes, and not one that it renumbers" {
  tab = open_tab("/")
  tab.click("Corner 3")
  point_at(tab, 80, 0)
  tab.pointer_down()
  expect tab.count(css(".grip")) == 6
  expect tab.attribute(css(".grip.selected"), "aria-label") == "Corner 1"
}

test "Escape abandons a drag, along with the corner that it made" {
  tab = open_tab("/")
  press_and_move(tab, (80, 0), (80, 1000))
  tab.press("escape")
  point_at(tab, 85, 500)
  tab.pointer_up()
  expect drawn_line(tab) == first_line
}

test "a second finger can't take over a drag, and a canceled touch changes nothing" {
  tab = open_tab("/")
  (peak, lower, other) = (pixel_of(tab, 100, 1700), pixel_of(tab, 100, 1000), pixel_of(tab, 90, 0))
  tab.finger_down(css("#payoff"), peak.0, peak.1)
  tab.finger_move(css("#payoff"), lower.0, lower.1)
  tab.finger_down(css("#payoff"), other.0, other.1, finger: 2)
  tab.finger_move(css("#payoff"), other.0, peak.1, finger: 2)
  expect drawn_line(tab)[1..3] == [(90, 0), (100, 1000)]
  tab.cancel_touch()
  expect drawn_line(tab) == first_line
}

test "a press on a corner stays on it when the chart is partly scrolled away" {
  tab = open_tab("/")
  tab.scroll_by(css("h1"), 0.0, 190.0)
  tab.hover("Corner 3")
  before = tab.bounding_box("Corner 3").y
  expect tab.bounding_box(css("#payoff")).y < 0.0
  tab.pointer_down()
  expect tab.bounding_box("Corner 3").y == before
}

test "no press or touch scrolls the page, whichever edge of the chart is out of sight" {
  set_time_limit(120s)
  (height, scrolled) = each((800, 190.0), (400, 0.0))
  tab = open_tab("/")
  tab.resize(1280, height)
  tab.scroll_by(css("h1"), 0.0, scrolled)
  before = tab.bounding_box(css("#payoff"))
  expect before.y < 0.0 or before.y + before.height > F64(height)

  handle = each("Corner 2", "Left end")
  if each(false, true) { tab.tap(handle) } else { tab.click(handle) }
  expect tab.bounding_box(css("#payoff")).y == before.y and tab.is_disabled("Undo")
}
