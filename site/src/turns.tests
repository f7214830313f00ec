// What the page makes of lines whose corners aren't simply turns at strikes.
import test_tabs { BrowserTab, css }
import ./browsing { figures, open_with, trades, use_quotes }
import ./rules/drawing { Corner, Drawing }
import ./rules/fit { Method }
import ./rules/helpers { line }

with test_tabs

fn either_method() -> Method { each(Method.each_corner, Method.every_strike) }

fn shortfalls(tab: BrowserTab) -> List<Text> {
  tab.texts(css(".risks li")).filter(it => it.contains("your line"))
}

test "a put that's drawn from $0 is one put" {
  tab = open_with(line(each(0, -100), [(0, 10_000), (100, 0)], 0), either_method())
  expect trades(tab) == ["Buy 1 × $100 put"] and shortfalls(tab).is_empty()
  expect figures(tab) == ["$615", "$615", "$9,385", "$93.85"]
}

test "a straddle that's typed from a table is two options, and keeps its corners" {
  typed = [(60, 4_000), (80, 2_000), (100, 0), (120, 2_000), (140, 4_000)]
  tab = open_with(line(-100, typed, 100), either_method())
  expect trades(tab) == ["Buy 1 × $100 put", "Buy 1 × $100 call"] and shortfalls(tab).is_empty()
  expect figures(tab) == ["$1,230", "$1,230", "Unlimited", "$87.70", "$112.30"]
  expect tab.count(css(".grip:not(.tilts)")) == 5
}

test "a corner between strikes that doesn't turn adds no lots" {
  tab = open_with(line(0, [(100, 0), (107, 2_100)], 300), either_method())
  expect trades(tab) == ["Buy 3 × $100 call"] and shortfalls(tab).is_empty()
  expect figures(tab) == ["$1,845", "$1,845", "Unlimited", "$106.15"]
}

test "a corner past the strikes that doesn't turn adds no lots" {
  tab = open_with(line(0, [(100, 0), (140, -4_000)], -100), either_method())
  expect trades(tab) == ["Sell 1 × $100 call"] and shortfalls(tab).is_empty()
  expect figures(tab) == ["$595", "Unlimited", "$595", "$105.95"]
  expect tab.is_visible("You receive") and tab.is_visible("This can lose without limit.")
}

test "a corner that doesn't turn doesn't set the cash" {
  tab = open_with(line(0, [(100, -300), (103, 0)], 100), either_method())
  expect trades(tab) == ["Buy 1 × $100 call"] and shortfalls(tab).is_empty()
  expect tab.texts(css(".totals dd")) == ["$615.00", "−$300.00", "$315.00"]
}

test "one more corner on the opening line leaves the opening answer" {
  tab = open_with(line(0, [(90, 0), (93, 510), (100, 1_700), (110, 1_700)], -100), :each_corner)
  expect trades(tab) == ["Buy 2 × $90 put", "Sell 2 × $100 put", "Sell 1 × $110 call"]
  expect tab.texts(css(".totals dd")) == ["−$990.00", "$2,000.00", "$1,010.00"]
}

test "turns between strikes move to the nearest" {
  tab = open_with(line(0, [(98, 0), (107, 900)], 0), :each_corner)
  expect trades(tab) == ["Buy 2 × $100 call", "Sell 2 × $105 call"] and figures(tab)[0] == "$444"
}

test "a turn past the strikes counts at the last strike, at the line's height there" {
  tab = open_with(line(0, [(100, 0), (150, 5_000)], 0), :each_corner)
  expect trades(tab) == ["Buy 1 × $100 call", "Sell 1 × $125 call"]
  expect figures(tab) == ["$567", "$567", "$1,933", "$105.67"]
  expect tab.has_text(css(".risks"), "At $150 they pay $2,500 less than you drew.")
}

test "adding a corner to a slope that isn't in whole cents changes nothing" {
  tab = open_with(line(0, [(80, -1_000), (121, 2_000)], 0), either_method())
  before = (trades(tab), figures(tab), tab.texts(css(".risks li, .working td")))
  tab.click("Add corner")
  expect tab.count(css(".grip:not(.tilts)")) == 3
  expect (trades(tab), figures(tab), tab.texts(css(".risks li, .working td"))) == before
}

// Between its corners, this line pays whole cents at no price.
fn odd_line() -> Drawing {
  Drawing { corners: [Corner.near(80_00, -1_000_00), Corner.near(119_99, 2_200_00)] }
}

test "Add corner finds another place, if a corner in the longest stretch would bend the line" {
  too_steep = line(0, [(80, 0)], 500_000)
  tab = open_with(each(odd_line(), too_steep), either_method())
  before = (trades(tab), figures(tab))
  corners = tab.count(css(".grip"))
  tab.click("Add corner")
  expect (trades(tab), figures(tab)) == before and tab.count(css(".grip")) == corners + 1
}

test "where no corner fits on the line, a click leaves it alone and a drag still bends it" {
  tab = open_with(odd_line(), :each_corner)
  before = (trades(tab), figures(tab))
  browsing.drag(tab, (95, 200), (95, 200))
  expect (trades(tab), figures(tab)) == before and tab.is_disabled("Undo")
  browsing.drag(tab, (95, 200), (95, 2_000))
  expect browsing.drawn_line(tab)[2] == (95, 2_000)
}

test "a put that's drawn from $0 is one put at any new strikes" {
  (quotes, put) = each(
    ("150 125 126 1 2\n275 20 21 20 21\n400 1 2 125 126", "Buy 1 × $275 put"),
    ("40 11 12 1 2\n50 4 5 4 5\n60 1 2 11 12", "Buy 1 × $50 put"),
  )
  tab = open_with(line(-100, [(0, 10_000), (100, 0)], 0), either_method())
  use_quotes(tab, quotes)
  expect trades(tab) == [put] and shortfalls(tab).is_empty()
}

test "a corner past the strikes that doesn't turn doesn't set the cap on the loss" {
  tab = open_with(line(0, [(100, 0), (140, -4_000)], -100), either_method())
  tab.click("Cap the loss")
  expect trades(tab) == ["Sell 1 × $100 call", "Buy 1 × $125 call"] and shortfalls(tab).is_empty()
  expect browsing.drawn_line(tab)[2..4] == [(125, -2_500), (140, -2_500)]
}

test "a put that's drawn from $0 is still a put after its top is dragged straight down" {
  tab = open_with(line(0, [(0, 10_000), (100, 0)], 0), :each_corner)
  (chart, grip) = (tab.bounding_box(css("#payoff")), tab.bounding_box("Corner 1"))
  top = grip.y + grip.height / 2.0 - chart.y
  tab.point_at(css("#payoff"), 1.0, top)
  tab.pointer_down()
  tab.point_at(css("#payoff"), 4.0, top + 30.0)
  tab.pointer_up()
  expect trades(tab) == ["Buy 1 × $100 put"] and not tab.is_disabled("Undo")
  expect tab.value("Price $") == "0.00"
}

test "a step whose turns go to one strike is said to be lost, and Any strike builds it" {
  tab = open_with(line(0, [(100, 0), (102, 1_000)], 0), :each_corner)
  expect trades(tab).is_empty()
  expect tab.texts(css(".risks li[data-tone=caution] > *")) == [
    "Whole lots miss your line",
    "At $102 they pay $1,000 less than you drew. That’s the widest gap among the strikes and your line’s turns.",
    "A step is lost",
    "The turns at $100 and $102 both go to the $100 strike. Any strike may come closer.",
  ]
  expect tab.is_visible("A step is lost")
  tab.click("Any strike")
  expect trades(tab) == ["Buy 2 × $100 call", "Sell 2 × $105 call"] and figures(tab)[0] == "$444"
  expect not tab.is_visible("A step is lost")
}
