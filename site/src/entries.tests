// A number that's typed, and then left for the chart without Enter.
import test_tabs { open_tab }
import ./browsing { drawn_line, figures, tap_at }

with test_tabs

test "a tap on the line leaves a typed payoff with the corner that it was typed for" {
  (price, at_100, at_110, cost) = each((110, 1700, 500, "$665"), (100, 500, 1700, "$735"))
  tab = open_tab("/")
  tap_at(tab, price, 1700)
  tab.type("Pays $", "500")
  tap_at(tab, 80, 0)
  expect drawn_line(tab)[1..5] == [(80, 0), (90, 0), (100, at_100), (110, at_110)]
  expect figures(tab)[0] == cost
}
