// A number that's typed, and then left for the chart without Enter.
import json
import test_tabs { BrowserTab, open_tab }
import ./browsing { drag, drawn_line, figures, first_line, tap_at }
import ./rules/drawing { Corner }
import ./rules/work { Work }

with test_tabs

test "a tap on the line leaves a typed payoff with the corner that it was typed for" {
  (price, at_100, at_110, cost) = each((110, 1700, 500, "$665"), (100, 500, 1700, "$735"))
  tab = open_tab("/")
  tap_at(tab, price, 1700)
  tab.type("Pays $", "500")
  tap_at(tab, 80, 0)
  expect drawn_line(tab)[1..5] == [(80, 0), (90, 0), (100, at_100), (110, at_110)]
  expect figures(tab)[0] == cost
}

table Entry    | handle: Str | field: Str                        | typed: Str {
  first_payoff | "Corner 1"  | "Pays $"                          | "300"
  middle_price | "Corner 2"  | "Price $"                         | "95"
  last_payoff  | "Corner 3"  | "Pays $"                          | "500"
  left_slope   | "Left end"  | "Dollars gained for each $1 rise" | "-40"
  days         | "Corner 2"  | "Days to expiry"                  | "30"
}

// What the first screen's work should be once the entry is kept.
fn Entry.kept(self) -> Work {
  var kept = work.first()
  match self {
    :first_payoff => kept.drawn.corners[0].payoff = 300_00
    :middle_price => kept.drawn.corners[1].price = 95_00
    :last_payoff => kept.drawn.corners[2].payoff = 500_00
    :left_slope => kept.drawn.left_slope = -40
    :days => kept.interest.days = 30
  }

  kept
}

fn saved_work(tab: BrowserTab) -> Work { json.decode<Work>(tab.stored(:local, "work") else "") }

test "wherever a finger then lands, an entry changes just what it was typed for" {
  set_time_limit(120s)
  entry = each(Entry.all)
  (price, amount) = each((80, 0), (105, 1700), (120, 700), (100, 1700), (80, 1000))
  tab = open_tab("/")
  tab.tap(entry.handle)
  tab.type(entry.field, entry.typed)
  tap_at(tab, price, amount)

  // The tap may add a corner, so long as that's on the line as it was typed.
  (saved, kept) = (saved_work(tab), entry.kept())
  expect Work { ..saved, drawn: kept.drawn } == kept
  expect kept.drawn.corners.all(corner => saved.drawn.corners.has(corner))
  expect saved.drawn.corners.all(corner => kept.drawn.runs_through(corner))
  expect (saved.drawn.left_slope, saved.drawn.right_slope)
    == (kept.drawn.left_slope, kept.drawn.right_slope)
}

test "the drag that ends an entry goes on, and each is a step to undo" {
  tab = open_tab("/")
  tab.click("Corner 3")
  tab.type("Pays $", "1800")
  drag(tab, (90, 0), (80, 0))
  expect drawn_line(tab)[1..4] == [(80, 0), (100, 1700), (110, 1800)]
  tab.click("Undo")
  expect drawn_line(tab)[1..4] == [(90, 0), (100, 1700), (110, 1800)]
  tab.click("Undo")
  expect drawn_line(tab) == first_line
}

test "a press on an end is dropped if the typed corner takes the end's place" {
  tab = open_tab("/")
  tab.click("Corner 3")
  tab.type("Price $", "129")
  drag(tab, (129, -200), (129, 1000))
  expect saved_work(tab).drawn.corners[2] == Corner { price: 129_00, payoff: 1_700_00 }
  expect saved_work(tab).drawn.right_slope == -100
}
