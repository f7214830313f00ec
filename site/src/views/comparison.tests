import test_tabs { css, open_tab }
import ../browsing { built_line, drag, figures, pick_way, trades, way_in_use }

with test_tabs

test "each way shows its cost, and how much dearer it is" {
  tab = open_tab("/")
  expect tab.texts(css(".way-cost b")) == ["$1,030", "$1,010", "$1,010", "$1,010"]
  expect tab.texts(css(".way .badge")) == ["$20 more", "Cheapest", "Cheapest", "Cheapest"]
  expect tab.texts(css(".way-sums"))[..2]
    == ["5 lots · options $1,030 · cash $0", "5 lots · options −$990 · cash $2,000"]
  expect tab.texts(css(".alike")) == List.filled(2, "Here that comes to the same as “Puts”.")
  expect tab.count(css(".way .loss")) == 4
}

test "picking a way changes the positions and the cost, but not the payoff" {
  tab = open_tab("/")
  before = built_line(tab)
  pick_way(tab, "Calls")
  expect trades(tab) == ["Buy 2 × $90 call", "Sell 2 × $100 call", "Sell 1 × $110 call"]
  expect figures(tab) == ["$1,030", "Unlimited", "$970", "$95.15", "$119.70"]
  expect built_line(tab) == before
}

test "the pick lasts through a drag" {
  tab = open_tab("/")
  pick_way(tab, "Calls")
  drag(tab, (100, 1700), (105, 1500))
  expect way_in_use(tab) == ["Calls"]
}

test "the pick lasts through a reload" {
  tab = open_tab("/")
  pick_way(tab, "Calls")
  tab.reload()
  expect trades(tab) == ["Buy 2 × $90 call", "Sell 2 × $100 call", "Sell 1 × $110 call"]
}

test "picking the cheapest goes back to following whichever is cheapest" {
  tab = open_tab("/")
  pick_way(tab, "Calls")
  pick_way(tab, "Puts")
  tab.click("Butterfly")
  expect tab.texts(css(".way-cost b")) == ["$305", "$305", "$295", "$295"]
  expect way_in_use(tab) == ["Out of the money"]
  expect figures(tab)[0] == "$295"
}
