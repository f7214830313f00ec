// What the page makes of options that are quoted at $0.
import json
import test_tabs { BrowserTab, css, open_tab }
import ./browsing { drawn_line, figures, open_with, preview, trades, way_in_use }
import ./rules/helpers { line, sample_rows }
import ./rules/sample

with test_tabs

fn sample_with(prices: Str, in_place_of: Str) -> Text {
  sample_rows().join("\n").replace(in_place_of, prices)
}

fn strikes(tab: BrowserTab) -> List<Text> { tab.texts(css(".quotes td b")) }

const one_left_out = "1 option was left out, since its bid and ask are both $0."
const two_left_out = "2 options were left out, since their bids and asks are all $0."

fn expect_no_110_call(tab: BrowserTab) {
  expect not trades(tab).any(trade => trade.contains("$110 call"))
  expect figures(tab) == ["$287", "$287", "Unlimited", "$112.87"]
}

test "an option with no market is left out, and isn't bought for nothing" {
  tab = open_with(line(0, [(110, 0)], 100), :each_corner)
  tab.paste(css("h1"), sample_with("0.00 0.00", "2.50 2.60"))
  shown = preview(tab)
  tab.click("Use these quotes")
  expect_no_110_call(tab)
  expect shown == [one_left_out, "Read 21 quotes:"]
}

test "a row of zeros is no strike, and isn't today's price" {
  (rows, zeros): (List<Text>, List<Text>) = (sample_rows(), ["70 0 0 0 0"])
  table = each(zeros + rows[1..], rows[..1] + zeros + rows[1..], zeros + rows)
  tab = open_tab("/")
  tab.paste(css("h1"), table.join("\n"))
  shown = preview(tab)
  tab.click("Use these quotes")
  tab.click("Call")
  expect trades(tab) == ["Buy 1 × $100 call"] and figures(tab)[0] == "$615"
  expect strikes(tab)[0] == "$75" and shown == [two_left_out, "Read 22 quotes:"]
}

test "a table of nothing but zeros can't be used, and the preview says why" {
  tab = open_tab("/")
  tab.paste(css("h1"), "70 0 0 0 0")
  expect preview(tab) == [two_left_out, "There are no quotes here yet."]
  expect tab.is_disabled("Use these quotes")
}

test "a $0 bid under a higher ask is listed, and a $0 ask under a higher bid is a mistake" {
  tab = open_with(line(0, [(125, 0)], 100), :each_corner)
  tab.paste(css("h1"), sample_with("0.05 0.00", "0.48 0.53"))
  expect tab.texts(css(".problems li")) == ["Line 12: The call’s bid is above its ask."]
  expect tab.is_disabled("Use these quotes")
  tab.type("Table of quotes", sample_with("0.00 0.05", "0.48 0.53"))
  expect preview(tab) == ["Read 22 quotes:"]
  tab.click("Use these quotes")
  expect trades(tab) == ["Buy 1 × $125 call"] and figures(tab)[0] == "$5"
}

// Opens what the page saved when it still took quotes of $0. The line is a $110 call's.
fn open_old_work(quotes: [Text], choices: Str) -> BrowserTab {
  drawn = `"drawn":{"corners":[{"price":11000,"payoff":0}],"left_slope":0,"right_slope":100}`
  tab = open_tab("/")
  tab.store(:local, "work", "\{{drawn},\"chain\":\{\"quotes\":[{quotes.join(",")}]},{choices}}")
  tab.reload()
  tab
}

fn old_quote(kind: Str, strike: Int, bid: Int, ask: Int) -> Text {
  json.fill(`{"kind":?,"strike":?,"bid":?,"ask":?}`, kind, strike, bid, ask)
}

test "work that was saved with such an option opens without it" {
  quotes = sample.chain().quotes.map(it => {
    (bid, ask) = if it.kind == :call and it.strike == 110_00 { (0, 0) } else { (it.bid, it.ask) }
    old_quote(it.kind.name, it.strike, bid, ask)
  })

  tab = open_old_work(quotes, `"lot_size":100,"method":"each_corner"`)
  expect_no_110_call(tab)
}

test "if no option remains, it opens on the sample, with its line and its choices as they were" {
  choices = `"lot_size":10,"method":"every_strike","picked":"fewest_lots"`
  tab = open_old_work(
    [old_quote("call", 4_000_00, 0, 0), old_quote("put", 4_500_00, 0, 0)],
    choices,
  )
  expect strikes(tab).size == 11 and drawn_line(tab) == [(70, 0), (110, 0), (130, 2_000)]
  expect trades(tab) == ["Buy 10 × $110 call"] and figures(tab)[0] == "$260"
  expect way_in_use(tab) == ["Fewest lots"]
  expect tab.has_text(css(".working"), "At every strike")
}
