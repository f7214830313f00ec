// What the page makes of options that are quoted at $0.
import test_tabs { BrowserTab, css, open_tab }
import ./browsing { figures, open_with, preview, strikes, trades }
import ./rules/helpers { line, sample_rows }

with test_tabs

fn sample_with(prices: Str, in_place_of: Str) -> Text {
  sample_rows().join("\n").replace(in_place_of, prices)
}

const one_left_out = "1 option was left out, since its bid and ask are both $0."
const two_left_out = "2 options were left out, since their bids and asks are all $0."

test "an option with no market is left out, and isn't bought for nothing" {
  tab = open_with(line(0, [(110, 0)], 100), :each_corner)
  tab.paste(css("h1"), sample_with("0.00 0.00", "2.50 2.60"))
  shown = preview(tab)
  tab.click("Use these quotes")
  expect not trades(tab).any(trade => trade.contains("$110 call"))
  expect figures(tab) == ["$287", "$287", "Unlimited", "$112.87"]
  expect shown == [one_left_out, "Read 21 quotes:"]
}

test "a row of zeros is no strike, and isn't today's price" {
  (rows, zeros): (List<Text>, List<Text>) = (sample_rows(), ["70 0 0 0 0"])
  table = each(zeros + rows[1..], rows[..1] + zeros + rows[1..], zeros + rows)
  tab = open_tab("/")
  tab.paste(css("h1"), table.join("\n"))
  shown = preview(tab)
  tab.click("Use these quotes")
  tab.click("Call")
  expect trades(tab) == ["Buy 1 × $100 call"] and figures(tab)[0] == "$615"
  expect strikes(tab)[0] == "$75" and shown == [two_left_out, "Read 22 quotes:"]
}

test "a table of nothing but zeros can't be used, and the preview says why" {
  tab = open_tab("/")
  tab.paste(css("h1"), "70 0 0 0 0")
  expect preview(tab) == [two_left_out, "There are no quotes here yet."]
  expect tab.is_disabled("Use these quotes")
}

test "a $0 bid under a higher ask is listed, and a $0 ask under a higher bid is a mistake" {
  tab = open_with(line(0, [(125, 0)], 100), :each_corner)
  tab.paste(css("h1"), sample_with("0.05 0.00", "0.48 0.53"))
  expect tab.texts(css(".problems li")) == ["Line 12: The call’s bid is above its ask."]
  expect tab.is_disabled("Use these quotes")
  tab.type("Table of quotes", sample_with("0.00 0.05", "0.48 0.53"))
  expect preview(tab) == ["Read 22 quotes:"]
  tab.click("Use these quotes")
  expect trades(tab) == ["Buy 1 × $125 call"] and figures(tab)[0] == "$5"
}
