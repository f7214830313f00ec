// The fields for the shares in a lot, the rate and the days.
import test_tabs { open_tab }
import ../browsing { figures, fill_in, trades, use_quotes }

with test_tabs

test "smaller lots get closer to the line, and a lot of no shares is refused" {
  tab = open_tab("/")
  for size in ["10", "0"] {
    fill_in(tab, "Shares in a lot", size)
    expect trades(tab) == ["Buy 17 × $90 put", "Sell 17 × $100 put", "Sell 10 × $110 call"]
    expect figures(tab)[0] == "$821"
  }
}

test "a bad number of shares in a lot isn't used, and the page says what's allowed" {
  tab = open_tab("/")
  fill_in(tab, "Shares in a lot", each("0", "1001", "2.5", "abc", ""))
  expect tab.is_visible("Shares in a lot are a whole number from 1 to 1,000.")
  expect tab.value("Shares in a lot") == "100" and figures(tab)[0] == "$1,010"
  expect tab.is_disabled("Undo")
}

test "the shares in a lot survive new quotes" {
  tab = open_tab("/")
  fill_in(tab, "Shares in a lot", "10")
  use_quotes(tab, "call 90 11 12\ncall 100 5 6\ncall 110 1 2")
  expect tab.value("Shares in a lot") == "10" and trades(tab)[0] == "Buy 17 × $90 call"
}

test "the shares in a lot may have a plus sign, and the days may not" {
  tab = open_tab("/")
  fill_in(tab, "Days to expiry", "+30")
  expect tab.is_visible("Days to expiry are a whole number from 1 to 3,650.")
  expect tab.value("Days to expiry") == "90"
  fill_in(tab, "Shares in a lot", "+10")
  expect figures(tab)[0] == "$821"
}
