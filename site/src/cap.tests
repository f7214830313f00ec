// What Cap the loss does.
import test_tabs { BrowserTab, css, open_tab }
import ./browsing { drawn_line, figures, open_with, risk_titles, trades, use_quotes }
import ./rules/drawing { Drawing }
import ./rules/helpers { line }

with test_tabs

test "capping the loss buys a call at the highest strike" {
  tab = open_tab("/")
  expect risk_titles(tab) == [
    "The loss has no limit",
    "Whole lots miss your line",
    "You’ve sold 3 lots",
    "Backing out costs $70",
  ]
  tab.click("Cap the loss")
  expect trades(tab).last() == "Buy 1 × $125 call"
  expect figures(tab) == ["$1,063", "$1,063", "$937", "≈ $95.32", "$119.37"]
  expect tab.texts(css(".break-even")) == ["≈ $95.32", "$119.37"]
  expect not tab.screen().lower_ascii().contains("limit")
}

const refusal = "These quotes can’t cap this loss."

// It's reloaded, so that there's nothing to undo.
fn open_on_patchy_quotes(drawn: Drawing) -> BrowserTab {
  tab = open_with(drawn, :each_corner)
  use_quotes(tab, "call 90 12.05 12.35\ncall 100 5.95 6.15\nput 110 12.40 12.70")
  tab.reload()
  tab
}

test "the loss is capped at the highest call, if the highest strike can't do it" {
  tab = open_on_patchy_quotes(line(0, [(90, 0)], -100))
  tab.click("Cap the loss")
  expect trades(tab) == ["Sell 1 × $90 call", "Buy 1 × $100 call"]
  expect figures(tab) == ["$590", "$410", "$590", "$95.90"] and tab.is_visible("You receive")
  expect not tab.is_visible(refusal) and not tab.is_visible("This can lose without limit.")
  tab.click("Undo")
  expect trades(tab) == ["Sell 1 × $90 call"]
}

test "a loss that the quotes can't cap is left as it is, and the page says so" {
  tab = open_on_patchy_quotes(line(-100, [(90, 2_000), (110, -2_000)], -100))
  before = (drawn_line(tab), tab.texts(css(".ticket")))
  tab.click("Cap the loss")
  expect trades(tab) == ["Sell 1 × $90 call", "Buy 1 × $110 put"] and figures(tab)[0] == "$65"
  expect (drawn_line(tab), tab.texts(css(".ticket"))) == before and tab.is_disabled("Undo")
  expect tab.is_visible(refusal) and tab.is_visible("This can lose without limit.")
}
