// Lines that are built with shares.
import test_tabs { BrowserTab, css, open_tab }
import ./browsing {
  built_line, figures, open_with, open_with_share, pick_way, risk_titles, trades, use_quotes,
}
import ./rules/helpers { line, sample_rows }
import ./rules/money
import ./rules/sample

with test_tabs

fn warning(tab: BrowserTab) -> List<Text> {
  tab.texts(css(".unlimited p")).map(it => it.replace("This can lose without limit. ", ""))
}

test "a covered call buys the shares, until the quotes come without them" {
  tab = open_with_share(line(100, [(110, 11_000)], 0))
  expect trades(tab) == ["Buy 100 shares", "Sell 1 × $110 call"]
  expect figures(tab) == ["$9,755", "$9,755", "$1,245", "$97.55"] and warning(tab).is_empty()
  expect tab.texts(css(".totals dd")) == ["$9,755.00"]
  expect tab.texts(css(".way-cost b"))[0] == "$9,760"
  expect risk_titles(tab) == [
    "100 bought shares are uncovered",
    "The loss stops at $9,755",
    "You’ve sold 1 lot",
    "Backing out costs $20",
  ]
  use_quotes(tab, sample_rows().join("\n"))
  expect trades(tab) == ["Sell 1 × $110 put"] and tab.texts(css(".totals dd"))[1] == "$11,000.00"
  tab.click("Undo")
  expect trades(tab) == ["Buy 100 shares", "Sell 1 × $110 call"]
}

test "the shares come first on their card and in the small charts, and the working explains them" {
  tab = open_with_share(line(100, [(110, 11_000)], 0))
  expect tab.texts(css("[aria-pressed=true] :is(.way-title, .badge, .trade, .way-sums)")) == [
    "With shares",
    "Cheapest",
    "Buy 100 shares",
    "Sell 1 × $110 call",
    "2 lots · shares $10,005 · options −$250 · cash $0",
  ]
  expect tab.texts(css(".addition figcaption"))
    == ["Buy 100 shares", "Sell 1 × $110 call", "Whole lots"]
  expect tab.texts(css(".working .shares")) == [
    "Buy 100 shares: shares don’t turn the line, but tilt all of it. In whole lots it starts with a "
      + "slope of +1. Options give 0 of that, and the shares make up the other +1.",
  ]
  expect tab.texts(css(".quotes mark")) == ["+100 × 100.05", "−1 × 2.50"]
}

test "a collar leaves nothing uncovered" {
  tab = open_with_share(line(0, [(90, 9_000), (110, 11_000)], 0))
  expect trades(tab) == ["Buy 100 shares", "Buy 1 × $90 put", "Sell 1 × $110 call"]
  expect figures(tab) == ["$9,980", "$980", "$1,020", "$99.80"]
  expect warning(tab).is_empty() and not risk_titles(tab).any(it => it.contains("uncovered"))
}

test "a short is warned of, in the copy too, until its loss is capped" {
  tab = open_with_share(line(-100, [(100, 0)], -100))
  expect tab.texts(css(".totals dt, .totals dd")).chunks(2).map(it => it.join(" ")) == [
    "Shares −$9,995.00",
    "Options $0.00",
    "Cash set aside until expiry $10,000.00",
    "Total cost today $5.00",
  ]
  expect warning(tab) == ["100 shorted shares are uncovered. Each $1 rise costs another $100."]
  expect tab.texts(css(".addition figcaption"))
    == ["Short 100 shares", "Cash $10,000", "Whole lots"]
  expect tab.has_text(css(".working"), "this line is straight")
    and not tab.screen().contains("flat")
  tab.click("Copy")
  expect tab.copied() == """
    Short 100 shares at $99.95 bid: −$9,995.00
    Cash set aside until expiry: $10,000.00
    Total cost today: $5.00
    Shares in a lot: 100
    Break-evens: $99.95
    Best gain: $9,995
    Worst loss: Unlimited
    100 shorted shares are uncovered. Each $1 rise costs another $100.
    """
  tab.click("Cap the loss")
  expect trades(tab) == ["Short 100 shares", "Buy 1 × $125 call"]
  expect figures(tab)[..2] == ["$58", "$2,558"] and warning(tab).is_empty()
}

test "a sold call and shorted shares are both named" {
  tab = open_with_share(line(-100, [(110, -1_000)], -200))
  expect trades(tab) == ["Short 100 shares", "Sell 1 × $110 call"] and tab.is_visible("You receive")
  expect tab.texts(css(".totals dd")) == ["−$9,995.00", "−$250.00", "$10,000.00", "−$245.00"]
  expect figures(tab) == ["$245", "Unlimited", "$10,245", "$102.45"]
  expect warning(tab) == [
    "1 sold call and 100 shorted shares are uncovered. Above $110, each $1 rise costs another $200.",
  ]
}

test "with no puts quoted, a put is a call and a short" {
  calls = sample.chain().quotes.filter(it => it.kind == :call).map(it => {
    "call,{money.plain(it.strike)},{money.plain(it.bid)},{money.plain(it.ask)}"
  })

  table = "type, strike, bid, ask\n{calls.join("\n")}"
  tab = open_with(line(-100, [(100, 0)], 0), :each_corner)
  use_quotes(tab, "{table}\nStock,,99.95,100.05")
  expect trades(tab) == ["Short 100 shares", "Buy 1 × $100 call"] and warning(tab).is_empty()
  expect figures(tab) == ["$620", "$620", "$9,380", "$93.80"]
  expect tab.texts(css(".totals dd"))[2] == "$10,000.00"
  use_quotes(tab, table)
  expect tab.has_text(css(".ticket"), "These quotes can’t build this line.")
}

test "With shares can be picked, and pays the same line" {
  tab = open_with_share(line(0, [(100, 0)], 200))
  before = built_line(tab)
  pick_way(tab, "With shares")
  tab.reload()
  expect trades(tab) == ["Buy 200 shares", "Buy 2 × $100 put"] and built_line(tab) == before
  expect figures(tab) == ["$1,240", "$1,240", "Unlimited", "$106.20"]
}

test "the card for With shares shows the row to add, or says that the line needs no shares" {
  expect open_tab("/").texts(css(".way:disabled .obstacle"))
    == ["It needs the share’s bid and ask. Add a row to the quotes, such as “share 99.95 100.05”."]
  flat = open_with_share(line(0, [(100, 1_000)], 0))
  expect flat.texts(css(".way:disabled .obstacle")) == ["This line needs no shares."]
}
