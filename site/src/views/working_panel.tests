import test_tabs { css, open_tab }
import ../browsing { built_line, open_with }
import ../rules/helpers { line }

with test_tabs

test "each change of slope is shown becoming contracts" {
  tab = open_tab("/")
  expect tab.texts(css(".working td")).chunks(4).map(row => row.join(" | ")) == [
    "$90 | +1.70 lots at $90 | 0 → +2 | Buy 2 × $90 put",
    "$100 | −1.70 lots at $100 | +2 → 0 | Sell 2 × $100 put",
    "$110 | −1.00 lots at $110 | 0 → −1 | Sell 1 × $110 call",
  ]
  tab.click("Straddle")
  expect tab.texts(css(".working td"))
    == ["$100", "+2.00 lots at $100", "−1 → +1", "Buy 1 × $100 put, Buy 1 × $100 call"]
}

test "trading at any strike follows the line more closely" {
  tab = open_tab("/")
  tab.click("Any strike")
  expect built_line(tab) == [(70, 0), (90, 0), (95, 1000), (100, 1500), (110, 1500), (130, -500)]
  expect tab.texts(css(".working td"))[4..7] == ["$95", "No turn", "+2 → +1"]
  expect tab.has_text(css(".risks"), "At $100 they pay $200 less than you drew.")
}

test "the page explains which corners count" {
  tab = open_tab("/")
  outside =
    "above the highest counts as a corner at that strike, at the height that your line has there."
  expect tab.has_text(css(".working"), outside)
  tab.click("Any strike")
  expect not tab.has_text(css(".working"), outside)
  for rule in ["doesn’t turn has no effect", "a corner at $0", "matched at today’s price"] {
    expect tab.has_text(css(".working"), rule)
  }
}

test "the positions are pictured adding up, on one scale" {
  tab = open_tab("/")
  expect tab.texts(css(".addition figcaption"))[2..]
    == ["Sell 1 × $110 call", "Cash $2,000", "Whole lots"]
  tab.click("Straddle")
  pictures = [".addition > figure", ".ending > :first-child", ".ending > :last-child"].map(
    figure => tab.attribute(css("{figure} polyline"), "points") else ""
  )
  expect pictures == [
    "0.00,12.50 50.00,87.50 100.00,87.50",
    "0.00,87.50 50.00,87.50 100.00,12.50",
    "0.00,12.50 50.00,87.50 100.00,12.50",
  ]
}

test "an empty working says whether the line is flat or can't be built" {
  (flat, blocked) = ("flat, so it needs no contracts.", "until the line can be built.")
  tab = open_with(line(0, [(100, 700)], 0), :each_corner)
  expect tab.has_text(css(".working"), flat) and not tab.has_text(css(".working"), blocked)
  browsing.use_quotes(tab, "c 90 11 12\nc 110 1 2")
  tab.click("Put")
  expect tab.has_text(css(".working"), blocked) and not tab.has_text(css(".working"), flat)
}

test "at any width, the sum's picture shares a row with the last part's" {
  set_time_limit(120s)
  tab = open_tab("/")
  for width in [320, 360, 540, 700, 900, 1_100, 1_280] {
    tab.resize(width, 800)
    last = tab.bounding_box(css(".addition figcaption", text: "Cash $2,000"))
    sum = tab.bounding_box(css(".addition figcaption", text: "Whole lots"))
    expect sum.y == last.y and (sum.width - last.width).abs() < 1.0
    expect not tab.overflows_horizontally(css(".working"))
  }
}
