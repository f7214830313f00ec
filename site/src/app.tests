import test_tabs { BrowserTab, css, open_tab, role }
import ./browsing {
  built_line, drawn_line, figures, fill_in, first_line, open_with, price_of_mark, read_line,
  risk_titles, trades, use_quotes,
}
import ./rules/helpers { line }

with test_tabs

fn position_rows(tab: BrowserTab) -> List<Text> {
  tab.texts(css(".ticket td")).filter(it => it != "").chunks(3).map(it => it.join(" | "))
}

test "the page opens with a line, and what whole lots make of it" {
  tab = open_tab("/")
  expect drawn_line(tab) == first_line
  expect built_line(tab) == [(70, 0), (90, 0), (100, 2000), (110, 2000), (130, 0)]
}

test "the positions are listed with their cost and their break-evens" {
  tab = open_tab("/")
  expect position_rows(tab) == [
    "Buy 2 × $90 put | $2.25 ask | $450.00",
    "Sell 2 × $100 put | $5.95 bid | −$1,190.00",
    "Sell 1 × $110 call | $2.50 bid | −$250.00",
  ]
  expect tab.texts(css(".totals dd")) == ["−$990.00", "$2,000.00", "$1,010.00"]
  expect figures(tab) == ["$1,010", "Unlimited", "$990", "$95.05", "$119.90"]
}

test "the example in README.md runs as it's shown" {
  tab = open_tab("/")
  tab.click("Paste quotes")
  tab.paste(
    "Table of quotes",
    """
      type  strike    bid    ask
      call      90  12.05  12.35
      call     100   5.95   6.15
      call     110   2.50   2.60
      """,
  )
  tab.click("Use these quotes")
  tab.click("Butterfly")
  expect drawn_line(tab) == [(88, 0), (90, 0), (100, 1_000), (110, 0), (112, 0)]
  tab.click("Corner 2")
  fill_in(tab, "Pays $", "2000")
  expect position_rows(tab) == [
    "Buy 2 × $90 call | $12.35 ask | $2,470.00",
    "Sell 4 × $100 call | $5.95 bid | −$2,380.00",
    "Buy 2 × $110 call | $2.60 ask | $520.00",
  ]
  expect figures(tab) == ["$610", "$610", "$1,390", "$93.05", "$106.95"]
  expect tab.is_visible("You pay")
}

test "each figure stands under its own name" {
  tab = open_tab("/")
  expect tab.texts(css(".figures dt, .figures dd"))
    == ["You pay", "$1,010", "Worst loss", "Unlimited", "Best gain", "$990"]
  expect tab.texts(css(".totals dt"))
    == ["Options", "Cash set aside until expiry", "Total cost today"]
}

test "the note under the positions says which way any cash goes" {
  (height, note) = each(
    (300, "The cash lifts the line to the height you drew, and comes back at expiry. "),
    (-300, "The loan lowers the line to the height you drew, and is repaid at expiry. "),
    (0, ""),
  )
  tab = open_with(line(0, [(100, height)], 100), :each_corner)
  expect tab.texts(css(".ticket > small"))
    == ["A lot is 100 shares. {note}Fees and interest are left out."]
}

test "uncovered puts come first among the risks, and each risk is shown with its detail" {
  tab = open_with(line(160, [(90, 0)], 0), :each_corner)
  expect tab.texts(css(".risks li > *"))[..8] == [
    "2 sold puts are uncovered",
    "Below $90, each $1 fall costs $200. If the share ends worthless, your result is −$17,570.",
    "Whole lots miss your line",
    "At $75 they pay $600 less than you drew. That’s the widest gap among the strikes and your line’s turns.",
    "The left end drifts from your line",
    "Below $75, whole lots do $40 worse than your line on each $1 fall.",
    "The loss stops at $17,570",
    "You lose that much if the price ends at $0, and no price is worse.",
  ]
}

test "a loss without limit is stated" {
  tab = open_tab("/")
  expect tab.is_visible("This can lose without limit.")
  warning = "1 sold call is uncovered. Above $110, each $1 rise costs another $100."
  expect tab.has_text(css(".unlimited"), warning)
}

test "the lower chart shows the profit after cost, and the strip shows the lots" {
  tab = open_tab("/")
  expect read_line(tab, "#profit", ".profit")
    == [(70, -1010), (90, -1010), (95, 0), (100, 990), (110, 990), (120, 0), (130, -1010)]
  expect tab.texts(css(".break-even")) == ["$95.05", "$119.90"]
  expect tab.is_visible("Loss grows without limit ↘")
  expect tab.texts(css(".strikes b")) == ["+2", "−2", "−1"] and tab.count(css(".crowded")) == 0
}

test "the chart's marks read as the list of break-evens does" {
  // Both break-evens of each of these lie on the chart.
  (left, strike, right) =
    each((-300, 95, 100), (-200, 100, 300), (-300, 105, 200), (-100, 100, 100))
  tab = open_with(line(left, [(strike, 0)], right), :each_corner)
  expect tab.count(css(".break-even")) == 2
  expect tab.texts(css(".break-even")) == tab.texts(css(".break-evens dd"))
}

test "marks stand at their prices, and gains and losses are shaded on their own sides" {
  tab = open_tab("/")
  expect ["$95.05", "$119.90"].map(it => price_of_mark(tab, ".break-even", it)) == [95, 120]
  expect ["+2", "−2", "−1"].map(it => price_of_mark(tab, ".strikes b", it)) == [90, 100, 110]
  expect read_line(tab, "#profit", ".gain").filter(it => it.1 != 0) == [(100, 990), (110, 990)]
  expect read_line(tab, "#profit", ".loss").filter(it => it.1 != 0)
    == [(70, -1010), (90, -1010), (130, -1010)]
}

test "a spread that brings in money can't lose, and never breaks even" {
  tab = open_tab("/")
  use_quotes(tab, "call 95 3.00 3.10\ncall 105 3.93 4.07")
  tab.click("Bull spread")
  expect figures(tab) == ["$83", "None", "$1,083", "None: it gains at every price"]
  expect tab.is_visible("You receive") and risk_titles(tab)[0] == "It can’t lose at expiry"
}

test "a line that's flat at $0 has no positions, and nothing at risk" {
  tab = open_tab("/")
  tab.click("Call")
  tab.press_in("Right end", "down")
  expect trades(tab).is_empty() and tab.is_visible("You pay")
  expect figures(tab) == ["$0", "None", "None", "Every price"]
  expect risk_titles(tab) == ["Nothing is at risk"]
}

test "many break-evens are marked without labels, and a card counts the trades that don't fit" {
  peaks = [(85, 0), (90, 500), (95, 0), (100, 500), (105, 0), (110, 500), (115, 0)]
  tab = open_with(line(0, peaks, 0), :each_corner)
  expect figures(tab)[0] == "$251" and tab.is_visible("You pay") and trades(tab).size == 8
  expect figures(tab)[3..] == ["$87.51", "$92.49", "$97.51", "$102.49", "$107.51", "$112.49"]
  expect tab.count(css(".break-even")) == 6 and tab.count(css(".break-even span")) == 0

  calls = ".way:first-child"
  expect tab.texts(css("{calls} :is(.way-title, b)")) == ["Calls", "$293"]
  expect tab.count(css("{calls} .trade")) == 6
  expect tab.texts(css("{calls} .trade + span")).last() == "and 1 more"
}

test "a copy of the positions carries the warning with it" {
  tab = open_tab("/")
  tab.click("Copy")
  expect tab.copied() == """
    Buy 2 × $90 put at $2.25 ask: $450.00
    Sell 2 × $100 put at $5.95 bid: −$1,190.00
    Sell 1 × $110 call at $2.50 bid: −$250.00
    Cash set aside until expiry: $2,000.00
    Total cost today: $1,010.00
    Shares in a lot: 100
    Break-evens: $95.05; $119.90
    Best gain: $990
    Worst loss: Unlimited
    1 sold call is uncovered. Above $110, each $1 rise costs another $100.
    """
}

test "a copy of positions whose loss has a limit gives that limit, and no warning" {
  tab = open_with(line(-100, [(100, -300)], 0), :each_corner)
  tab.click("Copy")
  expect tab.copied() == """
    Buy 1 × $100 put at $6.15 ask: $615.00
    Cash borrowed until expiry: −$300.00
    Total cost today: $315.00
    Shares in a lot: 100
    Break-evens: $93.85
    Best gain: $9,385
    Worst loss: $615
    """
}

test "every one of many positions and strikes is listed" {
  tab = open_tab("/")
  use_quotes(tab, List.filled_by(120, at => "call {80 + at / 4}.{at % 4 * 25} 1 2").join("\n"))
  tab.click("Any strike")
  expect tab.count(css(".quotes td b")) == 120 and tab.count(css(".crowded")) == 1

  // A slope of 1.7 lots dips from 2 to 1 on 12 of its 40 steps. That's 24 trades, and 3 at corners.
  expect trades(tab).size == 27 and tab.count(css(".strikes b")) == 27
}

test "the page fits a phone" {
  tab = open_tab("/")
  tab.resize(360, 740)
  tab.click("Corner 2")
  expect not tab.overflows_horizontally(css("html"))
}

test "random use never breaks the page" {
  set_time_limit(120s)
  open_tab("/").run_random_steps(80)
}
