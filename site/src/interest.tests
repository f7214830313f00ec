// What the page makes of a rate and a number of days.
import test_tabs { BrowserTab, css, open_tab }
import ./browsing {
  built_line, fill_in, figures, open_with_share, pick_way, read_line, trades, use_quotes,
}
import ./rules/helpers { line, sample_rows }

with test_tabs

const rate = "Interest, % a year"
const days = "Days to expiry"

fn terms(tab: BrowserTab) -> List<Text> { [tab.value(rate), tab.value(days)] }

fn totals(tab: BrowserTab) -> List<Text> {
  tab.texts(css(".totals dt, .totals dd")).chunks(2).map(it => it.join(": "))
}

// Money grows by 1.01.
fn at_five_percent(take tab: BrowserTab) -> BrowserTab {
  fill_in(tab, rate, "5")
  fill_in(tab, days, "73")
  tab
}

fn covered_call() -> BrowserTab {
  at_five_percent(open_with_share(line(100, [(110, 11_000)], 0)))
}

test "with interest, a covered call is cheaper as a sold put and cash" {
  tab = covered_call()
  expect trades(tab) == ["Sell 1 × $110 put"]
  expect figures(tab) == ["$9,651.09", "$9,747.60", "$1,252.40", "≈ $97.48"]
  expect totals(tab) == [
    "Options: −$1,240.00",
    "Cash set aside, for $11,000.00 at expiry: $10,891.09",
    "Total cost today: $9,651.09",
  ]
  expect tab.texts(css(".way-sums"))[0] == "1 lot · options −$1,240 · cash $10,891.09"
  expect tab.texts(css(".way .badge"))[4] == "$103.91 more"
  expect tab.texts(css(".ticket > small"))[0].ends_with(
    "Interest is 5% a year for 73 days, and profit is after interest. Fees are left out."
  )
  tab.click("Copy")
  expect tab.copied() == """
    Sell 1 × $110 put at $12.40 bid: −$1,240.00
    Cash set aside, for $11,000.00 at expiry: $10,891.09
    Total cost today: $9,651.09
    Shares in a lot: 100
    Interest is 5% a year for 73 days, and profit is after interest.
    Break-evens: ≈ $97.48
    Best gain: $1,252.40
    Worst loss: $9,747.60
    """
}

test "with interest, the shares cost the same but gain less, and a reload keeps it all" {
  tab = covered_call()
  pick_way(tab, "With shares")
  if each(false, true) { tab.reload() }
  expect figures(tab) == ["$9,755", "$9,852.55", "$1,147.45", "≈ $98.53"]
  expect terms(tab) == ["5", "73"] and tab.is_visible("The loss stops at $9,852.55")
}

test "the profit chart and the readout are after interest, and the payoff isn't" {
  tab = covered_call()
  pick_way(tab, "With shares")
  expect built_line(tab) == [(70, 7_000), (110, 11_000), (130, 11_000)]
  expect read_line(tab, "#profit", ".profit") == [(70, -2_850), (99, 0), (110, 1_150), (130, 1_150)]
  browsing.point_at(tab, 120, 5_000)
  expect tab.texts(css(".readout dd")) == ["$120", "$11,000", "$11,000", "+$1,147.45"]
}

test "cash alone neither gains nor loses" {
  (height, heading, cash) = each(
    (1_000, "You pay", "Cash set aside, for $1,000.00 at expiry: $990.10"),
    (-1_000, "You receive", "Cash borrowed, with $1,000.00 to repay at expiry: −$990.10"),
  )
  tab = at_five_percent(open_with_share(line(0, [(100, height)], 0)))
  expect figures(tab) == ["$990.10", "None", "None", "Every price"] and tab.is_visible(heading)
  expect totals(tab)[1] == cash and tab.is_visible("This line needs no shares.")
}

test "a bad rate or number of days isn't used, and the page says what's allowed" {
  set_time_limit(120s)
  (field, text, allowed) = each(
    (
      rate,
      each("-1", "100.01", "5.125", ""),
      "Interest is from 0 to 100% a year, with at most two decimals.",
    ),
    (days, each("0", "1.5"), "Days to expiry are a whole number from 1 to 3,650."),
  )
  tab = at_five_percent(open_tab("/"))
  before = figures(tab)
  fill_in(tab, field, text)
  expect tab.is_visible(allowed) and terms(tab) == ["5", "73"] and figures(tab) == before
}

test "the rate and the days survive new quotes, and can be undone" {
  tab = covered_call()
  use_quotes(tab, sample_rows().join("\n"))
  expect terms(tab) == ["5", "73"] and figures(tab)[0] == "$9,651.09"
  for _ in 0..2 { tab.click("Undo") }
  expect terms(tab) == ["5", "90"]
  tab.click("Undo")
  expect terms(tab) == ["0", "90"] and figures(tab)[0] == "$9,755"
}
