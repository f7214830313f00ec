// Unticking positions, to see what's left.
import json
import test_tabs { BrowserTab, css, open_tab }
import ./browsing {
  built_line, drawn_line, figures, fill_in, open_saved, open_with, open_with_share, pick_way,
  point_at, press_and_move, read_line, risk_titles, trades, use_quotes,
}
import ./rules/helpers { line, sample_and, share_row }
import ./rules/work { Work }

with test_tabs

const spread_line = line(0, [(95, 0), (105, 1_000)], 0)
const bought_call = "Buy 1 × $95 call"
const sold_call = "Sell 1 × $105 call"

fn spread() -> BrowserTab {
  tab = open_with(spread_line, :each_corner)
  pick_way(tab, "Calls")
  tab
}

fn unticked(tab: BrowserTab) -> List<Text> { trades(tab).filter(it => not tab.is_checked(it)) }

test "a spread without its sold call is a call, until that's ticked again" {
  tab = spread()
  before = tab.screen()
  expect unticked(tab).is_empty() and figures(tab)[0] == "$497"
  tab.click(sold_call)
  expect trades(tab) == [bought_call, sold_call] and unticked(tab) == [sold_call]
  expect tab.texts(css(".unticked")) == [sold_call] and tab.is_visible("1 position is left out.")
  expect figures(tab) == ["$890", "$890", "Unlimited", "$103.90"]
  expect tab.texts(css(".totals dd")) == ["$890.00"]
  tab.click(sold_call)
  expect figures(tab) == ["$497", "$497", "$503", "$99.97"] and tab.screen() == before
}

test "the charts and the readout are for what remains, beside the line as it was drawn" {
  tab = spread()
  tab.click(sold_call)
  expect drawn_line(tab) == [(70, 0), (95, 0), (105, 1_000), (130, 1_000)]
  expect built_line(tab) == [(70, 0), (95, 0), (130, 3_500)]
  expect read_line(tab, "#profit", ".profit") == [(70, -890), (95, -890), (104, 0), (130, 2_610)]
  expect tab.texts(css(".break-even")) == ["$103.90"]
  point_at(tab, 120, 500)
  expect tab.texts(css(".readout dd")) == ["$120", "$1,000", "$2,500", "+$1,610"]
}

test "the cards, the working, the lots and the quotes still describe the whole trade" {
  tab = spread()
  whole = css(".comparison, .working, .strikes, .quotes")
  before = tab.texts(whole)
  tab.click(sold_call)
  expect tab.texts(whole) == before
  expect tab.texts(css(".way[aria-pressed=true] :is(.way-title, b, .trade)"))
    == ["Calls", "$497", bought_call, sold_call]
}

test "the cash stays, with or without interest" {
  (rate, cash, expected) = each(
    ("0", "$1,000.00", "$1,387 $387 $9,113 $91.13"),
    ("5", "$990.10", "$1,377.10 $390.87 $9,109.13 ≈ $91.09"),
  )
  tab = spread()
  fill_in(tab, "Interest, % a year", rate)
  fill_in(tab, "Days to expiry", "73")
  pick_way(tab, "Puts")
  expect trades(tab) == ["Buy 1 × $95 put", "Sell 1 × $105 put"]
  expect tab.count(css(".ticket input")) == 2
  tab.click("Sell 1 × $105 put")
  expect figures(tab).join(" ") == expected
    and tab.texts(css(".totals dd"))[..2] == ["$387.00", cash]
}

test "a row goes with all its lots, and every row may go and be put back" {
  tab = open_with(line(-200, [(100, 0)], 100), :each_corner)
  expect figures(tab)[0] == "$1,845"
  tab.click("Buy 2 × $100 put")
  expect figures(tab) == ["$615", "$615", "Unlimited", "$106.15"]
  tab.click("Buy 1 × $100 call")
  expect figures(tab) == ["$0", "None", "None", "Every price"] and tab.is_visible("You pay")
  expect unticked(tab) == ["Buy 2 × $100 put", "Buy 1 × $100 call"]
  expect tab.is_visible("2 positions are left out.")
  tab.click("Put them back")
  expect figures(tab)[0] == "$1,845" and unticked(tab).is_empty()
  expect tab.count(css(".left-out")) == 0 and tab.is_focused(css(".positions"))
}

test "the copy says what's left out, and has only the rest" {
  tab = spread()
  tab.click(sold_call)
  tab.click("Copy")
  expect tab.copied() == """
    1 position is left out.
    Buy 1 × $95 call at $8.90 ask: $890.00
    Total cost today: $890.00
    Shares in a lot: 100
    Break-evens: $103.90
    Best gain: Unlimited
    Worst loss: $890
    """
}

test "the shares can be left out too" {
  tab = open_with_share(line(0, [(100, 10_000)], 100))
  pick_way(tab, "With shares")
  expect trades(tab) == ["Buy 100 shares", "Buy 1 × $100 put"] and figures(tab)[0] == "$10,620"
  tab.click("Buy 100 shares")
  expect figures(tab) == ["$615", "$615", "$9,385", "$93.85"]
}

test "a sale that's left uncovered is warned of, with no offer to redraw the line" {
  tab = spread()
  tab.click(bought_call)
  expect figures(tab) == ["$393", "Unlimited", "$393", "$108.93"] and tab.is_visible("You receive")
  warning = "1 sold call is uncovered. Above $105, each $1 rise costs another $100."
  expect tab.has_text(css(".unlimited"), warning) and not tab.is_visible("Cap the loss")
  expect tab.is_visible("Loss grows without limit ↘")
  expect risk_titles(tab) == [
    "The loss has no limit",
    "Whole lots miss your line",
    "The right end drifts from your line",
    "You’ve sold 1 lot",
    "Backing out costs $14",
  ]
}

test "the whole trade's own loss can still be capped, and isn't warned of once it's left out" {
  tab = open_tab("/")
  tab.click("Sell 1 × $110 call")
  expect figures(tab)[1] == "$1,260" and tab.count(css(".unlimited")) == 0
  tab.click("Sell 1 × $110 call")
  tab.click("Buy 2 × $90 put")
  tab.click("Cap the loss")
  expect unticked(tab).is_empty() and figures(tab)[1] == "$1,063"
}

test "Tab reaches each box, and Space ticks it" {
  tab = spread()
  tab.focus(bought_call)
  tab.press("tab")
  tab.press("space")
  expect unticked(tab) == [sold_call] and tab.is_focused(sold_call)
  tab.press("space")
  expect unticked(tab).is_empty()
}

test "the boxes leave room for the costs on a phone" {
  tab = open_with_share(line(0, [(90, 9_000), (110, 11_000)], 0))
  tab.resize(360, 740)
  tab.click("Buy 100 shares")
  (table, room) = (tab.bounding_box(css(".positions table")), tab.bounding_box(css(".positions")))
  expect table.width <= room.width and not tab.overflows_horizontally(css("html"))
}

// Calls is the cheapest here, so a click on it wouldn't keep it in use once another way costs less.
fn spread_without_its_sale() -> BrowserTab {
  tab = open_saved(json.encode(Work { ..work.first(), drawn: spread_line, picked: :calls }))
  tab.click(sold_call)
  tab
}

fn is_all_ticked(tab: BrowserTab) -> Bool {
  not trades(tab).is_empty() and unticked(tab).is_empty() and tab.count(css(".left-out")) == 0
}

type Look = point | select | press_corner | open_quotes | same_days | bad_lot_size

fn Look.make(self, tab: BrowserTab) {
  match self {
    :point => point_at(tab, 120, 500)
    :select => tab.focus("Corner 2")
    :press_corner => browsing.drag(tab, (105, 1_000), (105, 1_000))
    :open_quotes => {
      tab.click("Edit quotes")
      tab.click("Cancel")
    }
    :same_days => fill_in(tab, "Days to expiry", "90.0")
    :bad_lot_size => fill_in(tab, "Shares in a lot", "0")
  }
}

test "whatever leaves the work alone leaves the ticks alone" {
  set_time_limit(120s)
  tab = spread_without_its_sale()
  for look in Look.all {
    look.make(tab)
    expect (look, unticked(tab), figures(tab)[0]) == (look, [sold_call], "$890")
  }
}

type Change = corner | quotes | lot_size | rate | days | method | way | reload | other_tab

fn Change.make(self, tab: BrowserTab) {
  match self {
    :corner => tab.press_in("Corner 1", "up")
    :quotes => use_quotes(tab, sample_and(share_row))
    :lot_size => fill_in(tab, "Shares in a lot", "99")
    :rate => fill_in(tab, "Interest, % a year", "0.01")
    :days => fill_in(tab, "Days to expiry", "30")
    :method => tab.click("Any strike")
    :way => {
      pick_way(tab, "Puts")
      expect is_all_ticked(tab)
      pick_way(tab, "Calls")
    }
    :reload => tab.reload()
    :other_tab => fill_in(open_tab("/"), "Days to expiry", "30")
  }
}

// The sold call is still listed after each of these, so its tick has to have been put back.
test "any change to the work ticks every row again, as a reload does" {
  set_time_limit(120s)
  tab = spread_without_its_sale()
  each(Change.all).make(tab)
  expect trades(tab).has(sold_call) and is_all_ticked(tab)
}

test "unticking isn't saved and isn't a step, and Undo and Redo tick every row again" {
  tab = spread()
  fill_in(tab, "Days to expiry", "30")
  saved = tab.stored(:local, "work")
  tab.click(sold_call)
  expect tab.stored(:local, "work") == saved
  if each(false, true) { tab.press("ctrl+z") } else { tab.click("Undo") }
  expect tab.value("Days to expiry") == "90" and is_all_ticked(tab)
  tab.click(sold_call)
  tab.click("Redo")
  expect tab.value("Days to expiry") == "30" and is_all_ticked(tab)
}

test "a drag shows the whole trade, and leaves the ticks as they were only if it's abandoned" {
  tab = spread_without_its_sale()
  press_and_move(tab, (95, 0), (90, -500))
  expect trades(tab) == ["Buy 1 × $90 call", sold_call] and is_all_ticked(tab)
  tab.press("escape")
  tab.pointer_up()
  expect unticked(tab) == [sold_call] and figures(tab)[0] == "$890"
  browsing.drag(tab, (95, 0), (90, -500))
  expect trades(tab) == ["Buy 1 × $90 call", sold_call] and is_all_ticked(tab)
}
