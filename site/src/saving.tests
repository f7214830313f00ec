// The work that the browser keeps, including what earlier builds saved.
import test_tabs { css, open_tab }
import ./browsing { drag, drawn_line, figures, first_line, open_saved, strikes, trades, way_in_use }
import ./rules/old_saves { old_quote, old_work }
import ./rules/sample

with test_tabs

test "the work is still there after a reload" {
  tab = open_tab("/")
  drag(tab, (100, 1700), (100, 1000))
  tab.reload()
  expect drawn_line(tab)[2] == (100, 1000)
}

test "saved work that breaks a rule isn't loaded" {
  tab = open_tab("/")
  tab.click("Add corner")
  text = tab.stored(:local, "work") else panic("the work was saved")
  tab.store(:local, "work", text.replace(`"price":9000`, `"price":10500`))
  tab.reload()
  expect drawn_line(tab) == first_line
}

test "the page goes on working when the browser can't save" {
  tab = open_tab("/")
  tab.set_storage_full(true)
  drag(tab, (100, 1700), (100, 1000))
  expect drawn_line(tab)[2] == (100, 1000)
}

test "work that was saved with no pick still loads" {
  tab = open_saved(old_work(95_00, 0, [old_quote(:call, 95_00, 1, 2)]))
  expect trades(tab) == ["Buy 1 × $95 call"]
}

test "an old save opens with no share, at 0%" {
  tab = open_saved(old_work(95_00, 7_00, [old_quote(:call, 95_00, 1, 2)], picked: "puts"))
  expect tab.value("Interest, % a year") == "0" and tab.value("Days to expiry") == "90"
  expect tab.count(css(".share-quote")) == 0
  expect figures(tab) == ["$9", "$2", "Unlimited", "$95.02"]
}

test "work that was saved with an option at $0 and $0 opens without it" {
  quotes = sample.chain().quotes.map(it => {
    (bid, ask) = if it.kind == :call and it.strike == 110_00 { (0, 0) } else { (it.bid, it.ask) }
    old_quote(it.kind, it.strike, bid, ask)
  })

  tab = open_saved(old_work(110_00, 0, quotes))
  expect not trades(tab).any(trade => trade.contains("$110 call"))
  expect figures(tab) == ["$287", "$287", "Unlimited", "$112.87"]
}

test "a save with only options at $0 opens on the sample, with its line and its choices" {
  quotes = [old_quote(:call, 4_000_00, 0, 0), old_quote(:put, 4_500_00, 0, 0)]
  tab = open_saved(
    old_work(110_00, 0, quotes, lot_size: 10, method: "every_strike", picked: "fewest_lots")
  )
  expect strikes(tab).size == 11 and drawn_line(tab) == [(70, 0), (110, 0), (130, 2_000)]
  expect trades(tab) == ["Buy 10 × $110 call"] and figures(tab)[0] == "$260"
  expect way_in_use(tab) == ["Fewest lots"]
  expect tab.has_text(css(".working"), "At every strike")
}
