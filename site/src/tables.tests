// What the page makes of a pasted table: options with no market, the share's row, titles and
// expiries. The reader's own rules are tested beside it, in rules/.
import test_tabs { BrowserTab, css, open_tab }
import ./browsing { drawn_line, figures, open_with, preview, strikes, trades, use_quotes }
import ./rules/helpers { from_spreadsheet, line, sample_and, sample_rows, share_row, unnamed_sides }

with test_tabs

fn sample_with(prices: Str, in_place_of: Str) -> Text {
  sample_rows().join("\n").replace(in_place_of, prices)
}

const one_without_market = "1 option was left out, since its bid and ask are both $0."
const two_without_market = "2 options were left out, since their bids and asks are all $0."

test "an option with no market is left out, and isn't bought for nothing" {
  tab = open_with(line(0, [(110, 0)], 100), :each_corner)
  tab.paste(css("h1"), sample_with("0.00 0.00", "2.50 2.60"))
  shown = preview(tab)
  tab.click("Use these quotes")
  expect not trades(tab).any(trade => trade.contains("$110 call"))
  expect figures(tab) == ["$287", "$287", "Unlimited", "$112.87"]
  expect shown == [one_without_market, "Read 21 quotes:"]
}

test "a row of zeros is no strike, and isn't today's price" {
  (rows, zeros): (List<Text>, List<Text>) = (sample_rows(), ["70 0 0 0 0"])
  table = each(zeros + rows[1..], rows[..1] + zeros + rows[1..], zeros + rows)
  tab = open_tab("/")
  tab.paste(css("h1"), table.join("\n"))
  shown = preview(tab)
  tab.click("Use these quotes")
  tab.click("Call")
  expect trades(tab) == ["Buy 1 × $100 call"] and figures(tab)[0] == "$615"
  expect strikes(tab)[0] == "$75" and shown == [two_without_market, "Read 22 quotes:"]
}

test "a table of nothing but zeros can't be used, and the preview says why" {
  tab = open_tab("/")
  tab.paste(css("h1"), "70 0 0 0 0")
  expect preview(tab) == [two_without_market, "There are no quotes here yet."]
  expect tab.is_disabled("Use these quotes")
}

test "a $0 bid under a higher ask is listed, and a $0 ask under a higher bid is a mistake" {
  tab = open_with(line(0, [(125, 0)], 100), :each_corner)
  tab.paste(css("h1"), sample_with("0.05 0.00", "0.48 0.53"))
  expect tab.texts(css(".problems li")) == ["Line 12: The call’s bid is above its ask."]
  expect tab.is_disabled("Use these quotes")
  tab.type("Table of quotes", sample_with("0.00 0.05", "0.48 0.53"))
  expect preview(tab) == ["Read 22 quotes:"]
  tab.click("Use these quotes")
  expect trades(tab) == ["Buy 1 × $125 call"] and figures(tab)[0] == "$5"
}

const share_shown: List<Text> = ["Share", "Bid 99.95", "Ask 100.05"]

fn share_in(tab: BrowserTab, place: Str) -> List<Text> {
  tab.texts(css("{place} .share-quote > *"))
}

test "the preview, Quotes and Edit quotes show the share, until a table comes without it" {
  tab = open_tab("/")
  tab.click("Call")
  tab.paste(css("h1"), sample_and(share_row))
  expect preview(tab) == ["Read 22 quotes, and the share’s:"]
  expect share_in(tab, ".quotes-dialog") == share_shown and share_in(tab, ".quotes").is_empty()
  tab.click("Use these quotes")
  tab.reload()
  expect share_in(tab, ".quotes") == share_shown
  tab.click("Edit quotes")
  expect tab.value("Table of quotes").lines()[0].words().list().join(" ") == share_row
  tab.click("Fill in the sample")
  tab.click("Use these quotes")
  expect share_in(tab, ".quotes").is_empty()
}

test "a shape starts at the strike nearest the share's midpoint" {
  (row, corner) = each(("share 104.90 105.10", 105), ("share 102.45 102.55", 100))
  tab = open_tab("/")
  use_quotes(tab, sample_and(row))
  tab.click("Call")
  expect drawn_line(tab)[1] == (corner, 0)
}

test "a bad row for the share, a second one and one alone are each refused" {
  (table, problem): (Text, Text) = each(
    (sample_and("share 100.05 99.95"), "Line 13: The share’s bid is above its ask."),
    (
      sample_and("share 100"),
      "Line 13: Give the share’s bid and then its ask, as in “share 99.95 100.05”.",
    ),
    (sample_and("{share_row}\n{share_row}"), "Line 14: The share already has a row."),
    (share_row, "Line 1: The table needs an option as well as the share."),
  )
  tab = open_tab("/")
  tab.paste(css("h1"), table)
  expect tab.texts(css(".problems li")) == [problem] and tab.is_disabled("Use these quotes")
}

test "a share with no market is left out, and the preview says so" {
  tab = open_tab("/")
  tab.paste(css("h1"), sample_and("share 0 0"))
  expect preview(tab)
    == ["The share was left out, since its bid and ask are both $0.", "Read 22 quotes:"]
  tab.click("Use these quotes")
  expect share_in(tab, ".quotes").is_empty()
}

test "rows from a spreadsheet that are added at the end don't drop the quotes above them" {
  tab = open_tab("/")
  tab.click("Bull spread")
  tab.click("Edit quotes")
  tab.type("Table of quotes", tab.value("Table of quotes") + from_spreadsheet)
  expect tab.is_disabled("Use these quotes")
  expect tab.texts(css(".problems li")) == [
    "Line 2: These quotes are above the headings on line 13. Keep one row of headings, at the top, and separate every row’s cells in the same way.",
  ]
  tab.click("Cancel")
  expect figures(tab)[0] == "$985"
  tab.paste(css("h1"), from_spreadsheet)
  expect tab.is_visible("Read 4 quotes:")
}

test "the $95 call only costs the price on the right under the title Puts Calls" {
  (titles, cost) = each(
    ("", "$890"),
    ("Calls and puts\n", "$890"),
    ("Put call parity exercise\nCalls Puts\n", "$890"),
    ("Puts Calls\n", "$387"),
  )
  tab = open_tab("/")
  use_quotes(tab, "{titles}{unnamed_sides}")
  tab.click("Call")
  expect trades(tab) == ["Buy 1 × $95 call"] and figures(tab)[0] == cost
}

test "a second expiry is shown as a mistake, and a table with one is used" {
  march = "expiry,type,strike,bid,ask\n2027-03-19,call,95,8.70,8.90\n"
  tab = open_tab("/")
  tab.paste(css("h1"), "{march}2027-12-17,call,105,9.10,9.30")
  expect tab.texts(css(".problems li")) == [
    "Line 3: There are two expiries, “2027-03-19” and “2027-12-17”. Keep one, and remove the other’s rows.",
  ]
  expect tab.is_disabled("Use these quotes")
  tab.type("Table of quotes", "{march}2027-03-19,call,105,3.93,4.07")
  expect tab.is_visible("Read 2 quotes:")
  tab.click("Use these quotes")
  tab.click("Bull spread")
  expect figures(tab)[0] == "$497"
}
