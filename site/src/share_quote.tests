// The share's row in a table of quotes.
import test_tabs { BrowserTab, css, open_tab }
import ./browsing { drawn_line, preview, use_quotes }
import ./rules/helpers { sample_and, share_row }

with test_tabs

const shown: List<Text> = ["Share", "Bid 99.95", "Ask 100.05"]

fn share_in(tab: BrowserTab, place: Str) -> List<Text> {
  tab.texts(css("{place} .share-quote > *"))
}

test "the preview, Quotes and Edit quotes show the share, until a table comes without it" {
  tab = open_tab("/")
  tab.click("Call")
  tab.paste(css("h1"), sample_and(share_row))
  expect preview(tab) == ["Read 22 quotes, and the share’s:"]
  expect share_in(tab, ".quotes-dialog") == shown and share_in(tab, ".quotes").is_empty()
  tab.click("Use these quotes")
  tab.reload()
  expect share_in(tab, ".quotes") == shown
  tab.click("Edit quotes")
  expect tab.value("Table of quotes").lines()[0].words().list().join(" ") == share_row
  tab.click("Fill in the sample")
  tab.click("Use these quotes")
  expect share_in(tab, ".quotes").is_empty()
}

test "a shape starts at the strike nearest the share's midpoint" {
  (row, corner) = each(("share 104.90 105.10", 105), ("share 102.45 102.55", 100))
  tab = open_tab("/")
  use_quotes(tab, sample_and(row))
  tab.click("Call")
  expect drawn_line(tab)[1] == (corner, 0)
}

test "a bad row, a second row and a row alone are each refused" {
  (table, problem): (Text, Text) = each(
    (sample_and("share 100.05 99.95"), "Line 13: The share’s bid is above its ask."),
    (
      sample_and("share 100"),
      "Line 13: Give the share’s bid and then its ask, as in “share 99.95 100.05”.",
    ),
    (sample_and("{share_row}\n{share_row}"), "Line 14: The share already has a row."),
    (share_row, "Line 1: The table needs an option as well as the share."),
  )
  tab = open_tab("/")
  tab.paste(css("h1"), table)
  expect tab.texts(css(".problems li")) == [problem] and tab.is_disabled("Use these quotes")
}

test "a share with no market is left out, and the preview says so" {
  tab = open_tab("/")
  tab.paste(css("h1"), sample_and("share 0 0"))
  expect preview(tab)
    == ["The share was left out, since its bid and ask are both $0.", "Read 22 quotes:"]
  tab.click("Use these quotes")
  expect share_in(tab, ".quotes").is_empty()
}
