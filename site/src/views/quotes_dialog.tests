import test_tabs { BrowserTab, css, open_tab }
import ../browsing { drawn_line, figures, first_line, pick_way, trades, use_quotes, way_in_use }

with test_tabs

const three_calls = "Type\tStrike\tBid\tAsk\nCall\t90\t11\t12\nCall\t100\t5\t6\nCall\t110\t1\t2"

test "pasted quotes price the same line again" {
  tab = open_tab("/")
  use_quotes(tab, three_calls)
  expect trades(tab) == ["Buy 2 × $90 call", "Sell 2 × $100 call", "Sell 1 × $110 call"]
  expect figures(tab) == ["$1,300", "Unlimited", "$700", "$96.50", "$117.00"]
  expect tab.texts(css(".obstacle"))[0] == "It needs a $90 put, which isn’t quoted."
  expect tab.texts(css(".quotes mark")) == ["+2 × 12.00", "−2 × 5.00", "−1 × 1.00"]
  expect tab.texts(css(".quotes td"))[..5] == ["$90", "11.00", "+2 × 12.00", "–", "–"]
}

test "a table with a mistake can't be used, and Cancel keeps the old quotes" {
  tab = open_tab("/")
  tab.click("Edit quotes")
  expect tab.is_visible("Read 22 quotes:")
  tab.type("Table of quotes", "90 1 2 3 4\n95 2 1 3 4")
  expect tab.texts(css(".problems li")) == ["Line 2: The call’s bid is above its ask."]
  expect tab.is_disabled("Use these quotes")
  tab.type("Table of quotes", "")
  expect tab.is_visible("There are no quotes here yet.") and tab.is_disabled("Use these quotes")
  tab.click("Cancel")
  expect figures(tab)[0] == "$1,010"
}

test "the first five mistakes are listed, and the rest are counted" {
  tab = open_tab("/")
  tab.paste(css("h1"), List.filled_by(7, at => "call {90 + 5 * at} 2 1").join("\n"))
  listed = List.filled_by(5, at => "Line {at + 1}: The call’s bid is above its ask.")
  expect tab.texts(css(".problems li")) == listed + ["And 2 more."]
}

test "the line moves to strikes that are far away, and Undo brings both back" {
  tab = open_tab("/")
  use_quotes(tab, "c 4000 9 9\nc 4150 8 8\nc 4250 5 5\nc 4350 2 2\nc 4500 1 1")
  expect tab.is_visible("Your line was moved to the new strikes.")
  expect trades(tab) == ["Buy 2 × $4,150 call", "Sell 2 × $4,250 call", "Sell 1 × $4,350 call"]
  tab.click("Undo")
  expect drawn_line(tab) == first_line and figures(tab)[0] == "$1,010"
}

test "a line that the quotes can't build gets no positions or figures" {
  tab = open_tab("/")
  use_quotes(tab, three_calls)
  tab.press_in("Left end", "up")
  expect tab.has_text(css(".ticket"), "These quotes can’t build this line.")
  expect figures(tab).is_empty() and tab.count(css("polyline.built")) == 0
}

test "a paste into the dialog replaces the old quotes, and the sample can be had back" {
  tab = open_tab("/")
  tab.click("Paste quotes")
  tab.paste("Table of quotes", three_calls)
  tab.click("Use these quotes")
  expect figures(tab)[0] == "$1,300"
  tab.click("Paste quotes")
  tab.click("Fill in the sample")
  tab.click("Use these quotes")
  expect figures(tab)[0] == "$1,010"
}

test "a picked way that new quotes can't build gives way to one that they can" {
  tab = open_tab("/")
  pick_way(tab, "Out of the money")
  use_quotes(tab, three_calls)
  expect way_in_use(tab) == ["Calls"]
  expect figures(tab)[0] == "$1,300"
}

test "Escape asks before it throws away a table that was typed" {
  tab = open_tab("/")
  tab.click("Paste quotes")
  tab.type("Table of quotes", three_calls)
  tab.press("escape")
  tab.click("Keep editing")
  expect tab.value("Table of quotes") == three_calls
}

fn escape_or_fill(tab: BrowserTab, is_escape: Bool) {
  if is_escape { tab.press("escape") } else { tab.click("Fill in the sample") }
}

test "what was typed only goes with the analyst's consent" {
  set_time_limit(120s)
  is_escape = each(false, true)
  tab = open_tab("/")
  match each("Paste quotes", "Edit quotes", "") {
    "" => tab.paste(css("h1"), "c 90 1 2")
    button => tab.click(button)
  }

  tab.type("Table of quotes", three_calls)
  for is_by_button in [true, false, false] {
    escape_or_fill(tab, is_escape)
    if is_by_button { tab.click("Keep editing") } else { tab.press("escape") }
    expect tab.value("Table of quotes") == three_calls
  }

  escape_or_fill(tab, is_escape)
  tab.click("Throw it away")
  expect tab.is_visible("Table of quotes") != is_escape
  expect tab.is_visible("Read 22 quotes:") != is_escape and tab.is_disabled("Undo")
}

test "nothing is asked if nothing was typed" {
  is_escape = each(false, true)
  tab = open_tab("/")
  tab.click(each("Paste quotes", "Edit quotes"))
  escape_or_fill(tab, is_escape)
  expect not tab.is_visible("Keep editing") and tab.is_visible("Read 22 quotes:") != is_escape
}
