// Pasting with the browser's own keys. `tab.paste` only tells the page of a paste, while the keys
// go on to put the text wherever the focus is by then.
import test_tabs { BrowserTab, css, open_tab }
import ./rules/helpers { named_sides }

with test_tabs

// The keys don't see `tab.set_clipboard`, so the table is copied out of the dialog.
fn open_with_table_copied() -> BrowserTab {
  tab = open_tab("/")
  tab.click("Paste quotes")
  tab.paste("Table of quotes", named_sides)
  tab.press("ctrl+a")
  tab.press("ctrl+c")
  tab.reload()
  tab
}

test "Ctrl+V on the first screen pastes a table once, as it does in the dialog" {
  set_time_limit(120s)
  tab = open_with_table_copied()
  if each(false, true) { tab.click("Paste quotes") }
  tab.press("ctrl+v")
  expect tab.value("Table of quotes") == named_sides
  expect tab.is_visible("Read 4 quotes:") and tab.is_enabled("Use these quotes")
}

test "wherever the focus is, either shortcut puts the table in the dialog once" {
  set_time_limit(120s)
  tab = open_with_table_copied()
  match each("", "Bull spread", "Corner 2", "Price to read out", "Paste quotes") {
    "" => {}
    "Price to read out" => tab.focus("Price to read out")
    control => tab.click(control)
  }

  tab.press(each("ctrl+v", "shift+insert"))
  expect tab.value("Table of quotes") == named_sides
}

test "a paste into one of the page's fields stays there" {
  tab = open_with_table_copied()
  tab.focus("Days to expiry")
  tab.press("ctrl+v")
  expect tab.value("Days to expiry").contains("call_bid") and tab.count(css("textarea")) == 0
}
