// The fields for the shares in a lot, the rate and the days.
import test_tabs { open_tab }
import ../browsing { figures, fill_in }

with test_tabs

test "the shares in a lot may have a plus sign, and the days may not" {
  tab = open_tab("/")
  fill_in(tab, "Days to expiry", "+30")
  expect tab.is_visible("Days to expiry are a whole number from 1 to 3,650.")
  expect tab.value("Days to expiry") == "90"
  fill_in(tab, "Shares in a lot", "+10")
  expect figures(tab)[0] == "$821"
}
