import test_tabs { css, open_tab }
import ../browsing { drag, drawn_line, figures, fill_in, first_line }

with test_tabs

test "a corner takes typed numbers, and a click doesn't snap it away from them" {
  tab = open_tab("/")
  tab.click("Corner 2")
  tab.type("Price $", "99.80")
  tab.type("Pays $", "-250")
  if each(false, true) { tab.tap("Corner 1") } else { tab.click("Corner 1") }
  expect (tab.value("Price $"), tab.value("Pays $")) == ("90.00", "0.00")
  tab.click("Corner 2")
  expect (tab.value("Price $"), tab.value("Pays $")) == ("99.80", "-250.00")
}

test "a price past a neighbor is refused, with the reason" {
  tab = open_tab("/")
  tab.click("Corner 2")
  fill_in(tab, "Price $", "115")
  expect tab.is_visible("This corner can’t go past $109.99.")
  expect tab.value("Price $") == "100.00" and drawn_line(tab) == first_line
}

test "a payoff past the limit is refused, with the limit" {
  tab = open_tab("/")
  tab.click("Corner 2")
  fill_in(tab, "Pays $", each("10000000.01", "-10000000.01"))
  expect tab.is_visible("A corner can pay or owe at most $10,000,000.")
  expect tab.value("Pays $") == "1700.00" and figures(tab)[0] == "$1,010"
  expect tab.is_disabled("Undo")
}

test "an end takes a typed slope" {
  tab = open_tab("/")
  tab.click("Left end")
  fill_in(tab, "Dollars gained for each $1 rise", "-40")
  expect drawn_line(tab)[0] == (70, 800)
}

test "a corner can be added, moved and removed without a pointer" {
  tab = open_tab("/")
  tab.click("Add corner")
  tab.press("right")
  tab.press("shift+up")
  expect drawn_line(tab)[4] == (121, 950)
  tab.press("delete")
  expect drawn_line(tab) == first_line
}

test "Enter on a corner goes to its numbers" {
  tab = open_tab("/")
  tab.press_in("Corner 1", "enter")
  expect tab.is_focused("Price $") and tab.value("Price $") == "90.00"
}

test "Enter goes to a corner's numbers after Undo has dropped the selection" {
  tab = open_tab("/")
  tab.press_in("Corner 2", "up")
  tab.press("ctrl+z")
  tab.press("enter")
  expect tab.is_focused("Price $") and tab.value("Price $") == "100.00"
}

test "every handle's numbers can be typed by keys alone" {
  set_time_limit(120s)
  (tabs, fields, typed, point) = each(
    (0, 0, "-40", (70, 800)),
    (1, 0, "85", (85, 0)),
    (2, 1, "500", (100, 500)),
    (3, 1, "-200", (110, -200)),
    (4, 0, "-50", (130, 700)),
  )
  tab = open_tab("/")
  tab.focus("Any strike")
  for _ in 0..=tabs { tab.press("tab") }
  tab.press(each("enter", "space"))
  for _ in 0..fields { tab.press("tab") }
  tab.type(css("input:focus"), typed)
  tab.press("enter")
  expect drawn_line(tab)[tabs] == point
}

test "the keys go to a corner that was just pulled out of the line" {
  tab = open_tab("/")
  tab.click("Corner 3")
  drag(tab, (80, 0), (80, 1000))
  tab.press("delete")
  expect drawn_line(tab) == first_line
}

test "the last corner stays" {
  tab = open_tab("/")
  for _ in 0..2 {
    tab.click("Corner 1")
    tab.click("Remove")
  }

  tab.click("Corner 1")
  tab.press("delete")
  expect tab.is_disabled("Remove")
  expect drawn_line(tab) == [(70, 1700), (110, 1700), (130, -300)]
}

test "Add corner stops at 24 corners, and changes no cost" {
  tab = open_tab("/")
  for _ in 0..20 { tab.click("Add corner") }
  expect tab.is_enabled("Add corner")
  tab.click("Add corner")
  expect tab.count(css(".grip:not(.tilts)")) == 24 and tab.is_disabled("Add corner")
  expect figures(tab)[0] == "$1,010"
}
