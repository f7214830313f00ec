import test_tabs { open_tab }
import ./browsing { built_line, drawn_line, first_line }

with test_tabs

test "the page opens with a line, and what whole lots make of it" {
  tab = open_tab("/")
  expect drawn_line(tab) == first_line
  expect built_line(tab) == [(70, 0), (90, 0), (100, 2000), (110, 2000), (130, 0)]
}
