import test_tabs { BrowserTab, css, open_tab }
import ./browsing { drawn_line, figures, fill_in, first_line, pick_way, point_at, press_and_move }

with test_tabs

test "a whole drag is one step to undo, and a click is none" {
  tab = open_tab("/")
  tab.click("Corner 1")
  expect tab.is_disabled("Undo")
  press_and_move(tab, (100, 1700), (100, 500))
  point_at(tab, 100, 1000)
  tab.pointer_up()
  tab.press("ctrl+z")
  expect drawn_line(tab) == first_line and tab.is_disabled("Undo")
  tab.click("Redo")
  expect drawn_line(tab)[2] == (100, 1000)
}

test "Backspace removes a corner, and the keys undo and redo that" {
  tab = open_tab("/")
  tab.click("Corner 3")
  tab.press("backspace")
  expect drawn_line(tab) == [(70, 0), (90, 0), (100, 1700), (130, -1300)]
  expect figures(tab)[0] == "$665" and figures(tab)[3..] == ["≈ $93.33", "$113.35"]
  tab.press("ctrl+z")
  expect figures(tab)[0] == "$1,010"
  tab.press("ctrl+shift+z")
  expect figures(tab)[0] == "$665"
}

test "undo can take away the corner that's being dragged" {
  tab = open_tab("/")
  tab.click("Add corner")
  press_and_move(tab, (120, 700), (120, 1500))
  tab.press("ctrl+z")
  point_at(tab, 125, 1000)
  tab.pointer_up()
  expect drawn_line(tab) == first_line
}

type Choice = shape | method | way | lot_size | quotes | cap

fn Choice.make(self, tab: BrowserTab) {
  match self {
    :shape => tab.click("Condor")
    :method => tab.click("Any strike")
    :way => pick_way(tab, "Calls")
    :lot_size => fill_in(tab, "Shares in a lot", "10")
    :quotes => browsing.use_quotes(tab, "c 90 11 12\nc 100 5 6\nc 110 1 2")
    :cap => tab.click("Cap the loss")
  }
}

test "whatever changes the answer can be undone, and is kept through a reload" {
  choice = each(Choice.all)
  tab = open_tab("/")
  before = tab.texts(css(".ticket"))
  choice.make(tab)
  after = tab.texts(css(".ticket"))
  expect after != before and not tab.is_disabled("Undo")
  tab.click("Undo")
  expect tab.texts(css(".ticket")) == before
  tab.click("Redo")
  tab.reload()
  expect tab.texts(css(".ticket")) == after
}

test "a change in another tab ends this one's drag and its history" {
  tab = open_tab("/")
  tab.click("Add corner")
  other = open_tab("/")
  press_and_move(tab, (120, 700), (120, 1500))
  other.press_in("Corner 4", "delete")
  tab.pointer_up()
  expect drawn_line(tab) == first_line and tab.is_disabled("Undo")
}
