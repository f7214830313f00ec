import test_tabs { open_tab }
import ../browsing { built_line, drawn_line, figures }

with test_tabs

test "each shape is built exactly, with the figures that a textbook gives" {
  tab = open_tab("/")
  for (title, expected) in [
    ("Call", "$615 $615 Unlimited $106.15"),
    ("Put", "$615 $615 $9,385 $93.85"),
    ("Bull spread", "$985 $985 $1,015 $99.85"),
    ("Straddle", "$1,230 $1,230 Unlimited $87.70 $112.30"),
    ("Butterfly", "$295 $295 $705 $92.95 $107.05"),
    ("Condor", "$517 $517 $483 $90.17 $109.83"),
    ("Risk reversal", "$45 $9,045 Unlimited $110.45"),
    ("Short strangle", "$465 Unlimited $465 $85.35 $114.65"),
  ] {
    tab.click(title)
    expect figures(tab).join(" ") == expected
    expect built_line(tab) == drawn_line(tab)
    expect tab.is_visible("This can lose without limit.") == (title == "Short strangle")
    expect tab.is_visible("You receive") == (title == "Short strangle")
  }
}
