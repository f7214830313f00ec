import test_tabs { BrowserTab, open_tab }
import ../browsing { built_line, drawn_line, figures, use_quotes }
import ../rules/helpers { sample_rows }

with test_tabs

test "each shape is built exactly, with the figures that a textbook gives" {
  tab = open_tab("/")
  for (title, expected) in [
    ("Call", "$615 $615 Unlimited $106.15"),
    ("Put", "$615 $615 $9,385 $93.85"),
    ("Bull spread", "$985 $985 $1,015 $99.85"),
    ("Straddle", "$1,230 $1,230 Unlimited $87.70 $112.30"),
    ("Butterfly", "$295 $295 $705 $92.95 $107.05"),
    ("Condor", "$517 $517 $483 $90.17 $109.83"),
    ("Risk reversal", "$45 $9,045 Unlimited $110.45"),
    ("Short strangle", "$465 Unlimited $465 $85.35 $114.65"),
  ] {
    tab.click(title)
    expect figures(tab).join(" ") == expected
    expect built_line(tab) == drawn_line(tab)
    expect tab.is_visible("This can lose without limit.") == (title == "Short strangle")
    expect tab.is_visible("You receive") == (title == "Short strangle")
  }
}

fn open_without(strikes: [Int]) -> BrowserTab {
  tab = open_tab("/")
  rows = sample_rows().filter(row => not strikes.any(strike => row.starts_with("{strike}.")))
  use_quotes(tab, rows.join("\n"))
  tab
}

// The drawn line, less the points at the chart's edges.
fn corners(tab: BrowserTab) -> List<(Int, Int)> {
  points = drawn_line(tab)
  points[1..points.size - 1]
}

test "a butterfly has equal wings on uneven strikes" {
  tab = open_without([110])
  tab.click("Butterfly")
  expect corners(tab) == [(95, 0), (100, 500), (105, 0)] and built_line(tab) == drawn_line(tab)
  expect figures(tab) == ["$104", "$104", "$396", "$96.04", "$103.96"]
}

test "a condor has equal wings on uneven strikes" {
  tab = open_without([115])
  tab.click("Condor")
  expect corners(tab) == [(90, 0), (95, 500), (105, 500), (110, 0)]
  expect built_line(tab) == drawn_line(tab)
  expect figures(tab) == ["$219", "$219", "$281", "$92.19", "$107.81"]
}

test "a butterfly stays put where its wings are equal already, or where they can't be" {
  (missing, expected): (List<Int>, List<(Int, Int)>) = each(
    ([], [(90, 0), (100, 1_000), (110, 0)]),
    ([75, 80, 85, 95, 110, 115, 120, 125], [(90, 0), (100, 1_000), (105, 500)]),
  )
  tab = open_without(missing)
  tab.click("Butterfly")
  expect corners(tab) == expected
}
