// What the page tests share. Charts are read as a person reads them, by the labels on their axes.
import json
import test_tabs { BrowserTab, css, open_tab }
import ./rules/drawing { Drawing }
import ./rules/fit { Method }
import ./rules/helpers { sample_and, share_row }
import ./rules/work { Work }

// Opens the page as if an earlier visit had saved this text.
pub fn open_saved(text: Str) -> BrowserTab {
  tab = open_tab("/")
  tab.store(:local, "work", text)
  tab.reload()
  tab
}

// Opens the page on this line and the sample quotes.
pub fn open_with(drawn: Drawing, method: Method) -> BrowserTab {
  open_saved(json.encode(Work { ..work.first(), drawn, method }))
}

fn number_in(text: Str) -> F64 {
  digits = text.replace("−", "-").bytes.filter(byte => "-.0123456789".has(byte))
  number = digits.utf8_lossy().to_float() else panic("there's no number")
  if text.ends_with("k") { number * 1_000.0 } else { number }
}

// Two labels of an axis, each as its place in percent and its value in dollars.
type Ruler { first: (F64, F64), second: (F64, F64) }

fn ruler(tab: BrowserTab, first: Str, second: Str) -> Ruler {
  Ruler { first: label_at(tab, first), second: label_at(tab, second) }
}

fn label_at(tab: BrowserTab, selector: Str) -> (F64, F64) {
  (number_in(tab.attribute(css(selector), "style") else ""), number_in(tab.texts(css(selector))[0]))
}

fn Ruler.dollars_a_percent(self) -> F64 { (@second.1 - @first.1) / (@second.0 - @first.0) }

fn Ruler.value(self, percent: Str, nearest: F64) -> Int {
  exact = @first.1 + (number_in(percent) - @first.0) * @dollars_a_percent()
  ((exact / nearest).round() * nearest).to_int() else panic("it's off the chart")
}

fn price_ruler(tab: BrowserTab) -> Ruler {
  ruler(tab, "#payoff + .price-labels :first-child", "#payoff + .price-labels :last-child")
}

fn amount_ruler(tab: BrowserTab, chart: Str) -> Ruler {
  ruler(tab, "{chart} .upright + .level", "{chart} .level:last-child")
}

// Returns a line's points, to the nearest dollar of price and ten dollars of amount.
pub fn read_line(tab: BrowserTab, chart: Str, line: Str) -> List<(Int, Int)> {
  (prices, amounts) = (price_ruler(tab), amount_ruler(tab, chart))
  points = tab.attribute(css("{chart} .lines {line}"), "points") else ""
  points.words().list().map(point => {
    (x, y) = point.cut(',')
    (prices.value(x, 1.0), amounts.value(y else "", 10.0))
  })
}

// Returns the price, to the nearest dollar, that a mark with this text stands at.
pub fn price_of_mark(tab: BrowserTab, selector: Str, text: Str) -> Int {
  style = tab.attribute(css(selector, text: text), "style") else ""
  price_ruler(tab).value(style.cut(';').0, 1.0)
}

pub fn drawn_line(tab: BrowserTab) -> List<(Int, Int)> { read_line(tab, "#payoff", ".drawn") }
pub fn built_line(tab: BrowserTab) -> List<(Int, Int)> { read_line(tab, "#payoff", ".built") }

pub const first_line: List<(Int, Int)> = [(70, 0), (90, 0), (100, 1700), (110, 1700), (130, -300)]

pub fn trades(tab: BrowserTab) -> List<Text> { tab.texts(css(".ticket .trade")) }

// The cost, the worst loss and the best gain, and then the break-evens.
pub fn figures(tab: BrowserTab) -> List<Text> { tab.texts(css(".figures dd, .break-evens dd")) }

pub fn strikes(tab: BrowserTab) -> List<Text> { tab.texts(css(".quotes td b")) }

pub fn risk_titles(tab: BrowserTab) -> List<Text> { tab.texts(css(".risks strong")) }

fn Ruler.percent(self, dollars: Int) -> F64 {
  @first.0 + (F64(dollars) - @first.1) / @dollars_a_percent()
}

// Returns the pixel of the payoff chart that shows a price and an amount.
pub fn pixel_of(tab: BrowserTab, price: Int, amount: Int) -> (F64, F64) {
  box = tab.bounding_box(css("#payoff"))
  x = price_ruler(tab).percent(price) * box.width / 100.0
  (x, amount_ruler(tab, "#payoff").percent(amount) * box.height / 100.0)
}

pub fn point_at(tab: BrowserTab, price: Int, amount: Int) {
  (x, y) = pixel_of(tab, price, amount)
  tab.point_at(css("#payoff"), x, y)
}

pub fn tap_at(tab: BrowserTab, price: Int, amount: Int) {
  (x, y) = pixel_of(tab, price, amount)
  tab.finger_down(css("#payoff"), x, y)
  tab.finger_up()
}

pub fn press_and_move(tab: BrowserTab, from: (Int, Int), to: (Int, Int)) {
  point_at(tab, from.0, from.1)
  tab.pointer_down()
  point_at(tab, to.0, to.1)
}

pub fn drag(tab: BrowserTab, from: (Int, Int), to: (Int, Int)) {
  press_and_move(tab, from, to)
  tab.pointer_up()
}

pub fn fill_in(tab: BrowserTab, field: Str, text: Str) {
  tab.type(field, text)
  tab.press("enter")
}

pub fn pick_way(tab: BrowserTab, way: Str) { tab.click(css(".way-title", text: way)) }

pub fn way_in_use(tab: BrowserTab) -> List<Text> {
  tab.texts(css("[aria-pressed=true] .way-title"))
}

// What the dialog says that it has read.
pub fn preview(tab: BrowserTab) -> List<Text> { tab.texts(css(".quotes-dialog p[role=status]")) }

pub fn use_quotes(tab: BrowserTab, table: Str) {
  tab.paste(css("h1"), table)
  tab.click("Use these quotes")
}

// Opens the page on this line, and pastes the sample with the share's row.
pub fn open_with_share(drawn: Drawing) -> BrowserTab {
  tab = open_with(drawn, :each_corner)
  use_quotes(tab, sample_and(share_row))
  tab
}
