// The parts that both charts share. Lines are SVG that stretches to fit, and words are HTML on top
// of it, so they keep their size on any screen.
import ../chart/frame { Frame }
import ../rules/money

pub view Grid(frame: Frame, rows: Int) {
  <div class="grid" aria-hidden="true">
    for price in frame.prices.ticks(12) {
      <div class="upright" style.left="{frame.x(price)}%"></div>
    }
    for amount in frame.amounts.ticks(rows) {
      <div class="level" class.zero={amount == 0} style.top="{frame.y(amount)}%">
        <span>{money.brief(amount)}</span>
      </div>
    }
  </div>
}

pub view PriceLabels(frame: Frame) {
  <div class="price-labels" aria-hidden="true">
    for price in frame.prices.ticks(12) {
      <span style.left="{frame.x(price)}%">{money.dollars(price)}</span>
    }
  </div>
}

pub view Lines(label: Str, children: view()) {
  <svg class="lines" viewBox="0 0 100 100" preserveAspectRatio="none" role="img" aria-label={label}>
    children()
  </svg>
}
