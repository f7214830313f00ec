// The profit after cost, with its break-evens.
import ../chart/frame { Frame, Point }
import ../chart/axis { Axis }
import ../rules/break_evens { BreakEven }
import ../rules/money
import ../rules/ticket { Ticket }
import ../rules/wording
import ./plot { Grid, Lines, PriceLabels }
import ./readout { Hairline }

pub view ProfitChart(held: Ticket, prices: Axis) {
  live points = frame.profit_points(held, prices)
  live shown = frame.for_profit(@points, prices)

  <header class="chart-title">
    <h2>"Profit after cost"</h2>
    if wording.unlimited_loss(held) is not none {
      <strong class="runaway">"Loss grows without limit ↘"</strong>
    }
  </header>
  <div
    id="profit"
    class="plot"
    on.pointermove={readout.follow(event)}
    on.pointerleave={readout.hide()}
  >
    <Grid frame={@shown} rows={5}/>
    <Lines label="The profit that the positions make at each price">
      <polygon
        class="gain"
        points={@shown.area(@points.map(it => Point { ..it, amount: max(it.amount, 0) }))}
      />
      <polygon
        class="loss"
        points={@shown.area(@points.map(it => Point { ..it, amount: min(it.amount, 0) }))}
      />
      <polyline class="profit" points={@shown.path(@points)}/>
    </Lines>
    <Hairline shown={@shown}/>
    <BreakEvenMarks held={held} shown={@shown}/>
  </div>
  <PriceLabels frame={@shown}/>
}

// The labels go above and below the line in turn. More than a few would cover each other, so then
// they're left to the list beside the chart.
view BreakEvenMarks(held: Ticket, shown: Frame) {
  live marks =
    break_evens.of(held).flat_map(it => marks_of(it)).filter(it => shown.prices.has(it.0))

  for at, (price, label) in @marks key at {
    <div
      class="break-even"
      class.under={at % 2 == 1}
      style.left="{shown.x(price)}%"
      style.top="{shown.y(0)}%"
    >
      if @marks.size <= 4 { <span>{label}</span> }
    </div>
  }
}

// A range gets a mark at each end.
fn marks_of(found: BreakEven) -> List<(Int, Text)> {
  if found is :near(price) { return [(price, wording.break_even(found))] }
  found.prices().map(price => (price, money.exact(price)))
}
