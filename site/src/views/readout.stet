// The figures at the price that the pointer is over, in both charts at once.
import ../chart/axis { Axis }
import ../chart/frame { Frame }
import ../desk
import ../rules/money

var pointed_price: Int? = none

// During a drag, the figures are those at the handle.
live price =
  desk.drag.map(drag => drag.handle.point(drag.drawn, drag.start).price) else @pointed_price

pub fn follow(event: PointerEvent) {
  prices = desk.shown.prices
  @pointed_price = prices.rounded(prices.value_at(event.x / max(event.width, 1.0)))
}

pub fn hide() { @pointed_price = none }

// Does for the keys what pointing does. It only shows while it has the focus.
pub view PriceSlider(prices: Axis) {
  live stops = prices.ticks(100)
  live lowest = @stops[0]
  live highest = @stops[@stops.size - 1]
  live chosen = (@pointed_price else @stops[@stops.size / 2]).clamp(@lowest, @highest)

  <input
    type="range"
    class="price-slider"
    aria-label="Price to read out"
    aria-valuetext={money.dollars(@chosen)}
    min={@lowest}
    max={@highest}
    step={prices.fine_step()}
    value={@chosen}
    on.focus={@pointed_price = @chosen}
    on.input={@pointed_price = value}
    on.blur={hide()}
  />
}

pub view Hairline(shown: Frame) {
  if @price is some(price) and shown.prices.has(price) {
    <div class="hairline" style.left="{shown.x(price)}%"></div>
  }
}

pub view Readout(shown: Frame) {
  if @price is some(price) and shown.prices.has(price) {
    // It keeps to the far side of the chart, clear of whatever is being dragged.
    <dl class="readout" class.on-right={shown.x(price) < 40.0}>
      <dt>"If it ends at"</dt><dd>{money.dollars(price)}</dd>
      <dt>"Your line"</dt><dd>{money.dollars(desk.current.drawn.payoff_at(price))}</dd>
      if desk.remains is some(held) {
        <dt>"Whole lots"</dt><dd>{money.dollars(held.payoff_at(price))}</dd>
        <dt>"After cost"</dt>
        <dd class={if held.profit_at(price) < 0 { "loss" } else { "gain" }}>
          {money.signed(held.profit_at(price))}
        </dd>
      }
    </dl>
  }
}
