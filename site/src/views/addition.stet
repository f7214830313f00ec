// Each position's own payoff as a small picture, adding up to the line that's built.
import ../chart/axis { Axis }
import ../chart/frame { Frame }
import ../rules/money
import ../rules/ticket { Ticket }
import ../rules/wording

// With more positions than this, the pictures would fill the screen and explain nothing.
const most_parts = 12

pub view Addition(held: Ticket, prices: Axis) {
  if not (1 <= wording.listings(held).size <= most_parts) { return }

  parts = held.parts()
  last = parts.size - 1

  // The pictures share one scale, so that they can be added by eye.
  amounts = (parts + [held]).flat_map(it => frame.payoff_points(it, prices)).map(it => it.amount)
  shown = Frame { prices, amounts: axis.around(amounts, 1) }

  <div class="addition">
    for at in 0..last { <Part parts={parts} at={at} shown={shown}/> }

    // These two wrap together, so that the sum is never on a row alone.
    <div class="ending">
      <Part parts={parts} at={last} shown={shown}/>
      <Term sign="=" caption="Whole lots" part={held} shown={shown}/>
    </div>
  </div>
}

view Part(parts: [Ticket], at: Int, shown: Frame) {
  part = parts[at]

  <Term sign={if at > 0 { "+" } else { "" }} caption={name_of(part)} part={part} shown={shown}/>
}

fn name_of(part: Ticket) -> Text {
  wording.listings(part).first()?.trade else "Cash {money.dollars(part.cash)}"
}

view Term(sign: Str, caption: Str, part: Ticket, shown: Frame) {
  <figure>
    <b>{sign}</b>
    <svg viewBox="0 0 100 100" preserveAspectRatio="none" aria-hidden="true">
      <line x1="0" x2="100" y1={shown.y(0)} y2={shown.y(0)}/>
      <polyline points={shown.path(frame.payoff_points(part, shown.prices))}/>
    </svg>
    <figcaption>{caption}</figcaption>
  </figure>
}
