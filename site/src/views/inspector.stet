// Exact numbers for the handle that's selected.
import icons { Icon }
import widgets/toasts
import ../chart/handles { Handle }
import ../desk
import ../rules/drawing { Corner, Payoff, Side, Slope }
import ../rules/money

type Usd = Decimal(2)

// Tab can't do this, since it selects each later handle on its way to the fields.
pub fn open(handle: Handle) {
  desk.select(handle)
  Window.focus("first-number")
}

pub view Inspector() {
  <div class="inspector">
    match desk.selected {
      some(:corner(at)) => if desk.current.drawn.corners.get(at) is some(corner) {
        <CornerFields key={at} at={at} corner={corner}/>
      }
      some(:end(side)) => <EndFields key={side} side={side} slope={desk.current.drawn.slope(side)}/>
      none => <p class="muted">
        "Drag a circle to move a corner, a diamond to tilt an end, or the line to bend it. "
        "Or Tab to one, and use the arrow keys or Enter."
      </p>
    }
    <button class="small end" disabled={not desk.can_add_corner} on.click={desk.add_corner()}>
      <Icon name={icons.plus}/>"Add corner"
    </button>
  </div>
}

view CornerFields(at: Size, corner: Corner) {
  <strong>"Corner {at + 1}"</strong>
  <label>
    "Price $"
    <input
      id="first-number"
      inputmode="decimal"
      value={Usd.units(corner.price)}
      on.change={set_price(at, value.units)}
    />
  </label>
  <label>
    "Pays $" <input value={Usd.units(corner.payoff)} on.change={set_payoff(at, value.units)}/>
  </label>
  <button
    class="small ghost"
    disabled={desk.current.drawn.corners.size == 1}
    on.click={desk.remove_corner(at)}
  >
    <Icon name={icons.trash}/>"Remove"
  </button>
}

view EndFields(side: Side, slope: Slope) {
  <strong>
    if side == :left { "Left end" } else { "Right end" }
  </strong>
  <label>
    "Dollars gained for each $1 rise"
    <input
      id="first-number"
      value={slope}
      on.change={desk.set_typed_line(desk.current.drawn.with_slope(side, value))}
    />
  </label>
}

fn set_price(at: Size, cents: Int) {
  drawn = desk.current.drawn
  price = drawn.between_neighbors(at, cents)
  if price != cents {
    return toasts.show("This corner can’t go past {money.exact(price)}.", kind: :warning)
  }

  desk.set_typed_line(drawn.with_corner_moved(at, Corner { ..drawn.corners[at], price }))
}

fn set_payoff(at: Size, cents: Int) {
  drawn = desk.current.drawn
  payoff = Payoff.of(cents) else {
    limit = money.dollars(drawing.max_payoff)
    return toasts.show("A corner can pay or owe at most {limit}.", kind: :warning)
  }

  desk.set_typed_line(drawn.with_corner_moved(at, Corner { ..drawn.corners[at], payoff }))
}
