import extra/data_table
import ../desk
import ../rules/money
import ../rules/working
import ./addition { Addition }
import ./tables

pub view WorkingPanel() {
  live steps = desk.whole_trade.map(held => working.steps(desk.current, desk.fitted, held)) else []
  live why_empty = if desk.whole_trade is none {
    "There’s nothing to show until the line can be built."
  } else if desk.whole_trade?.shares is not none {
    "In whole lots this line is straight, so it needs no contracts."
  } else {
    "In whole lots this line is flat, so it needs no contracts."
  }

  live columns = [
    data_table.column("strike", "Strike", sortable: false),
    data_table.column("drawn", "Your line turns by", sortable: false, cell_class: "wrap"),
    data_table.column("slope", "Slope in whole lots", sortable: false),
    data_table.column("contracts", "Contracts", sortable: false, cell_class: "wrap"),
  ]
  live table = data_table.table(@steps, step => step.strike, @columns, tables.every_row)

  <section class="panel working" aria-label="Working">
    <hgroup>
      <h2>"From slopes to contracts"</h2>
      <p>
        "A call pays whatever the price ends above its strike, and a put whatever it ends below. "
        "So buying a lot of either turns the line upward at that strike, by "
        "{money.dollars(desk.current.lot_size * 100)} for each $1 of price. Selling one turns it down."
      </p>
    </hgroup>
    if desk.whole_trade is some(held)
        and working.shares_explained(desk.fitted, held) is some(words) {
      <p class="shares">{words}</p>
    }
    <data_table.Table table={@table} label="Working" empty={@why_empty}/>
    <p class="muted">
      match desk.current.method {
        :each_corner => {
          "Each turn moves to its nearest strike, and then each slope is rounded to whole lots. "
          "A turn below the lowest strike or above the highest counts as a corner at that strike, "
          "at the height that your line has there."
        }
        :every_strike => "At every strike, the slope is the number of lots that lands closest to your line at the next."
      }
      " A corner at which your line doesn’t turn has no effect. Nor is a corner at $0 a turn: "
      "prices don’t go below zero, so the line starts there, whatever slope its left end was given. "
      "A line that never turns is matched at today’s price."
    </p>
    if desk.whole_trade is some(held) { <Addition held={held} prices={desk.shown.prices}/> }
  </section>
}
