// The positions, their cost, and how they can turn out.
import icons { Icon }
import extra/data_table
import widgets/toasts
import ../desk
import ../rules/money
import ../rules/ticket { Ticket }
import ../rules/wording { Listing }
import ./tables

pub view TicketPanel() {
  <section class="panel ticket" aria-label="Positions">
    <header>
      <h2>"Your positions"</h2>
      if desk.remains is some(held) {
        <button
          class="small ghost"
          on.click={copy_out(wording.summary(held, left_out: desk.rows_left_out))}
        >
          <Icon name={icons.clipboard_copy}/>"Copy"
        </button>
      }
    </header>
    if desk.whole_trade is some(whole) and desk.remains is some(held) {
      if wording.unlimited_loss(held) is some(warning) {
        <div class="unlimited" role="alert">
          <Icon name={icons.triangle_alert}/>
          <p><strong>"This can lose without limit."</strong> " {warning}"</p>
          // The cap redraws the whole trade, so it's no cure for a row that's left out.
          if whole.uncovered(:call) is not none {
            <button class="small" on.click={cap_the_loss()}>"Cap the loss"</button>
          }
        </div>
      }
      <Figures held={held}/>
      // This takes the focus when "Put them back" goes.
      <div class="positions" tabindex="-1">
        <Positions whole={whole}/>
        <div role="status">
          if desk.rows_left_out > 0 { <RowsLeftOut count={desk.rows_left_out}/> }
        </div>
      </div>
      <Totals held={held}/>
      <small class="muted">
        "A lot is {Int(held.lot_size).with_noun("share", "shares")}. "
        if held.cash > 0 {
          "The cash lifts the line to the height you drew, and comes back at expiry. "
        }
        if held.cash < 0 {
          "The loan lowers the line to the height you drew, and is repaid at expiry. "
        }
        if wording.interest_note(held.interest) is some(note) {
          "{note} Fees are left out."
        } else {
          "Fees and interest are left out."
        }
      </small>
    } else {
      <p class="alert warning" role="alert">
        "These quotes can’t build this line. Add a strike that has both a call and a put."
      </p>
    }
  </section>
}

fn cap_the_loss() {
  if desk.current.with_loss_capped() is some(capped) {
    desk.set_work(capped)
  } else {
    toasts.show("These quotes can’t cap this loss.", kind: :warning)
  }
}

action copy_out(text: Text) {
  skip if running

  if await Clipboard.write(text) {
    toasts.show("Copied the positions.", kind: :success)
  } else {
    toasts.show("This browser wouldn’t copy them.", kind: :error)
  }
}

view Figures(held: Ticket) {
  <dl class="figures">
    <div>
      <dt>
        if held.cost() < 0 { "You receive" } else { "You pay" }
      </dt>
      <dd>{money.dollars(held.cost().abs())}</dd>
    </div>
    <div><dt>"Worst loss"</dt><dd class="loss">{wording.most_lost(held)}</dd></div>
    <div><dt>"Best gain"</dt><dd class="gain">{wording.most_gained(held)}</dd></div>
  </dl>
  <dl class="break-evens">
    <dt>"Breaks even at"</dt>
    for at, price in wording.break_even_prices(held) key at { <dd>{price}</dd> }
  </dl>
}

view Positions(whole: Ticket) {
  live rows = wording.listings(whole)
  live columns = [
    data_table.column("trade", "Lots", sortable: false),
    data_table.column("price", "Per share", sortable: false, numeric: true),
    data_table.column("cost", "Cost", sortable: false, numeric: true),
  ]
  live table = data_table.table(@rows, row => row.trade, @columns, tables.every_row)

  <data_table.Table
    table={@table}
    label="Positions"
    cards={false}
    empty="No options are needed: in whole lots, this line is flat."
  >
    view cell(listing, field) {
      match field {
        "trade" => <TickBox listing={listing}/>
        else => "{@table.cell_text(listing, field)}"
      }
    }
  </data_table.Table>
}

view TickBox(listing: Listing) {
  live is_ticked = desk.ticks.is_ticked(listing.row)

  <label class="tick" class.unticked={not @is_ticked}>
    <input type="checkbox" checked={@is_ticked} on.change={desk.tick(listing.row, checked)}/>
    <span class="trade" class.sale={listing.is_sale}>{listing.trade}</span>
  </label>
}

view RowsLeftOut(count: Int) {
  <div class="left-out">
    <p>{wording.rows_left_out(count)}</p>
    <button class="small" on.click={desk.tick_all()}>"Put them back"</button>
  </div>
}

view Totals(held: Ticket) {
  <dl class="totals">
    if held.cash != 0 {
      if held.shares is not none {
        <div><dt>"Shares"</dt><dd>{money.exact(held.share_cost())}</dd></div>
      }
      <div><dt>"Options"</dt><dd>{money.exact(held.premium())}</dd></div>
      <div><dt>{wording.cash(held)}</dt><dd>{money.exact(held.cash_today())}</dd></div>
    }
    <div><dt>"Total cost today"</dt><dd>{money.exact(held.cost())}</dd></div>
  </dl>
}
