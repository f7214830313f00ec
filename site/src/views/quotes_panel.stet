// The quotes in use, with the prices that the positions trade at picked out.
import fields
import extra/data_table
import widgets/toasts
import ../desk
import ../rules/interest { Interest }
import ../rules/money
import ../rules/quotes { Chain, Kind }
import ../rules/ticket { Ticket }
import ../rules/wording
import ../rules/work { Work }
import ./tables

pub data StrikeRow { strike: Int }
pub StrikeRow is fields.Fields

table PriceColumn | label: Str | kind: Kind | is_ask: Bool {
  call_bid        | "Call bid" | :call      | false
  call_ask        | "Call ask" | :call      | true
  put_bid         | "Put bid"  | :put       | false
  put_ask         | "Put ask"  | :put       | true
}

pub view QuotesPanel(on.revise) {
  <section class="panel quotes" aria-label="Quotes">
    <button class="small revise" on.click={on.revise()}>"Edit quotes"</button>
    <hgroup>
      <h2>"Quotes"</h2>
      <p>"Prices are per share. You buy at the ask and sell at the bid."</p>
    </hgroup>
    <QuotesTable chain={desk.current.chain} held={desk.whole_trade}/>
    <Terms/>
  </section>
}

// These are read from text, so that every bad entry can be told what's allowed.
view Terms() {
  <div class="terms">
    <label>
      "Shares in a lot"
      <input inputmode="numeric" value="{desk.current.lot_size}" on.change={set_lot_size(value)}/>
    </label>
    <label>
      "Interest, % a year"
      <input
        inputmode="decimal"
        value={desk.current.interest.percent()}
        on.change={set_rate(value)}
      />
    </label>
    <label>
      "Days to expiry"
      <input inputmode="numeric" value="{desk.current.interest.days}" on.change={set_days(value)}/>
    </label>
  </div>
}

fn set_lot_size(text: Str) {
  lot_size = ticket.read_lot_size(text) else return refuse(ticket.lot_size_hint)
  desk.set_typed_work(Work { ..desk.current, lot_size })
}

fn set_rate(text: Str) {
  rate = interest.read_rate(text) else return refuse(interest.rate_hint)
  set_interest(Interest { ..desk.current.interest, rate })
}

fn set_days(text: Str) {
  days = interest.read_days(text) else return refuse(interest.days_hint)
  set_interest(Interest { ..desk.current.interest, days })
}

fn set_interest(terms: Interest) {
  desk.set_typed_work(Work { ..desk.current, interest: terms })
}

fn refuse(hint: Str) { toasts.show(hint, kind: :warning) }

pub view QuotesTable(chain: Chain, held: Ticket?) {
  live rows = chain.strikes().map(strike => StrikeRow { strike })
  live columns = [data_table.column("strike", "Strike", sortable: false)] + PriceColumn.all.map(
    it => data_table.column(it.name, it.label, numeric: true, has_data: false)
  )
  live table = data_table.table(@rows, row => "{row.strike}", @columns, tables.every_row)

  if chain.share is some(share) {
    count = held.map(it => it.share_lots() * it.lot_size) else 0
    <p class="share-quote">
      <b>"Share"</b>
      <span>"Bid " <Price price={share.bid} traded={min(count, 0)}/></span>
      <span>"Ask " <Price price={share.ask} traded={max(count, 0)}/></span>
    </p>
  }
  <data_table.Table table={@table} label="Quotes" cards={false} class="quotes-table">
    view cell(row, field) {
      if PriceColumn.from_name(field) is some(column) {
        <PriceCell listed={chain.find(column.kind, row.strike)} column={column} held={held}/>
      } else {
        <b>{money.dollars(row.strike)}</b>
      }
    }
  </data_table.Table>
}

view PriceCell(listed: quotes.Quote?, column: PriceColumn, held: Ticket?) {
  if listed is some(quote) {
    lots = held.map(it => it.lots_of(quote)) else 0
    if column.is_ask {
      <Price price={quote.ask} traded={max(lots, 0)}/>
    } else {
      <Price price={quote.bid} traded={min(lots, 0)}/>
    }
  } else {
    "–"
  }
}

view Price(price: Int, traded: Int) {
  if traded == 0 {
    {money.plain(price)}
  } else {
    <mark class={if traded > 0 { "gain" } else { "loss" }}>
      <small>"{wording.lots(traded)} × "</small>{money.plain(price)}
    </mark>
  }
}
