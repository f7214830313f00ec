// The equivalent constructions, side by side.
import ../desk
import ../rules/money
import ../rules/recipes { Construction }
import ../rules/ticket { Ticket }
import ../rules/wording

const trades_on_a_card = 6

pub view Comparison() {
  <section class="panel comparison" aria-label="Constructions">
    <hgroup>
      <h2>"Ways to build it"</h2>
      <p>
        "A call and a put at one strike bend a line alike, so with cash making up the height, "
        "all of these pay the same at every price. The cheapest is used until you pick another."
      </p>
    </hgroup>
    <div class="ways">
      for way in desk.constructions { <Way way={way}/> }
    </div>
  </section>
}

view Way(way: Construction) {
  live first_alike = desk.constructions.first_where(it => it.outcome == way.outcome)?.recipe

  <button
    type="button"
    class="plain way"
    aria-pressed={way.recipe == desk.recipe}
    disabled={way.ticket() is none}
    on.click={desk.pick(way.recipe)}
  >
    <strong class="way-title">{way.recipe.title}</strong>
    <small class="way-summary">{way.recipe.summary}</small>
    match way.outcome {
      :built(held) => <Details held={held}/>
      :blocked(obstacle) => <span class="obstacle">{wording.obstacle(obstacle)}</span>
    }
    if way.outcome is :built(_) and @first_alike is some(other) and other != way.recipe {
      <small class="alike">"Here that comes to the same as “{other.title}”."</small>
    }
  </button>
}

view Details(held: Ticket) {
  live least_cost = desk.cheapest?.ticket()?.cost() else 0
  live extra = held.cost() - @least_cost
  live trades = wording.listings(held)

  <span class="way-cost">
    <b>{money.dollars(held.cost())}</b>
    <span class="badge" class.success={@extra == 0}>
      if @extra == 0 { "Cheapest" } else { "{money.dollars(@extra)} more" }
    </span>
  </span>
  for at, listing in @trades[..min(@trades.size, trades_on_a_card)] key at {
    <span class="trade" class.sale={listing.is_sale}>{listing.trade}</span>
  }
  if @trades.size > trades_on_a_card {
    <span>"and {@trades.size - trades_on_a_card} more"</span>
  }
  <small class="way-sums">
    {held.lots_traded().with_noun("lot", "lots")}
    if held.shares is not none { <Sum name="shares" amount={held.share_cost()}/> }
    <Sum name="options" amount={held.premium()}/>
    <Sum name="cash" amount={held.cash_today()}/>
  </small>
  if wording.unlimited_loss(held) is not none { <small class="loss">"Unlimited loss"</small> }
}

// It wraps as one piece, so that an amount isn't parted from its minus sign.
view Sum(name: Str, amount: Int) {
  " · " <span>"{name} {money.dollars(amount)}"</span>
}
