// The two charts, one above the other on the same prices.
import ../desk
import ./inspector { Inspector }
import ./payoff_chart { PayoffChart }
import ./profit_chart { ProfitChart }
import ./strike_strip { StrikeStrip }

pub view Board() {
  <section class="panel board" aria-label="Charts">
    <PayoffChart shown={desk.shown}/>
    <StrikeStrip frame={desk.shown}/>
    <Inspector/>
    if desk.remains is some(held) { <ProfitChart held={held} prices={desk.shown.prices}/> }
  </section>
}
