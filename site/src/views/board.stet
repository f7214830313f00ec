// The two charts, one above the other on the same prices.
import ../chart/frame
import ../desk
import ./payoff_chart { PayoffChart }
import ./profit_chart { ProfitChart }
import ./strike_strip { StrikeStrip }

pub view Board() {
  live shown = frame.for_payoff(desk.current, desk.built)

  <section class="panel board" aria-label="Charts">
    <PayoffChart shown={@shown}/>
    <StrikeStrip frame={@shown}/>
    if desk.built is some(held) { <ProfitChart held={held} prices={@shown.prices}/> }
  </section>
}
