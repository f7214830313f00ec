// The line that's drawn, over the line that the positions build.
import ../chart/frame
import ../desk
import ./plot { Grid, Lines, PriceLabels }

pub view PayoffChart(shown: frame.Frame) {
  <header class="chart-title">
    <h2>"Payoff at expiry"</h2>
    <span class="key drawn">"Your line"</span>
    <span class="key built">"Whole lots"</span>
  </header>
  <div id="payoff" class="plot">
    <Grid frame={shown} rows={8}/>
    <Lines label="Your line, and the payoff that whole lots achieve">
      if desk.built is some(built) {
        <polyline class="built" points={shown.path(frame.payoff_points(built, shown.prices))}/>
      }
      <polyline class="drawn" points={shown.path(frame.drawn_points(desk.current, shown.prices))}/>
    </Lines>
  </div>
  <PriceLabels frame={shown}/>
}
