// A mark under each listed strike, which shows the lots that bend the line there.
import ../chart/frame { Frame }
import ../desk
import ../rules/fit { Bend }
import ../rules/wording

// As a percentage of the chart's width.
const label_width = 3.0

pub view StrikeStrip(frame: Frame) {
  <div class="strikes" class.crowded={is_crowded(desk.fitted.bends, frame)} aria-hidden="true">
    <small>"Lots"</small>
    for bend in desk.fitted.bends key bend.strike {
      if bend.lots == 0 or desk.whole_trade is none {
        <i style.left="{frame.x(bend.strike)}%"></i>
      } else {
        <b class.sale={bend.lots < 0} style.left="{frame.x(bend.strike)}%">
          {wording.lots(bend.lots)}
        </b>
      }
    }
  </div>
}

// Labels that would cover each other are drawn as bare ticks.
fn is_crowded(bends: [Bend], frame: Frame) -> Bool {
  places = bends.filter(bend => bend.lots != 0).map(bend => frame.x(bend.strike))
  for at in 1..places.size {
    if places[at] - places[at - 1] < label_width { return true }
  }

  false
}
