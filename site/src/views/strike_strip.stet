// A mark under each listed strike, which shows the lots that bend the line there.
import ../chart/frame { Frame }
import ../desk
import ../rules/wording

pub view StrikeStrip(frame: Frame) {
  <div class="strikes" aria-hidden="true">
    <small>"Lots"</small>
    for bend in desk.fitted.bends key bend.strike {
      if bend.lots == 0 or desk.built is none {
        <i style.left="{frame.x(bend.strike)}%"></i>
      } else {
        <b class.sale={bend.lots < 0} style.left="{frame.x(bend.strike)}%">
          {wording.lots(bend.lots)}
        </b>
      }
    }
  </div>
}
