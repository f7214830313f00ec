// A row of well-known payoffs, each with a small picture.
import ../chart/frame
import ../desk
import ../rules/shapes { Shape }
import ../rules/work { Work }

pub view ShapeBar() {
  <div class="shapes" role="group" aria-label="Start from a shape">
    <small class="muted">"Start from"</small>
    for shape in Shape.all {
      <button
        class="small"
        on.click={desk.set_line(shape.drawn_on(desk.current.chain, desk.current.lot_size))}
      >
        <svg viewBox="0 0 100 100" preserveAspectRatio="none" aria-hidden="true">
          <polyline points={thumbnail(shape)}/>
        </svg>
        {shape.title}
      </button>
    }
  </div>
}

fn thumbnail(shape: Shape) -> Text {
  first = work.first()
  example = Work { ..first, drawn: shape.drawn_on(first.chain, first.lot_size) }
  shown = frame.for_payoff(example, none)
  shown.path(frame.drawn_points(example, shown.prices))
}
