// The list of the plate's lines, from which one is picked.
import browser
import ../rules/plate { Mark }
import ../rules/polar { Spot }
import ../state/decoration
import ../state/picking
import ../state/presses
import ../state/studio
import ./rework { Rework }

// The plate's radius in a sketch, whose own is 100.
const scale = 95.0

pub view Lines() {
  <section class="lines card" aria-label="Lines">
    <fieldset disabled={studio.is_trailing} aria-label="Picked line">
      <LineList/>
      <Rework key={presses.pick_key}/>
    </fieldset>
  </section>
}

view LineList() {
  task follow_pick {
    restart on decoration.pick, decoration.plate

    await next_draw()
    reveal_pick()
  }

  <div id="lines" on.mount={ResizeObserver(_ => reveal_pick()).observe(element)}>
    if decoration.is_bare { <p>"Each line that you trail is listed here."</p> }
    for at, mark in decoration.plate.marks key at {
      // Picking the same line again counts, and it's only a click that reports that.
      <label>
        <input
          type="radio"
          name="line"
          checked={at == decoration.pick}
          on.click={picking.choose(at)}
          on.keydown.enter={picking.choose(at)}
          on.keydown.space={picking.choose(at)}
        />
        <Sketch mark={mark}/>
        <span>{mark.name()}</span>
      </label>
    }
  </div>
}

// This scrolls the list alone. On a phone, scroll_into_view would take the wheel off the screen.
fn reveal_pick() {
  if decoration.is_bare { return }
  list = document.element("div#lines")
  row = document.element("#lines > label:nth-child({decoration.pick + 1})")
  (frame, box) = (list.get_bounding_client_rect(), row.get_bounding_client_rect())
  list.scroll_top += min(box.top - frame.top, 0.0) + max(box.bottom - frame.bottom, 0.0)
}

// It shows where the line lies on the plate, which is all that tells a border from its echo.
view Sketch(mark: Mark) {
  live spots = mark.line.spots()
  live start = @spots[0].point()

  <svg class="of-{mark.slip.name}" viewBox="-100 -100 200 200" aria-hidden="true">
    <polyline
      points={plotted(@spots)}
      stroke={mark.slip.raw}
      stroke-width={4.0 + 200.0 * mark.nozzle.width}
    />
    // A dab would be too small to see.
    if mark.line is :drawn(_) {
      <circle cx={@start.x * scale} cy={@start.y * scale} r="10" fill={mark.slip.raw}/>
    }
  </svg>
}

fn plotted(spots: [Spot]) -> Text {
  points = spots.map(spot => spot.point())
  points.map(it => "{(it.x * scale).to_fixed(0)},{(it.y * scale).to_fixed(0)}").join(" ")
}
