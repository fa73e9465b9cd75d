// The list of the plate's lines, from which one is picked.
import browser
import ../state/decoration
import ../state/picking
import ../state/presses
import ../state/studio
import ./rework { Rework }
import ./sketch { PlaceSketch }

pub view Lines() {
  <section class="lines card" aria-label="Lines">
    <fieldset disabled={studio.is_trailing} aria-label="Picked line">
      <LineList/>
      <Rework key={presses.pick_key}/>
    </fieldset>
  </section>
}

view LineList() {
  task follow_pick {
    restart on decoration.pick, decoration.plate

    await next_draw()
    reveal_pick()
  }

  <div id="lines" on.mount={ResizeObserver(_ => reveal_pick()).observe(element)}>
    if decoration.is_bare { <p>"Each line that you trail is listed here."</p> }
    for at, mark in decoration.plate.marks key at {
      // Picking the same line again counts, and it's only a click that reports that.
      <label>
        <input
          type="radio"
          name="line"
          checked={at == decoration.pick}
          on.click={picking.choose(at)}
          on.keydown.enter={picking.choose(at)}
          on.keydown.space={picking.choose(at)}
        />
        <PlaceSketch mark={mark}/>
        <span>{mark.name()}</span>
      </label>
    }
  </div>
}

// This scrolls the list alone. On a phone, scroll_into_view would take the wheel off the screen.
fn reveal_pick() {
  if decoration.is_bare { return }
  list = document.element("div#lines")
  row = document.element("#lines > label:nth-child({decoration.pick + 1})")
  (frame, box) = (list.get_bounding_client_rect(), row.get_bounding_client_rect())
  list.scroll_top += min(box.top - frame.top, 0.0) + max(box.bottom - frame.bottom, 0.0)
}
