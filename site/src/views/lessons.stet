// The two ways to learn: by watching, and by reading.
import icons { Icon }
import widgets/dialog
import widgets/shortcuts
import ../state/demonstration
import ../state/keyboard

pub view Lessons() {
  var shows_help = false

  <div class="row lessons">
    <ShowMe/>
    <button on.click={@shows_help = true}><Icon name={icons.book_open}/>"Help"</button>
  </div>
  if @shows_help { <Help on.close={@shows_help = false}/> }
}

pub view ShowMe() {
  claim never uses Timer
  claim never uses Window

  <button on.click={demonstration.begin()}><Icon name={icons.play}/>"Show me"</button>
}

view Help(on.close) {
  <dialog.Dialog class="help" aria-label="How to trail slip" on.close={on.close()}>
    <div class="stack">
      // With the focus on Close, it would open scrolled to its end.
      <h2 tabindex="-1" autofocus>"How to trail slip"</h2>
      <p>
        "Slip is colored liquid clay. Kick the wheel, and then press on the plate to squeeze some out."
      </p>
      <ul>
        <li><b>"Hold still"</b>" for a ring."</li>
        <li><b>"Drift"</b>" toward the rim for a spiral, best after several kicks."</li>
        <li><b>"Wiggle"</b>" in and out for petals. A slower wheel fits more in."</li>
        <li><b>"Circle"</b>" for loops."</li>
      </ul>
      <p>"Keep a steady beat, and you'll be offered a border that meets itself without a seam."</p>
      <Reworking/>
      <SameSpeed/>
      <shortcuts.Sheet commands={keyboard.pedals}/>
      <shortcuts.Sheet commands={keyboard.revisions}/>
      <p class="muted">
        "While the wheel has the focus, hold Space to trail, and the arrows to move. "
        "In the list of lines, ↑ and ↓ pick one. "
        "Over a fired plate, ← and → move the light."
      </p>
      <button class="primary" on.click={on.close()}>"Close"</button>
    </div>
  </dialog.Dialog>
}

view Reworking() {
  <p>
    <b>"Pick any line"</b>
    " from the list, and it stands out for a moment. The offer and the advice are for that line. "
    "The pick returns to the newest when a line is added or removed, when another tab changes the "
    "plate, and after a reload."
  </p>
  <ul>
    <li><b>"Keep as drawn"</b>" puts the offer away until you next pick a line."</li>
    <li><b>"Recolor"</b>" gives the line the chosen slip and nozzle."</li>
    <li><b>"Sponge"</b>" removes it."</li>
  </ul>
  <p>
    "A border can have "<b>"partners"</b>", which go on top in the chosen slip and nozzle. "
    "A freehand line has none."
  </p>
  <ul>
    <li>
      <b>"Echo out"</b>" and "<b>"Echo in"</b>
      " add a larger or a smaller copy, unless it would be too near the rim or too small."
    </li>
    <li><b>"Braid"</b>" adds one that's turned by half a wave."</li>
    <li><b>"Trace"</b>" lays one exactly over it. Try a fine line on a broad one."</li>
  </ul>
  <p>
    "None of these needs a turning wheel, or works during a stroke. Undo takes back each change."
  </p>
}

view SameSpeed() {
  <p>
    "After a stroke on a turning wheel, "<b>"Same speed"</b>" becomes a button such as "
    <b>"Back to 15 rpm"</b>
    ". It puts the wheel at the speed at which that stroke began, so that you can try the band "
    "again, and so does S. It only slows the wheel, so kick past that speed first. It doesn't work "
    "during a stroke, and a reload forgets the speed."
  </p>
}
