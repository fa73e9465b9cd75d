// The two ways to learn: by watching, and by reading.
import icons { Icon }
import widgets/dialog
import widgets/shortcuts
import ../state/demonstration
import ../state/keyboard

pub view Lessons() {
  var shows_help = false

  <div class="row lessons">
    <ShowMe/>
    <button on.click={@shows_help = true}><Icon name={icons.book_open}/>"Help"</button>
  </div>
  if @shows_help { <Help on.close={@shows_help = false}/> }
}

pub view ShowMe() {
  claim never uses Timer
  claim never uses Window

  <button on.click={demonstration.begin()}><Icon name={icons.play}/>"Show me"</button>
}

view Help(on.close) {
  <dialog.Dialog aria-label="How to trail slip" on.close={on.close()}>
    <div class="stack">
      <h2>"How to trail slip"</h2>
      <p>
        "Slip is colored liquid clay. Kick the wheel, and then press on the plate to squeeze some out."
      </p>
      <ul>
        <li><b>"Hold still"</b>" for a ring."</li>
        <li><b>"Drift"</b>" toward the rim for a spiral, best after several kicks."</li>
        <li><b>"Wiggle"</b>" in and out for petals. A slower wheel fits more in."</li>
        <li><b>"Circle"</b>" for loops."</li>
      </ul>
      <p>"Keep a steady beat, and you'll be offered a border that meets itself without a seam."</p>
      <shortcuts.Sheet commands={keyboard.pedals}/>
      <shortcuts.Sheet commands={keyboard.revisions}/>
      <p class="muted">
        "While the wheel has the focus, hold Space to trail, and the arrows to move. "
        "Over a fired plate, ← and → move the light."
      </p>
      <button class="primary" on.click={on.close()}>"Close"</button>
    </div>
  </dialog.Dialog>
}
