// The page. rules/ has what is always true, state/ what changes, and paint/ and views/ what shows.
import widgets/dialog
import widgets/tooltips
import ./rules/samples
import ./rules/wheel { Wheel }
import ./state/collection
import ./state/demonstration
import ./state/keyboard
import ./state/pointer
import ./state/studio
import ./views/coach { Coach }
import ./views/kiln { Kiln }
import ./views/lessons { Lessons }
import ./views/pedals { Pedals }
import ./views/shelf { Shelf }
import ./views/stage { Stage }
import ./views/tools { Tools }
import ./views/viewer { Viewer }

// No timer or frame can kick the wheel. The samples are made on wheels of their own.
claim never uses Wheel.kick except [studio.kick, samples.make_samples]

claim never uses studio.kick except [
  Pedals,
  pointer.press,
  keyboard.run_shortcut,
  demonstration.begin,
]

view Page() {
  <main class="dark" on.keydown={keyboard.run_shortcut(event)}>
    <div class="studio">
      <header>
        <h1>"Slip on the Kick Wheel"</h1>
        <p class="muted">
          "Trail liquid clay onto a coasting plate, and turn your wiggles into seamless borders."
        </p>
      </header>
      <div class="bench">
        <Stage/>
        <Pedals/>
      </div>
      <div class="beside">
        <Lessons/>
        <Coach/>
      </div>
      <Tools/>
      <Kiln/>
    </div>
    <Shelf/>
    if collection.viewing is some(viewing) and collection.piece(viewing.id) is some(piece) {
      <Viewer key={viewing.id} viewing={viewing} piece={piece}/>
    }
    <dialog.ConfirmDialog/>
    <tooltips.Tooltips/>
  </main>
}
