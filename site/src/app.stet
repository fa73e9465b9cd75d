// The page. rules/ has what is always true, state/ what changes, and paint/ and views/ what shows.
import widgets/dialog
import widgets/toasts
import widgets/tooltips
import ./rules/plate { Plate }
import ./rules/samples
import ./rules/wheel { Wheel }
import ./state/collection
import ./state/decoration
import ./state/demonstration
import ./state/keyboard
import ./state/pointer
import ./state/presses
import ./state/saving
import ./state/studio
import ./views/coach { Choice, Coach }
import ./views/kiln { Kiln }
import ./views/lessons { Lessons, ShowMe }
import ./views/lines { Lines }
import ./views/pedals { Pedals }
import ./views/rework { Rework }
import ./views/shelf { Shelf }
import ./views/stage { Stage, WheelCanvas }
import ./views/tools { Tools }
import ./views/viewer { Viewer }

// Every way to kick the wheel begins in one of four small views, none of which may wait for a frame
// or set one of the browser's timers. No claim can name a page's `sleep`, so give them no tasks.
// The samples are made on wheels of their own.
claim never uses Wheel.kick except [studio.kick, samples.make_samples]

claim never uses studio.kick except [
  Pedals,
  pointer.press,
  keyboard.work_pedals,
  demonstration.begin,
]

claim never uses pointer.press except [WheelCanvas]
claim never uses keyboard.work_pedals except [Room]
claim never uses demonstration.begin except [ShowMe]

// A stroke is only evened by way of the offer's own button, or its key.
claim never uses Plate.even except [decoration.accept_offer, samples.make_samples]
claim never uses decoration.accept_offer except [Choice, keyboard.revise_plate]
claim never uses keyboard.revise_plate except [Room]

// A line is only recolored, sponged or given a partner by way of the buttons under the list.
claim never uses Plate.recolor except [Rework]
claim never uses Plate.sponge except [Rework]
claim never uses Plate.add_partner except [Rework]

// A stroke that landed after an Undo would leave no way to redo what that took back.
claim before decoration.step_back() { studio.finish_stroke called }

// A tab that missed another's save mustn't write over it.
claim before decoration.put_on_wheel(_) { saving.catch_up called }
claim never uses saving.save except [decoration.put_on_wheel, saving.give_way]

view Page() {
  task guard_presses { presses.guard() }

  <Room>
    <div class="studio">
      <header>
        <h1>"Slip on the Kick Wheel"</h1>
        <p class="muted">
          "Trail liquid clay onto a coasting plate, and turn your wiggles into seamless borders."
        </p>
      </header>
      <div class="bench">
        <Stage/>
        <Pedals/>
      </div>
      <div class="beside">
        <Lessons/>
        <Coach/>
        <Lines/>
      </div>
      <Tools/>
      <Kiln/>
    </div>
    <Shelf/>
    if collection.viewing is some(viewing) and collection.piece(viewing.id) is some(piece) {
      <Viewer key={viewing.id} viewing={viewing} piece={piece}/>
    }
    <dialog.ConfirmDialog/>
    <toasts.ToastList/>
    <tooltips.Tooltips/>
  </Room>
}

// The shortcuts work anywhere in here.
view Room(children: view()) {
  claim never uses Timer except [children]
  claim never uses Window except [children]

  <main
    class="dark"
    on.keydown={
      keyboard.work_pedals(event)
      keyboard.revise_plate(event)
    }
  >
    children()
  </main>
}
