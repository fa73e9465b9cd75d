// The canvas that shows the wheel, and takes the pointer and the keys.
import browser
import ../paint/scene { Scene }
import ../paint/trailer { paint_trailer }
import ../state/animations
import ../state/decoration
import ../state/keyboard
import ../state/pointer
import ../state/studio

const most_pixels = 1_600

pub view Stage() {
  var scene: Scene? = none
  var pixels = 0

  fn fit(canvas: HTMLCanvasElement) {
    wanted = (F64(canvas.client_width) * window.device_pixel_ratio).to_int_clamped(1, most_pixels)
    if wanted == @pixels { return }
    @pixels = wanted
    @scene = Scene(canvas, wanted)
  }

  task watch_size {
    await Window.wait_for_match("canvas#wheel")
    canvas = document.element("canvas#wheel")
    ResizeObserver(_ => fit(canvas)).observe(canvas)
  }

  task repaint {
    restart on @pixels,
      studio.wheel,
      studio.tip,
      studio.stroke,
      studio.offer,
      decoration.plate,
      animations.settling,
      decoration.pick,
      animations.spotlight

    if edit @scene is some(scene) { paint(edit scene) }
  }

  <WheelCanvas/>
}

// This stands apart from the painting, which runs in every frame and so mustn't be able to kick.
pub view WheelCanvas() {
  claim never uses Timer
  claim never uses Window

  <canvas
    id="wheel"
    role="application"
    tabindex="0"
    aria-label={decoration.plate.describe()}
    class.aiming={studio.tip is not none}
    on.pointerdown={pointer.press(event)}
    on.pointermove={pointer.move(event)}
    on.pointerup={pointer.lift(event)}
    on.pointercancel={pointer.leave(event)}
    on.pointerleave={pointer.leave(event)}
    on.keydown={keyboard.press(event)}
    on.keyup={keyboard.lift(event)}
    on.blur={keyboard.leave()}
    on.contextmenu={if studio.is_trailing { event.prevent_default() }}
  ></canvas>
}

fn paint(edit scene: Scene) {
  paint_plate(edit scene)
  if animations.spotlight > 0.0 and decoration.picked is some(mark) {
    scene.paint_spotlight(studio.wheel, mark, animations.spotlight)
  }

  if studio.offer is some(offer) { scene.paint_guide(studio.wheel, offer.border.outline()) }
  if studio.stroke is some(stroke) {
    scene.paint_wet(studio.wheel, stroke.spots(), studio.slip, studio.nozzle)
  }

  if studio.tip is some(tip) {
    paint_trailer(scene.screen.pen, tip.point(), studio.slip, studio.nozzle, studio.is_trailing)
  }
}

fn paint_plate(edit scene: Scene) {
  if animations.settling is some(settling) {
    scene.paint_settling(studio.wheel, decoration.plate, animations.settling_at, settling.spots())
  } else {
    scene.paint_wheel(studio.wheel, decoration.plate)
  }
}
