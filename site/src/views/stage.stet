// The canvas that shows the wheel.
import browser
import ../paint/scene { Scene }
import ../state/studio

const most_pixels = 1_600

pub view Stage() {
  var scene: Scene? = none
  var pixels = 0

  fn fit(canvas: HTMLCanvasElement) {
    wanted = (F64(canvas.client_width) * window.device_pixel_ratio).to_int_clamped(1, most_pixels)
    if wanted == @pixels { return }
    @pixels = wanted
    @scene = Scene(canvas, wanted)
  }

  task repaint {
    restart on @pixels, studio.wheel

    if edit @scene is some(scene) { paint(edit scene) }
  }

  <canvas
    id="wheel"
    role="img"
    aria-label="The wheel"
    on.mount={ResizeObserver(_ => fit(element)).observe(element)}
  ></canvas>
}

fn paint(edit scene: Scene) { scene.paint_wheel(studio.wheel) }
