// A close look at one fired plate, whose reflections follow the pointer or the arrow keys.
import browser
import icons { Icon }
import math { pi }
import widgets/dialog
import ../paint/fired
import ../paint/sheet { Sheet }
import ../paint/trail { window_angle }
import ../rules/piece { Piece }
import ../state/collection { Viewing }
import ../state/frames { on_each_frame }

const pixels = 800
const firing_ms = 2_800
const light_step = pi / 8.0

pub view Viewer(viewing: Viewing, piece: Piece) {
  var ms_left = if viewing.is_from_kiln { firing_ms } else { 0 }
  var light = window_angle
  live is_hot = @ms_left > 0
  live chalk = F64(@ms_left) / F64(firing_ms)

  task fire {
    run while @is_hot

    await on_each_frame(ms => @ms_left = max(@ms_left - ms, 0))
  }

  <dialog.Dialog class="viewer" aria-label={piece.title()} on.close={collection.put_back()}>
    <div
      class="piece"
      style.--chalk="{@chalk}"
      style.--heat="{(pi * @chalk).sin().powi(2)}"
      on.keydown.left={@light -= light_step}
      on.keydown.right={@light += light_step}
    >
      <GlossyPlate piece={piece} light={edit @light}/>
      <h2>
        if @is_hot { "In the kiln…" } else { {piece.title()} }
      </h2>
      <p>"{piece.describe()}."</p>
      <div class="row">
        <button class="primary" autofocus on.click={collection.put_back()}>
          "Back to the wheel"
        </button>
        <button on.click={await save_picture(piece.title())}>
          <Icon name={icons.download}/>
          "Save a picture"
        </button>
        if collection.is_own(viewing.id) {
          <button class="ghost" on.click={collection.ask_to_remove(viewing.id)}>"Remove"</button>
        }
      </div>
    </div>
  </dialog.Dialog>
}

view GlossyPlate(piece: Piece, edit light: F64) {
  fn keep_lit(canvas: HTMLCanvasElement) {
    (sheet, surface) = (Sheet.on(canvas, pixels, 1.0), fired.surface_of(piece, pixels))
    loop {
      shown = @light
      fired.show(sheet, surface, shown)
      await until @light != shown
    }
  }

  // The window goes across from the pointer, which puts its reflection on the pointer's side.
  fn follow(event: PointerEvent) {
    @light = (event.y - event.height / 2.0).atan2(event.x - event.width / 2.0) + pi
  }

  <div class="glow" on.pointermove={follow(event)}>
    <canvas
      id="fired"
      role="img"
      aria-label="The glazed plate"
      on.mount={await keep_lit(element)}
    ></canvas>
  </div>
}

fn save_picture(title: Text) {
  canvas = document.element("canvas#fired")
  picture = await canvas.blob("image/png") else panic("a painted canvas makes a picture")
  Files.download(File([picture], "{title}.png", type: "image/png"))
}
