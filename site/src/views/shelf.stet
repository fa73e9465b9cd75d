// The shelf of fired plates.
import browser
import ../paint/fired
import ../paint/sheet { Sheet }
import ../paint/trail { window_angle }
import ../rules/piece { Piece }
import ../state/collection
import ../state/studio

const thumbnail_pixels = 256

pub view Shelf() {
  <ul class="shelf" aria-label="Shelf" tabindex="-1">
    for id in collection.ids key id {
      piece = collection.piece(id) else continue
      <li>
        <button class="plain" on.click={collection.take_down(id)}>
          <Thumbnail piece={piece}/>
          <span>{piece.title()}</span>
        </button>
      </li>
    }
  </ul>
}

// Painting a plate holds up the wheel for a few frames, which would spoil a stroke's rhythm. So
// plates are painted one at a time, between strokes, and only once the shelf is scrolled to them.
view Thumbnail(piece: Piece) {
  var is_in_view = false

  fn paint_in_turn(canvas: HTMLCanvasElement) {
    IntersectionObserver(
      entries => for entry in entries { @is_in_view = entry.is_intersecting },
      root: canvas.closest("ul"),
    ).observe(canvas)

    await until @is_in_view and not studio.is_trailing and not keep_next_waiting.running
    surface = fired.surface_of(piece, thumbnail_pixels)
    fired.show(Sheet.on(canvas, thumbnail_pixels, 1.0), surface, window_angle)
    keep_next_waiting()
  }

  <canvas on.mount={await paint_in_turn(element)}></canvas>
}

// This is how the plates take turns. None is painted while it runs, so the wheel gets a few frames
// between one and the next.
action keep_next_waiting() {
  restart if running

  await sleep(40ms)
}
