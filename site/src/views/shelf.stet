// The shelf of fired plates.
import browser
import ../paint/fired
import ../paint/sheet { Sheet }
import ../paint/trail { daylight }
import ../rules/piece { Piece }
import ../state/collection

const thumbnail_pixels = 256

pub view Shelf() {
  <ul class="shelf" aria-label="Shelf" tabindex="-1">
    for place, id in collection.ids key id {
      piece = collection.piece(id) else continue
      <li>
        <button class="plain" on.click={collection.take_down(id)}>
          <canvas on.mount={await paint_in_turn(element, piece, place)}></canvas>
          <span>{piece.title()}</span>
        </button>
      </li>
    }
  </ul>
}

// Plates are painted one after another, so that a long shelf doesn't hold up the page.
fn paint_in_turn(canvas: HTMLCanvasElement, piece: Piece, place: Int) {
  await sleep(40ms * place)
  surface = fired.surface_of(piece, thumbnail_pixels)
  fired.show(Sheet.on(canvas, thumbnail_pixels, 1.0), surface, daylight)
}
