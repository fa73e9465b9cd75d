// The card beside the wheel, which gives advice and makes the offer.
import ../rules/advice
import ../rules/offer { Offer }
import ../rules/plate { Mark }
import ../state/decoration
import ../state/picking
import ../state/presses
import ../state/studio
import ./sketch { ShapeSketch }

live last_word = advice.between_strokes(decoration.picked, studio.rpm > 0)
live current = if studio.stroke is some(stroke) { advice.during(stroke) } else { @last_word }

pub view Coach() {
  <section class="coach card" aria-label="Rhythm" aria-live="polite">
    if studio.offer is some(offer) and decoration.picked is some(mark) {
      <Choice key={presses.pick_key} offer={offer} mark={mark}/>
    } else {
      <h2>{@current.title}</h2>
      <p>{@current.detail}</p>
    }
  </section>
}

pub view Choice(offer: Offer, mark: Mark) {
  live tenths = offer.pace.tenths()

  <h2>"Close the border?"</h2>
  <p>"Your hand made {@tenths / 10}.{@tenths % 10} waves a turn."</p>
  <div class="choices">
    <button on.click={picking.decline_offer()}>
      <ShapeSketch spots={mark.line.spots()}/>
      "Keep as drawn"
    </button>
    <button class="primary" on.click={decoration.accept_offer()}>
      <ShapeSketch spots={offer.border.outline()}/>
      "Even to {offer.border.waves}"
    </button>
  </div>
}
