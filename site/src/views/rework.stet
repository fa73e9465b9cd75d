// The buttons that work on the picked line.
import ../state/decoration
import ../state/studio

pub view Rework() {
  live can_recolor =
    decoration.picked is some(mark) and (mark.slip != studio.slip or mark.nozzle != studio.nozzle)

  <div class="rework">
    <button disabled={not @can_recolor} on.click={decoration.recolor(studio.slip, studio.nozzle)}>
      "Recolor"
    </button>
    // The second half of a double click would land on a line that nobody had seen picked.
    <button
      disabled={decoration.is_bare}
      on.click={if event.click_count < 2 { decoration.sponge() }}
    >
      "Sponge"
    </button>
  </div>
}
