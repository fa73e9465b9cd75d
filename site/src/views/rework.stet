// The buttons that work on the picked line.
import ../rules/advice
import ../rules/partner { Partner }
import ../state/decoration
import ../state/presses
import ../state/studio

pub view Rework() {
  live can_recolor =
    decoration.picked is some(mark) and (mark.slip != studio.slip or mark.nozzle != studio.nozzle)
  live reasons = Set.of(Partner.all.filter_map(why_not))

  <div class="rework">
    <button disabled={not @can_recolor} on.click={decoration.recolor(studio.slip, studio.nozzle)}>
      "Recolor"
    </button>
    <button
      disabled={decoration.is_bare}
      on.click={if not presses.is_second_click(event) { decoration.sponge() }}
    >
      "Sponge"
    </button>
    for partner in Partner.all {
      <button
        disabled={decoration.is_bare or why_not(partner) is not none}
        aria-describedby="refusal"
        on.click={decoration.add_partner(partner, studio.slip, studio.nozzle)}
      >
        {partner.label}
      </button>
    }
  </div>
  <p id="refusal" role="status">
    for reason in @reasons { "{reason} " }
  </p>
}

fn why_not(partner: Partner) -> Text? { advice.why_not(try decoration.picked, partner) }
