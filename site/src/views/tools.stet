// The slips and nozzles, and the ways to take something back.
import icons { Icon }
import ../rules/materials { Nozzle, Slip }
import ../state/decoration
import ../state/history
import ../state/studio
import ./swatch { Swatch, Swatches }

pub view Tools() {
  <section class="tools" aria-label="Tools">
    <Swatches legend="Slip" chosen={studio.slip.label}>
      for slip in Slip.all {
        <Swatch
          group="slip"
          label={slip.label}
          color={slip.raw}
          is_chosen={slip == studio.slip}
          on.choose={studio.choose_slip(slip)}
        />
      }
    </Swatches>
    <Swatches legend="Nozzle" chosen={studio.nozzle.label}>
      for nozzle in Nozzle.all {
        <Swatch
          group="nozzle"
          label={nozzle.label}
          color="#c9a45c"
          percent={nozzle.width * 1200.0}
          is_chosen={nozzle == studio.nozzle}
          on.choose={studio.choose_nozzle(nozzle)}
        />
      }
    </Swatches>
    <Swatches legend="Plate" chosen={decoration.plate.ground.label}>
      for slip in Slip.all {
        <Swatch
          group="plate"
          label={slip.label}
          color={slip.raw}
          is_chosen={slip == decoration.plate.ground}
          on.choose={decoration.dip(slip)}
        />
      }
    </Swatches>
    <SecondThoughts/>
  </section>
}

view SecondThoughts() {
  <div class="row">
    <button class="small" disabled={not studio.can_undo} on.click={studio.undo()}>
      <Icon name={icons.undo_2}/>
      "Undo"
    </button>
    <button class="small" disabled={not history.can_redo} on.click={decoration.step_forward()}>
      <Icon name={icons.redo_2}/>
      "Redo"
    </button>
    <button class="small" disabled={decoration.is_bare} on.click={decoration.wipe()}>
      <Icon name={icons.eraser}/>
      "Wipe"
    </button>
  </div>
}
