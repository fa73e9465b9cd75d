// The choice of glaze, and the button that fires the plate.
import icons { Icon }
import ../rules/materials { Glaze }
import ../state/collection
import ./swatch { Swatch, Swatches }

pub view Kiln() {
  <section class="kiln card" aria-label="Kiln">
    <Swatches legend="Glaze" chosen={collection.glaze.label}>
      for glaze in Glaze.all {
        <Swatch
          group="glaze"
          label={glaze.label}
          color={glaze.swatch}
          is_chosen={glaze == collection.glaze}
          on.choose={collection.choose_glaze(glaze)}
        />
      }
    </Swatches>
    <button disabled={not collection.can_fire} on.click={collection.fire()}>
      <Icon name={icons.flame}/>
      "Fire the plate"
    </button>
  </section>
}
