// What the foot does, and how fast the wheel is going.
import icons { Icon }
import ../rules/wheel { rpm_of }
import ../state/presses
import ../state/studio

pub view Pedals() {
  claim never uses Timer
  claim never uses Window

  <div class="pedals">
    <button class="kick" class.primary={studio.rpm == 0} on.click={studio.kick()}>
      <Icon name={icons.footprints}/>
      "Kick"
    </button>
    <div class="speed">
      <p id="speed"><b>"{studio.rpm}"</b>" rpm"</p>
      <button on.click={studio.brake()}>"Brake"</button>
      <button
        class="same-speed"
        disabled={not studio.can_slow_to_same_speed}
        on.click={studio.slow_to_same_speed()}
        on.pointerdown={presses.keep_focus(event)}
      >
        if studio.same_speed is some(speed) { "Back to {rpm_of(speed)} rpm" } else { "Same speed" }
      </button>
    </div>
  </div>
}
