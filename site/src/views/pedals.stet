// What the foot does, and how fast the wheel is going.
import icons { Icon }
import ../state/studio

pub view Pedals() {
  claim never uses Timer
  claim never uses Window

  <div class="pedals">
    <button class="kick" class.primary={studio.rpm == 0} on.click={studio.kick()}>
      <Icon name={icons.footprints}/>
      "Kick"
    </button>
    <div class="speed">
      <p id="speed"><b>"{studio.rpm}"</b>" rpm"</p>
      <button on.click={studio.brake()}>"Brake"</button>
    </div>
  </div>
}
