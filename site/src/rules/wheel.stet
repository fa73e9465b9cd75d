// The kick wheel. Other files can't write its fields, so these are the only ways its speed changes.
import ./polar { turn }

// Speeds are in angle per second, so the top speed is 60 turns a minute and a kick adds 15.
pub const top_speed = turn
const kick_gain = turn / 4
const brake_loss = Int(turn).ceil_div(12)

// Friction takes a share of the speed, and the bearing adds a steady drag that brings it to rest.
const coasting_ms = 30_000
const bearing_drag = 60_000

pub const longest_step_ms = 250

pub type Speed = Int where 0 <= it <= top_speed
pub type StepMs = Int where 0 <= it <= longest_step_ms

// `angle` is how far the wheel has turned from where it began, counterclockwise.
pub type Wheel { pub readonly angle: Int, pub readonly speed: Speed }
  claim 0 <= @angle < turn

pub fn Wheel.new() -> Wheel {
  claim result.speed == 0

  Wheel { angle: 0, speed: 0 }
}

pub fn Wheel.kick(edit self) {
  claim @speed > old @speed or @speed == top_speed
  claim @angle == old @angle

  @speed = min(@speed + kick_gain, top_speed)
}

// Drags a foot on the flywheel for a moment.
pub fn Wheel.brake(edit self) {
  claim @speed < old @speed or @speed == 0
  claim @angle == old @angle

  @speed = max(@speed - brake_loss, 0)
}

// Brakes to just this speed. A wheel that's slower would need a kick, and is left as it is.
pub fn Wheel.slow_to(edit self, speed: Speed) {
  claim if old @speed >= speed { @speed == speed } else { @speed == old @speed }
  claim @angle == old @angle

  @speed = min(@speed, speed)
}

pub fn Wheel.coast(edit self, ms: StepMs) {
  claim @speed <= old @speed

  // However short the frames are, it can't spin forever, and it doesn't creep once it has stopped.
  claim if ms > 0 { @speed < old @speed or @speed == 0 }
  claim if old @speed == 0 { @angle == old @angle }

  // The plate is seen to turn forward, and at no more than the speed that it had.
  claim @speed * ms / 1000 <= (@angle - old @angle).floor_mod(turn) <= old @speed * ms / 1000

  // It makes under half a turn in a frame, or a stroke couldn't tell which way it had gone.
  claim 2 * (@angle - old @angle).floor_mod(turn) < turn

  loss = ((@speed + bearing_drag) * ms).ceil_div(coasting_ms)
  slower = max(@speed - loss, 0)
  @angle = (@angle + (@speed + slower) / 2 * ms / 1000) % turn
  @speed = slower
}

// Wherever the plate stands, a wheel that's back at an earlier speed coasts just as it did then.
pub proof fn coasts_alike(earlier: Wheel, later: Wheel, ms: StepMs) {
  require later.speed == earlier.speed

  claim coasted(later, ms).speed == coasted(earlier, ms).speed
  claim (coasted(later, ms).angle - later.angle).floor_mod(turn)
    == (coasted(earlier, ms).angle - earlier.angle).floor_mod(turn)
}

fn coasted(take wheel: Wheel, ms: StepMs) -> Wheel {
  wheel.coast(ms)
  wheel
}

// Turns a minute. It's rounded up, so that only a wheel at rest shows 0.
pub fn rpm_of(speed: Speed) -> Int {
  claim (result == 0) == (speed == 0)

  (speed * 60).ceil_div(turn)
}

pub fn Wheel.rpm(self) -> Int {
  claim (result == 0) == (@speed == 0)

  rpm_of(@speed)
}
