// One squeeze of the nozzle, as it lands on the turning plate.
import json { Json }
import ./polar { Radius, Spot, unwind }
import ./wheel { StepMs, Wheel }

// The bulb holds this much slip, which keeps a stroke quick to draw and small enough to save.
pub const longest_ms = 30_000

// Where the slip landed, `time` milliseconds into the stroke. The angle counts whole turns too.
pub data Sample is Json { time: Int, angle: Int, radius: Radius }

pub fn Sample.spot(self) -> Spot { Spot { angle: @angle, radius: @radius } }

// `wheel_angles` has the wheel's angle at each sample, counting whole turns too, and `last_rpm`
// is the speed that it showed at the last one. Earlier versions of the page saved neither.
pub data Stroke is Json { samples: List<Sample>, wheel_angles: List<Int> = [], last_rpm: Int = 0 }
  where samples.size > 0 and (wheel_angles.size == 0 or wheel_angles.size == samples.size)

// `nozzle` is a spot in the room, which the plate turns beneath.
pub fn Stroke.new(nozzle: Spot, wheel: Wheel) -> Stroke {
  Stroke {
    samples: [Sample { time: 0, angle: nozzle.angle + wheel.angle, radius: nozzle.radius }],
    wheel_angles: [wheel.angle],
    last_rpm: wheel.rpm(),
  }
}

pub fn Stroke.first(self) -> Sample { @samples[0] }
pub fn Stroke.last(self) -> Sample { @samples[@samples.size - 1] }
pub fn Stroke.spots(self) -> List<Spot> { @samples.map(sample => sample.spot()) }
pub fn Stroke.duration(self) -> Int { @last().time - @first().time }

// How far round the plate the stroke went. It's negative if the hand outran the wheel.
pub fn Stroke.sweep(self) -> Int { @last().angle - @first().angle }

pub fn Stroke.is_spent(self) -> Bool { @duration() >= longest_ms }

pub fn Stroke.knows_wheel(self) -> Bool { not @wheel_angles.is_empty() }

pub fn Stroke.extend(edit self, ms: StepMs, nozzle: Spot, wheel: Wheel) {
  require @knows_wheel()

  // The two are unwound apart, so that the wheel has no say in which way the hand passed the
  // center.
  (last, last_wheel_angle) = (@last(), @wheel_angles[@wheel_angles.size - 1])
  wheel_angle = unwind(wheel.angle, last_wheel_angle)
  angle = unwind(nozzle.angle, last.angle - last_wheel_angle) + wheel_angle
  @samples.push(Sample { time: last.time + ms, angle, radius: nozzle.radius })
  @wheel_angles.push(wheel_angle)
  @last_rpm = wheel.rpm()
}

// The hand's own path from one sample to another, which is what it would have trailed on a still
// wheel. Without the wheel's angles, all that there is to go by is its path on the plate.
pub fn Stroke.in_room(self, first: Int, last: Int) -> List<Sample> {
  var path: List<Sample> = @samples[first..=last]
  if @knows_wheel() {
    for i in first..=last { path[i - first].angle -= @wheel_angles[i] }
  }

  path
}

// Where the slip was landing at a time that may fall between two samples.
pub fn Stroke.at(self, time: Int) -> Spot {
  (before, after) = @around(time)
  between(@samples[before..=after], time)
}

// Where in the room the hand was at that time.
pub fn Stroke.hand_at(self, time: Int) -> Spot {
  (before, after) = @around(time)
  between(@in_room(before, after), time)
}

// The positions of the samples on either side of a time. Past an end, both are that end's.
fn Stroke.around(self, time: Int) -> (Int, Int) {
  next = @samples.partition_point(sample => sample.time <= time)
  (max(next - 1, 0), min(next, @samples.size - 1))
}

fn between(samples: [Sample], time: Int) -> Spot {
  [before, after] = samples else return samples[0].spot()
  before.spot().toward(after.spot(), time - before.time, after.time - before.time)
}
