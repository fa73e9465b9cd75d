// One squeeze of the nozzle, as it lands on the turning plate.
import json { Json }
import ./polar { Radius, Spot, is_between, turn, unwind }
import ./wheel { StepMs, Wheel }

// The bulb holds this much slip, which keeps a stroke quick to draw and small enough to save.
pub const longest_ms = 30_000

// Where the slip landed, `time` milliseconds into the stroke. The angle counts whole turns too.
pub data Sample is Json { time: Int, angle: Int, radius: Radius }

pub fn Sample.spot(self) -> Spot { Spot { angle: @angle, radius: @radius } }

// `wheel_angles` has the wheel's angle at each sample, counting whole turns too, and `last_rpm`
// is the speed that it showed at the last one. Earlier versions of the page saved neither.
pub data Stroke is Json { samples: List<Sample>, wheel_angles: List<Int> = [], last_rpm: Int = 0 }
  where samples.size > 0 and (wheel_angles.size == 0 or wheel_angles.size == samples.size)

// `nozzle` is a spot in the room, which the plate turns beneath.
pub fn Stroke.new(nozzle: Spot, wheel: Wheel) -> Stroke {
  claim result.samples.size == 1 and result.ends_under(nozzle, wheel)

  Stroke {
    samples: [Sample { time: 0, angle: nozzle.angle + wheel.angle, radius: nozzle.radius }],
    wheel_angles: [wheel.angle],
    last_rpm: wheel.rpm(),
  }
}

// The wheel's angle at a sample, and the hand's own angle in the room.
pub spec fn Stroke.wheel_angle(self, i: Int) -> Int { @wheel_angles.get(i) else 0 }

pub spec fn Stroke.hand_angle(self, i: Int) -> Int {
  (@samples.get(i)?.angle else 0) - @wheel_angle(i)
}

pub spec fn Stroke.is_on_still_wheel(self) -> Bool {
  every angle in @wheel_angles { angle == @wheel_angles[0] }
}

// The newest slip is on the part of the plate that's under the nozzle.
spec fn Stroke.ends_under(self, nozzle: Spot, wheel: Wheel) -> Bool {
  last = @samples.size - 1
  @samples[last].radius == nozzle.radius
    and (@hand_angle(last) - nozzle.angle) % turn == 0
    and (@wheel_angle(last) - wheel.angle) % turn == 0
}

pub fn Stroke.first(self) -> Sample { @samples[0] }
pub fn Stroke.last(self) -> Sample { @samples[@samples.size - 1] }
pub fn Stroke.duration(self) -> Int { @last().time - @first().time }

pub fn Stroke.spots(self) -> List<Spot> {
  claim result.size == @samples.size
  claim every i, spot in result {
    spot.angle == @samples[i].angle and spot.radius == @samples[i].radius
  }

  @samples.map(sample => sample.spot())
}

// How far round the plate the stroke went. It's negative if the hand outran the wheel.
pub fn Stroke.sweep(self) -> Int { @last().angle - @first().angle }

pub fn Stroke.is_spent(self) -> Bool { @duration() >= longest_ms }

pub fn Stroke.knows_wheel(self) -> Bool { not @wheel_angles.is_empty() }

pub fn Stroke.extend(edit self, ms: StepMs, nozzle: Spot, wheel: Wheel) {
  require @knows_wheel()

  spec count = (old @samples).size
  claim @samples.size == count + 1 and @samples[..count] == old @samples
  claim @wheel_angles.size == count + 1 and @wheel_angles[..count] == old @wheel_angles
  claim @samples[count].time == @samples[count - 1].time + ms and @ends_under(nozzle, wheel)

  // No whole turn is made up, for the hand or for the wheel.
  claim 2 * (@hand_angle(count) - @hand_angle(count - 1)).abs() <= turn
  claim 2 * (@wheel_angle(count) - @wheel_angle(count - 1)).abs() <= turn

  // The two are unwound apart, so that the wheel has no say in which way the hand passed the
  // center.
  (last, last_wheel_angle) = (@last(), @wheel_angles[@wheel_angles.size - 1])
  wheel_angle = unwind(wheel.angle, last_wheel_angle)
  angle = unwind(nozzle.angle, last.angle - last_wheel_angle) + wheel_angle
  @samples.push(Sample { time: last.time + ms, angle, radius: nozzle.radius })
  @wheel_angles.push(wheel_angle)
  @last_rpm = wheel.rpm()
}

// The hand's own path from one sample to another, which is what it would have trailed on a still
// wheel. Without the wheel's angles, all that there is to go by is its path on the plate.
pub fn Stroke.in_room(self, first: Int, last: Int) -> List<Sample> {
  claim result.size == last + 1 - first
  claim every i, sample in result {
    sample.angle == @hand_angle(first + i)
      and sample.time == @samples[first + i].time
      and sample.radius == @samples[first + i].radius
  }

  var path: List<Sample> = @samples[first..=last]
  if @knows_wheel() {
    for i in first..=last { path[i - first].angle -= @wheel_angles[i] }
  }

  path
}

// Where the slip was landing at a time that may fall between two samples.
pub fn Stroke.at(self, time: Int) -> Spot {
  spec near = @around(time)
  claim is_between(result.angle, @samples[near.0].angle, @samples[near.1].angle)
  claim is_between(result.radius, @samples[near.0].radius, @samples[near.1].radius)

  (before, after) = @around(time)
  between(@samples[before..=after], time)
}

// Where in the room the hand was at that time.
pub fn Stroke.hand_at(self, time: Int) -> Spot {
  claim is_between(result.angle, @hand_angle(@around(time).0), @hand_angle(@around(time).1))

  (before, after) = @around(time)
  between(@in_room(before, after), time)
}

// The positions of the samples on either side of a time. Past an end, both are that end's.
fn Stroke.around(self, time: Int) -> (Int, Int) {
  claim 0 <= result.0 <= result.1 < @samples.size and result.1 <= result.0 + 1
  claim result.1 == 0 or @samples[result.0].time <= time
  claim result.0 == @samples.size - 1 or time < @samples[result.1].time

  next = @samples.partition_point(sample => sample.time <= time)
  (max(next - 1, 0), min(next, @samples.size - 1))
}

fn between(samples: [Sample], time: Int) -> Spot {
  [before, after] = samples else return samples[0].spot()
  before.spot().toward(after.spot(), time - before.time, after.time - before.time)
}
