// Strokes as a real browser would record them: anywhere on the plate, some time after the kick, and
// with frames of any length.
import json
import math { tau }
import random
import ./advice { between_strokes, during }
import ./gesture { kicked_wheel }
import ./hands { Kicks, turns_by_calculus }
import ./plate { Line, Plate }
import ./polar { Point, Spot, turn }
import ./settling { Settling }
import ./stroke { Stroke }
import ./wheel { Wheel }

type Beat = Int where 300 <= it <= 900
type Beats = Int where 5 <= it <= 9
type Pause = Int where 0 <= it <= 10_000

data Session { seed: u16, kicks: Kicks, pause_ms: Pause, beat_ms: Beat, beats: Beats }

fn coast_for(edit wheel: Wheel, total_ms: Int) {
  for ms in 0..total_ms by 100 { wheel.coast(min(100, total_ms - ms)) }
}

// The wheel as the stroke begins.
fn Session.wheel(self) -> Wheel {
  var wheel = kicked_wheel(@kicks)
  coast_for(edit wheel, @pause_ms)
  wheel
}

// `hand` gives the nozzle's place after any number of beats.
fn Session.record(self, hand: fn(F64) -> Point) -> Stroke { @record_on(@wheel(), hand) }

fn Session.record_on(self, take wheel: Wheel, hand: fn(F64) -> Point) -> Stroke {
  var rng = random.new(@seed)
  var stroke = Stroke(hand(0.0).spot(), wheel)
  while stroke.duration() < @beats * @beat_ms {
    ms = min(rng.between(0, 34), @beats * @beat_ms - stroke.duration())
    wheel.coast(ms)
    stroke.extend(ms, hand(F64(stroke.duration() + ms) / F64(@beat_ms)).spot(), wheel)
  }

  stroke
}

// How far the wheel turns between two moments, which are given in beats.
fn Session.wheel_turns(self, from: F64, to: F64) -> F64 {
  [early, late] = [from, to].map(beats => (beats * F64(@beat_ms)).round().to_int_clamped())
    else panic("two moments")
  turns_by_calculus(@kicks, @pause_ms + late) - turns_by_calculus(@kicks, @pause_ms + early)
}

fn toward(turns: F64, radius: F64) -> Point {
  Point { x: radius * (tau * turns).cos(), y: radius * (tau * turns).sin() }
}

fn plate_with(stroke: Stroke) -> Plate {
  var plate = Plate(:cobalt)
  plate.add(stroke, :cream, :fine)
  plate
}

// The waves per turn that were found are within 1% of `made`, and the count is nearest to that.
fn expect_count(stroke: Stroke, waves: Int, turns: F64) {
  offer = Line.drawn(stroke).offer() else panic("a steady hand gets an offer")
  made = F64(waves) / turns
  expect offer.pace.waves == waves
  expect (F64(offer.pace.sweep) / F64(turn) / turns).is_near(1.0, 0.01)
  expect F64(offer.border.waves).is_near(made, 0.5 + 0.01 * made)
}

test "a wiggle is counted by the wheel's turns and the hand's together" (session: Session) {
  var rng = random.new(Int(session.seed) + 1)
  (start, radius, depth) = (rng.float(), 0.3 + 0.4 * rng.float(), 0.02 + 0.2 * rng.float())
  turns_a_beat = 0.2 * rng.float() - 0.02
  stroke = session.record(
    beats => toward(start + turns_a_beat * beats, radius + depth * (tau * beats).sin())
  )

  // The waves are timed from the middle of the first whole swing to that of the last one like it.
  waves = session.beats - 1
  turns = session.wheel_turns(0.5, F64(waves) + 0.5) + turns_a_beat * F64(waves)
  expect_count(stroke, waves, turns)
}

test "a daisy is counted by the wheel's turns alone, even if the hand turns it" (session: Session) {
  var rng = random.new(Int(session.seed) + 1)
  (start, length, turns_a_beat) = (rng.float(), 0.2 + 0.7 * rng.float(), 0.2 * rng.float() - 0.1)
  stroke =
    session.record(beats => toward(start + turns_a_beat * beats, length * (tau * beats).sin()))
  expect_count(stroke, 2 * session.beats, session.wheel_turns(0.0, F64(session.beats)))
}

test "back at a stroke's speed, the same wiggle or daisy gets the same count, at any angle" (
  session: Session,
  later_ms: Pause,
) {
  var wheel = session.wheel()
  coast_for(edit wheel, later_ms)
  for _ in 0..4 { wheel.kick() }
  wheel.slow_to(session.wheel().speed)

  var rng = random.new(Int(session.seed) + 1)
  (start, (radius, depth)) = (rng.float(), each((0.7, 0.1), (0.0, 0.4)))
  offers = [session.wheel(), wheel].map(from => {
    stroke = session.record_on(from, beats => toward(start, radius + depth * (tau * beats).sin()))
    Line.drawn(stroke).offer() else panic("a steady hand gets an offer")
  })

  expect offers[1].pace == offers[0].pace and offers[1].border.waves == offers[0].border.waves
}

test "a straight wiggle that misses the middle is never counted as more than it was" (
  session: Session,
) {
  var rng = random.new(Int(session.seed) + 1)
  (start, miss, length) = (rng.float(), 0.11 + 0.5 * rng.float(), 0.05 + 0.35 * rng.float())
  (nearest, along) = (toward(start, miss), toward(start + 0.25, length))

  // At 0 it goes from side to side, and from 1 on it keeps to one side of the nearest point.
  offset = each(0.0, 0.3 * rng.float(), 1.5 * rng.float())
  stroke = session.record(beats => {
    part = offset + (tau * beats).sin()
    Point { x: nearest.x + part * along.x, y: nearest.y + part * along.y }
  })

  offer = Line.drawn(stroke).offer() else return
  expect offer.pace.waves <= session.beats
}

test "circles round the center get no offer, however often they turn back" (session: Session) {
  var rng = random.new(Int(session.seed) + 1)
  (offset, radius) = (0.03 + 0.15 * rng.float(), 0.25 + 0.2 * rng.float())
  (start, laps) = (each(0.0, 0.5, rng.float()), each(1.0, 1.0 + 2.0 * rng.float()))
  stroke = session.record(beats => {
    place = toward(start + (beats % (2.0 * laps) - laps).abs(), radius)
    Point { ..place, x: offset + place.x }
  })

  expect Line.drawn(stroke).offer() is none
}

// These make corners at the center, on the edge of the middle, at the rim and beyond it.
type Place = Int where 0 <= it <= 8
const places = [0.0, 0.01, -0.01, 0.1, -0.1, 0.4, -0.4, 0.96, -1.2]
type Figure = List<(Place, Place)> where 1 <= it.size <= 5

test "any figure that's traced over and over is kept as drawn, or settles onto its border" (
  session: Session,
  figure: Figure,
) {
  corners = figure.map(((x, y)) => Point { x: places[x], y: places[y] })
  stroke = session.record(beats => {
    sides = beats * F64(corners.size)
    (side, part) = (sides.floor().to_int_clamped(), sides - sides.floor())
    (from, to) = (corners[side % corners.size], corners[(side + 1) % corners.size])
    Point { x: from.x + (to.x - from.x) * part, y: from.y + (to.y - from.y) * part }
  })

  drawn = plate_with(stroke)
  var plate = copy drawn
  plate.even(0)
  expect json.decode<Plate>(json.encode(plate)) == plate
  expect (during(stroke).title == "That's a rhythm") == (plate != drawn)
  expect between_strokes(plate.marks[0], true).title.ends_with("and no seam") == (plate != drawn)

  :evened(border) = plate.marks[0].line else return
  expect climbs(border.outline()) == border.waves

  var settling = Settling(stroke, border)
  settling.advance(1_000)
  on_border = Set.of(border.outline().map(within_one_turn))
  expect settling.spots().all(spot => on_border.has(within_one_turn(spot)))
}

fn within_one_turn(spot: Spot) -> (Int, Int) { (spot.angle.floor_mod(turn), spot.radius) }

// How often a closed line climbs from the inner quarter of its band to the outer quarter. A mere
// crossing of the middle won't do, since a figure may have a tremor just there.
fn climbs(outline: [Spot]) -> Int {
  radii = outline.map(spot => spot.radius)
  (inner, outer) = (radii.min() else 0, radii.max() else 0)
  is_outer = radii
    .filter(radius => 4 * min(radius - inner, outer - radius) <= outer - inner)
    .map(radius => 2 * radius > inner + outer)
  List
    .filled_by(is_outer.size, i => is_outer[(i + 1) % is_outer.size] and not is_outer[i])
    .count(is_climb => is_climb)
}
