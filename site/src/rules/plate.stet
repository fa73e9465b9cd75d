// A plate and its decoration. Other files can't write `marks`, so only `even` changes a path.
import json { Json }
import ./border { Border }
import ./materials { Nozzle, Slip }
import ./offer { Offer, earns_offer, has_rhythm, is_nearest, offer_for }
import ./partner { Partner, Refusal, has_room, is_partner, partner_of }
import ./polar { Spot }
import ./stroke { Stroke }

pub type Line = drawn(Stroke) | evened(Border)
pub Line is Json

pub fn Line.spots(self) -> List<Spot> {
  claim if self is :drawn(stroke) { result == stroke.spots() }
  claim if self is :evened(border) { result == border.outline() }

  match self {
    :drawn(stroke) => stroke.spots()
    :evened(border) => border.outline()
  }
}

// The border that could take this line's place. It depends on nothing else, so it never changes.
pub fn Line.offer(self) -> Offer? {
  claim if self is :drawn(stroke) and earns_offer(stroke) {
    result == offer_for(stroke)
  } else {
    result is none
  }

  :drawn(stroke) = self else return none
  offer_for(stroke) catch _ { return none }
}

// Fails with a Refusal if this line can't have such a partner.
pub fn Line.partner(self, partner: Partner) -> Border {
  :evened(source) = self else fail Refusal.freehand
  partner_of(source, partner)
}

pub data Mark is Json { slip: Slip, nozzle: Nozzle, line: Line }

// For example, "Cream, 11 waves" or "Rust, freehand".
pub fn Mark.name(self) -> Text {
  :evened(border) = @line else return "{@slip.label}, freehand"
  "{@slip.label}, {border.waves.with_noun("wave", "waves")}"
}

// `ground` is the slip that the whole plate was dipped in. Later marks lie over earlier ones.
pub type Plate { pub ground: Slip, pub readonly marks: List<Mark> }
pub Plate is Json

pub fn Plate.new(ground: Slip) -> Plate { Plate { ground, marks: [] } }

pub fn Plate.add(edit self, take stroke: Stroke, slip: Slip, nozzle: Nozzle) {
  claim @marks == old @marks + [Mark { slip, nozzle, line: :drawn(old stroke) }]
  claim @ground == old @ground

  @marks.push(Mark { slip, nozzle, line: :drawn(stroke) })
}

// Puts a border in place of the stroke at this position, if that has a steady rhythm.
pub fn Plate.even(edit self, at: Int) {
  require 0 <= at < @marks.size

  claim @marks.size == old @marks.size and @ground == old @ground
  claim every i in 0..@marks.size { i == at or @marks[i] == (old @marks)[i] }
  claim every i, before in old @marks { @marks[i] == before or corrects(@marks[i], before) }
  claim if (old @marks)[at].line.offer() is some(offered) {
    @marks[at].line == :evened(offered.border)
  }

  offer = @marks[at].line.offer() else return
  @marks[at].line = :evened(offer.border)
}

// The one change that a mark's path may undergo.
spec fn corrects(after: Mark, before: Mark) -> Bool {
  :drawn(stroke) = before.line else return false
  :evened(border) = after.line else return false
  has_rhythm(stroke)
    and is_nearest(border.waves, stroke)
    and after.slip == before.slip
    and after.nozzle == before.nozzle
}

pub fn Plate.recolor(edit self, at: Int, slip: Slip, nozzle: Nozzle) {
  require 0 <= at < @marks.size

  claim @marks.size == old @marks.size and @ground == old @ground
  claim @marks[at] == Mark { slip, nozzle, line: (old @marks)[at].line }
  claim every i in 0..@marks.size { i == at or @marks[i] == (old @marks)[i] }

  @marks[at].slip = slip
  @marks[at].nozzle = nozzle
}

pub fn Plate.sponge(edit self, at: Int) {
  require 0 <= at < @marks.size

  claim @marks == (old @marks)[..at] + (old @marks)[at + 1..] and @ground == old @ground

  _ = @marks.remove(at)
}

// Lays a partner of the border at this position over everything, unless that's refused.
pub fn Plate.add_partner(edit self, at: Int, partner: Partner, slip: Slip, nozzle: Nozzle) {
  require 0 <= at < @marks.size

  spec count = (old @marks).size
  claim @marks[..count] == old @marks and @ground == old @ground
  claim if (old @marks)[at].line is :evened(source) and has_room(source, partner) {
    @marks.size == count + 1
      and @marks[count].slip == slip
      and @marks[count].nozzle == nozzle
      and @marks[count].line is :evened(made)
      and is_partner(made, source, partner)
  } else {
    @marks.size == count
  }

  made = @marks[at].line.partner(partner) catch _ { return }
  @marks.push(Mark { slip, nozzle, line: :evened(made) })
}

// For example, "Cobalt plate with 2 freehand lines and borders of 11 and 16 waves".
pub fn Plate.describe(self) -> Text {
  var counts = List<Int>(), parts = List<Text>()
  for mark in @marks {
    if mark.line is :evened(border) { counts.push(border.waves) }
  }

  freehand = @marks.size - counts.size
  if freehand > 0 {
    parts.push(freehand.with_noun("freehand line", "freehand lines"))
  }

  if not counts.is_empty() { parts.push(describe_borders(counts)) }
  if parts.is_empty() { parts.push("no decoration") }
  "{@ground.label} plate with {parts.join(" and ")}"
}

// When a count repeats, it's given once, as in "3 borders of 11 and 12 waves".
fn describe_borders(counts: [Int]) -> Text {
  var distinct = List<Int>()
  for count in counts {
    if not distinct.has(count) { distinct.push(count) }
  }

  waves = describe_waves(distinct)
  if counts.size == 1 { return "a border of {waves}" }
  if distinct.size < counts.size { return "{counts.size} borders of {waves}" }
  "borders of {waves}"
}

fn describe_waves(counts: [Int]) -> Text {
  last = counts[counts.size - 1]
  if counts.size == 1 { return last.with_noun("wave", "waves") }
  others = counts[..counts.size - 1].map(count => "{count}")
  "{others.join(", ")} and {last} waves"
}
