// The borders that can be made from another, and so are in step with it.
import ./border { Border }
import ./polar { Spot, reach, turn }

// An echo's farthest point moves by this much, and may come no nearer to the center than that.
const echo_gap = 600
const smallest_echo = 800

pub table Partner | label: Str {
  echo_out        | "Echo out"
  echo_in         | "Echo in"
  braid           | "Braid"
  trace           | "Trace"
}

// Why a line can't have a partner.
pub type Refusal = freehand | too_large | too_small

// README.md's rule for each partner, which shares no constant or helper with the code.
pub spec fn is_partner(made: Border, source: Border, partner: Partner) -> Bool {
  shift = made.start - source.start
  made.waves == source.waves and match partner {
    :echo_out => is_echo(made, source, 600)
    :echo_in => is_echo(made, source, -600)
    :braid => made.motif == source.motif and 0 <= turn - 2 * made.waves * shift < 2 * made.waves
    :trace => made == source
  }
}

// Each spot keeps its spoke, and its radius is scaled to the nearest unit.
spec fn is_echo(made: Border, source: Border, gap: Int) -> Bool {
  far = source.farthest()
  made.start == source.start and every i, before in source.motif {
    made.motif[i].angle == before.angle
      and 2 * (made.motif[i].radius * far - before.radius * (far + gap)).abs() <= far
  }
}

pub spec fn has_room(source: Border, partner: Partner) -> Bool {
  match partner {
    :echo_out => 800 <= source.farthest() + 600 <= 9_600
    :echo_in => 800 <= source.farthest() - 600 <= 9_600
    :braid | :trace => true
  }
}

// Fails with a Refusal if an echo wouldn't fit.
pub fn partner_of(source: Border, partner: Partner) -> Border {
  claim succeeds == has_room(source, partner)
  claim if succeeds { is_partner(result, source, partner) }

  // No partner pulls a daisy's petals off the center, or turns a crest into a trough.
  claim if succeeds {
    every i, a in source.motif {
      (if a.radius == 0 { result.motif[i].radius == 0 }) and every j, b in source.motif {
        if a.radius <= b.radius { result.motif[i].radius <= result.motif[j].radius }
      }
    }
  }

  match partner {
    :echo_out => echo(source, echo_gap)
    :echo_in => echo(source, -echo_gap)
    :braid => Border { ..source, start: source.start + turn / (2 * source.waves) }
    :trace => source
  }
}

fn echo(source: Border, gap: Int) -> Border {
  claim if succeeds { result.farthest() == source.farthest() + gap }

  from = source.farthest()
  to = from + gap
  if to > reach { fail Refusal.too_large }
  if to < smallest_echo { fail Refusal.too_small }
  motif =
    source.motif.map(spot => Spot { ..spot, radius: (2 * spot.radius * to + from) / (2 * from) })
  Border { ..source, motif }
}
