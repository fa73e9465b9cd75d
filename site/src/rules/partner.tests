import ./border { steps_per_wave }
import ./hands { trail }
import ./offer { offer_for }
import ./polar { Radius }
import ./rhythm { WaveCount }

fn wiggle() -> Border {
  offer_for(trail(1, 400, 4_400, p => (0.7 + 0.1 * p.sin(), 0.0))).border
}

// Whether the border runs from about `inner` to about `outer`, in plate radii.
fn spans(border: Border, inner: F64, outer: F64) -> Bool {
  radii = border.outline().map(spot => spot.radius).sorted()
  F64(radii[0]).is_near(10_000.0 * inner, 30.0)
    and F64(radii[radii.size - 1]).is_near(10_000.0 * outer, 30.0)
}

test "the wiggle echoes out twice, in proportion, and a third time would pass the rim" {
  once = partner_of(wiggle(), :echo_out)
  twice = partner_of(once, :echo_out)
  expect spans(wiggle(), 0.6, 0.8) and spans(once, 0.645, 0.86) and spans(twice, 0.69, 0.92)
  expect twice.outline().map(spot => spot.angle) == wiggle().outline().map(spot => spot.angle)
  expect partner_of(twice, :echo_out) fails Refusal.too_large
  expect spans(partner_of(wiggle(), :echo_in), 0.555, 0.74)
}

test "a braid of eleven waves is turned by 16.4 degrees, and a trace not at all" {
  braid = partner_of(wiggle(), :braid)
  expect braid.waves == 11 and spans(braid, 0.6, 0.8)
  expect (360.0 * F64(braid.spot(0).angle - wiggle().spot(0).angle) / 1e6).to_fixed(1) == "16.4"
  expect partner_of(wiggle(), :trace) == wiggle()
}

test "a daisy echoes in five times, with twelve petals that meet at the center" {
  var daisy = offer_for(trail(1, 740, 4_440, p => (0.4 * p.sin(), 0.01 * p.cos()))).border
  for outer in [0.34, 0.28, 0.22, 0.16, 0.10] {
    daisy = partner_of(daisy, :echo_in)
    expect daisy.waves == 12 and spans(daisy, 0.0, outer) and daisy.spot(0).radius == 0
  }

  expect partner_of(daisy, :echo_in) fails Refusal.too_small
  expect spans(partner_of(daisy, :echo_out), 0.0, 0.16)
}

fn circle(radius: Radius) -> Border {
  Border { waves: 5, start: 0, motif: List.filled(steps_per_wave, Spot { angle: 0, radius }) }
}

test "an echo may reach just 0.96 or just 0.08, and no more or less" {
  expect partner_of(circle(9_000), :echo_out) == circle(9_600)
  expect partner_of(circle(9_001), :echo_out) fails Refusal.too_large
  expect partner_of(circle(1_400), :echo_in) == circle(800)
  expect partner_of(circle(1_399), :echo_in) fails Refusal.too_small
  expect partner_of(circle(200), :echo_out) == circle(800)
  expect partner_of(circle(each(0, 199)), each(:echo_out, :echo_in)) fails Refusal.too_small
}

test "a partner's partner, however remote, has the same waves and closes" (
  waves: WaveCount,
  start: i32,
  radii: (Radius, Radius, Radius),
  partners: List<Partner>,
) {
  motif = List.filled_by(steps_per_wave, i => Spot {
    angle: 100 * i,
    radius: [radii.0, radii.1, radii.2][i % 3],
  })

  var border = Border { waves, start, motif }
  for partner in partners {
    border = partner_of(border, partner) catch _ { continue }
    outline = border.outline()
    expect outline.size == waves * steps_per_wave + 1
    expect outline.last() == Spot { ..outline[0], angle: outline[0].angle + turn }
  }
}
