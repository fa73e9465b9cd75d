// Small drawings of a line, whose own radius is 100.
import ../rules/plate { Mark }
import ../rules/polar { Point, Spot }

// A line stays within this, which leaves room for its width.
const edge = 95.0

// It's enlarged to fill the sketch, so that even a small line's shape can be seen.
pub view ShapeSketch(spots: [Spot]) {
  points = spots.map(spot => spot.point())

  <svg class="shape" viewBox="-100 -100 200 200" aria-hidden="true">
    <polyline points={plotted(points, edge / farthest(points), decimals: 1)}/>
  </svg>
}

// It shows where the line lies on the plate, which is all that tells a border from its echo.
pub view PlaceSketch(mark: Mark) {
  live points = mark.line.spots().map(spot => spot.point())

  <svg class="place of-{mark.slip.name}" viewBox="-100 -100 200 200" aria-hidden="true">
    <polyline
      points={plotted(@points, edge)}
      stroke={mark.slip.raw}
      stroke-width={4.0 + 200.0 * mark.nozzle.width}
    />
    // A dab would be too small to see.
    if mark.line is :drawn(_) {
      <circle cx={@points[0].x * edge} cy={@points[0].y * edge} r="10" fill={mark.slip.raw}/>
    }
  </svg>
}

// It's never 0, so that a dot at the very center can be enlarged too.
fn farthest(points: [Point]) -> F64 {
  var distance = 0.01
  for point in points { distance = max(distance, point.distance()) }
  distance
}

fn plotted(points: [Point], scale: F64, decimals: Int = 0) -> Text {
  points
    .map(it => "{(it.x * scale).to_fixed(decimals)},{(it.y * scale).to_fixed(decimals)}")
    .join(" ")
}
