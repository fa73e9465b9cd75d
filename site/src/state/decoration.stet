// The plate that's on the wheel.
import ../rules/materials { Nozzle, Slip }
import ../rules/plate { Plate }
import ../rules/stroke { Stroke }

pub var plate = Plate(:cobalt)

pub fn add(stroke: Stroke, slip: Slip, nozzle: Nozzle) { @plate.add(stroke, slip, nozzle) }
