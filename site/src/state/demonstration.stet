// A ghostly potter, who kicks the wheel and trails a wavering band, and leaves the offer to you.
import ../rules/gesture { Gesture }
import ./frames { on_each_frame }
import ./studio

const petals = Gesture { duration_ms: 4_200, radius: 0.79, depth: 0.08, wave_ms: 300, wobble: 1.0 }

const lessons = [
  petals,
  Gesture { ..petals, radius: 0.52, depth: 0.09, sway: 0.11, wave_ms: 380 },
  Gesture { ..petals, radius: 0.21, depth: 0.12, wave_ms: 560, wobble: 0.6 },
]

var lessons_begun = 0

pub fn begin() {
  claim studio.kick.calls.size <= 1

  if studio.is_trailing { return }
  if studio.rpm < 12 { studio.kick() }
  while studio.rpm > 17 { studio.brake() }
  @lessons_begun += 1
  studio.squeeze(:ghost, lesson().nozzle(0).spot())
}

fn lesson() -> Gesture { lessons[(@lessons_begun - 1) % lessons.size] }

task move_hand {
  run while studio.holder == :ghost

  var elapsed = 0
  await on_each_frame(ms => {
    elapsed += ms
    studio.aim(:ghost, lesson().nozzle(elapsed).spot())
    if elapsed >= lesson().duration_ms { studio.let_go(:ghost) }
  })
}
