// The shortcuts, and the keys that work the nozzle while the wheel has the focus.
import widgets/shortcuts { Command, Listener }
import ../rules/polar { Point, Spot }
import ./decoration
import ./frames { on_each_frame }
import ./studio

pub type Pedal = kick | brake | same_speed
pub type Revision = even | undo | redo

pub const pedals: List<Command<Pedal>> = [
  Command { id: :kick, label: "Kick the wheel", keys: "k" },
  Command { id: :brake, label: "Brake the wheel", keys: "b" },
  Command { id: :same_speed, label: "Slow to the last stroke's speed", keys: "s" },
]

pub const revisions: List<Command<Revision>> = [
  Command { id: :even, label: "Even the border", keys: "e" },
  Command { id: :undo, label: "Undo a step", keys: "mod+z" },
  Command { id: :redo, label: "Redo a step", keys: "mod+shift+z" },
]

// This is in plate radii.
const glide_per_ms = 0.0006

table Arrow | key: Str     | x: F64 | y: F64 {
  left      | "ArrowLeft"  | -1.0   | 0.0
  right     | "ArrowRight" | 1.0    | 0.0
  up        | "ArrowUp"    | 0.0    | -1.0
  down      | "ArrowDown"  | 0.0    | 1.0
}

var listener = Listener()
var nozzle = Spot { angle: 0, radius: 7_000 }

// The arrows that are down, oldest first. Of two opposite ones, the newer wins.
var held = List<Arrow>()

pub fn work_pedals(event: KeyEvent) {
  claim studio.kick.calls.size <= 1
  claim before studio.kick() { not event.repeat }

  pedal = @listener.press(event, pedals) else return
  match pedal {
    :kick => if not event.repeat { studio.kick() }
    :brake => studio.brake()
    :same_speed => studio.slow_to_same_speed()
  }
}

pub fn revise_plate(event: KeyEvent) {
  revision = @listener.press(event, revisions) else return
  match revision {
    :even => if studio.offer is not none { decoration.accept_offer() }
    :undo => studio.undo()
    :redo => decoration.step_forward()
  }
}

pub fn press(event: KeyEvent) {
  if event.alt or event.ctrl or event.meta { return }
  if event.key == " " {
    if not event.repeat { studio.squeeze(:keys, @nozzle) }
  } else {
    arrow = Arrow.all.first_where(it => it.key == event.key) else return
    if not @held.has(arrow) { @held.push(arrow) }
  }

  event.prevent_default()
}

pub fn lift(event: KeyEvent) {
  if event.key == " " { studio.let_go(:keys) }
  @held.retain(arrow => arrow.key != event.key)
}

pub fn leave() {
  @held.clear()
  studio.withdraw(:keys)
}

task glide {
  run while not @held.is_empty()

  await on_each_frame(ms => {
    (from, step) = (@nozzle.point(), glide_per_ms * F64(ms))
    right = @held.last_where(arrow => arrow.x != 0.0)?.x else 0.0
    down = @held.last_where(arrow => arrow.y != 0.0)?.y else 0.0
    @nozzle = Point { x: from.x + right * step, y: from.y + down * step }.spot()
    studio.aim(:keys, @nozzle)
  })
}
