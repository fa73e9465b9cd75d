// The shortcuts, and the keys that work the nozzle while the wheel has the focus.
import widgets/shortcuts { Command, Listener }
import ../rules/polar { Radius, Spot, reach }
import ./decoration
import ./frames { on_each_frame }
import ./studio

pub type Shortcut = kick | brake | even | undo | redo

pub const commands: List<Command<Shortcut>> = [
  Command { id: :kick, label: "Kick the wheel", keys: "k" },
  Command { id: :brake, label: "Brake the wheel", keys: "b" },
  Command { id: :even, label: "Even the border", keys: "e" },
  Command { id: :undo, label: "Undo a step", keys: "mod+z" },
  Command { id: :redo, label: "Redo a step", keys: "mod+shift+z" },
]

const glide_per_ms = 6

var listener = Listener()
var radius: Radius = 7_000

// The arrow keys that are down, oldest first.
var held = List<Text>()

// It's 1 while an arrow key moves the nozzle toward the rim, and -1 toward the center.
live heading = @held.last().map(key => heading_of(key)) else 0

pub fn run_shortcut(event: KeyEvent) {
  claim studio.kick.calls.size <= 1
  claim before studio.kick() { not event.repeat }

  shortcut = @listener.press(event, commands) else return
  match shortcut {
    :kick => if not event.repeat { studio.kick() }
    :brake => studio.brake()
    :even => if studio.offer is not none { decoration.accept_offer() }
    :undo => studio.undo()
    :redo => decoration.step_forward()
  }
}

pub fn press(event: KeyEvent) {
  if event.alt or event.ctrl or event.meta { return }
  match event.key {
    " " => if not event.repeat { studio.squeeze(:keys, Spot { angle: 0, radius: @radius }) }
    "ArrowLeft" | "ArrowRight" => if not @held.has(event.key) { @held.push(event.key) }
    else => return
  }

  event.prevent_default()
}

pub fn lift(event: KeyEvent) {
  if event.key == " " { studio.let_go(:keys) }
  @held.retain(key => key != event.key)
}

pub fn leave() {
  @held.clear()
  studio.withdraw(:keys)
}

table heading_of(key: Str) -> Int {
  "ArrowLeft"  => -1
  "ArrowRight" => 1
  else         => 0
}

task glide {
  run while @heading != 0

  await on_each_frame(ms => {
    @radius = (@radius + @heading * glide_per_ms * ms).clamp(0, reach)
    studio.aim(:keys, Spot { angle: 0, radius: @radius })
  })
}
