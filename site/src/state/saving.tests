// The unfinished plate across a reload, then beside other tabs, and then with no room to save it.
import test_tabs { BrowserTab, css, wait }
import ../potter {
  advice, change_elsewhere, dab, fire, hold, is_cream, kick_and_wiggle, lay_out, leave_room, lines,
  open_studio, pick, rework_buttons, saved_plate, shelved, stop_wheel, wheel, zigzag,
}
import ../rules/gesture { Gesture, kicked_wheel }
import ../rules/materials { Slip }
import ../rules/plate { Plate }

with test_tabs

test "an unfinished plate is still on the wheel after a reload" {
  tab = open_studio()
  tab.click("Iron plate")
  hold(tab, 0.3, 0.2)
  tab.reload()
  wait(100ms)
  expect tab.name_of(wheel()) == "Iron plate with 1 freehand line"
  expect tab.is_checked("Iron plate") and is_cream(tab, 0.3, 0.2)
}

test "two tabs add to the same plate, and neither can undo the other's work" {
  first = open_studio()
  hold(first, 0.3, 0.0)
  second = open_studio()
  hold(second, -0.3, 0.0)
  wait(100ms)
  expect first.name_of(wheel()) == "Cobalt plate with 2 freehand lines"
  expect first.is_disabled("Undo")
}

test "a line that another tab has replaced is painted afresh" {
  tab = open_studio()
  hold(tab, 0.3, 0.0)
  ring = Gesture { duration_ms: 5_000, radius: 0.7 }.trail(kicked_wheel(1))
  change_elsewhere(tab, it => {
    it.sponge(0)
    it.add(ring, :cream, :broad)
  })

  expect is_cream(tab, 0.7, 0.0) and not is_cream(tab, 0.3, 0.0)
}

test "when a second tab sponges a line, the first tab's pick returns to the newest" {
  set_time_limit(120s)
  first = open_studio()
  for slip in ["Cream", "Rust", "Sage"] { dab(first, slip) }
  pick(first, 2)
  second = open_studio()
  pick(second, 1)
  second.click("Sponge")
  wait(100ms)
  expect lines(first) == ["Rust, freehand", "[Sage, freehand]"]
}

fn add_wiggle(edit plate: Plate) {
  petals = Gesture { duration_ms: 3_000, radius: 0.4, depth: 0.1 }
  plate.add(petals.trail(kicked_wheel(1)), :cream, :broad)
}

test "a tab that slept through another's line doesn't erase it" {
  tab = open_studio()
  hold(tab, 0.3, 0.0)
  change_elsewhere(tab, add_wiggle, is_heard: false)
  hold(tab, -0.3, 0.0)
  expect tab.name_of(wheel()) == "Cobalt plate with 3 freehand lines"
}

test "no step that's taken on an old plate undoes or evens what another tab has added" {
  set_time_limit(240s)
  tab = open_studio()
  tab.click("Kick")
  zigzag(tab, [100; 12])
  tab.click("Sage plate")
  tab.click("Undo")
  change_elsewhere(tab, add_wiggle, is_heard: false)
  (step, ground) = each(
    (css(".choices .primary"), "Cobalt"),
    ("Undo", "Cobalt"),
    ("Redo", "Cobalt"),
    ("Iron plate", "Iron"),
  )

  tab.click(step)
  expect tab.name_of(wheel()) == "{ground} plate with 2 freehand lines"
}

test "a wipe or a firing of an old plate can be undone, with what another tab has added" {
  set_time_limit(120s)
  tab = open_studio()
  hold(tab, 0.3, 0.0)
  change_elsewhere(tab, add_wiggle, is_heard: false)
  if each(true, false) { tab.click("Wipe") } else { fire(tab) }
  tab.click("Undo")
  expect tab.name_of(wheel()) == "Cobalt plate with 2 freehand lines"
}

test "a plate that another tab has cleared isn't fired bare" {
  tab = open_studio()
  hold(tab, 0.3, 0.0)
  change_elsewhere(tab, it => it = Plate(:cobalt), is_heard: false)
  tab.click("Fire the plate")
  expect shelved(tab) == [] and tab.is_disabled("Fire the plate")
}

type Arrival = other_tab | unheard_tab | own_hand | undo | redo

test "turning down one offer doesn't turn down the next stroke's, however that arrives" {
  set_time_limit(240s)
  tab = open_studio()
  hold(tab, 0.3, 0.0)
  change_elsewhere(tab, add_wiggle)
  for arrival in Arrival.all {
    tab.click("Keep as drawn")
    match arrival {
      :other_tab => change_elsewhere(tab, add_wiggle)
      :unheard_tab => {
        change_elsewhere(tab, add_wiggle, is_heard: false)
        tab.click("Iron plate")
      }
      :own_hand => {
        tab.click("Kick")
        zigzag(tab, [100; 12])
      }
      :undo => tab.click("Undo")
      :redo => tab.click("Redo")
    }

    expect advice(tab)[0] == "Close the border?"
    wait(1s)
  }
}

test "E doesn't even a line after another tab has put one like it in its place" {
  tab = open_studio()
  lay_out(tab, "wiggle wiggle wiggle")
  pick(tab, 1)
  other = change_elsewhere(tab, it => it.sponge(0), is_heard: false)
  tab.press("e")
  expect lines(tab) == ["Ochre, freehand", "[Rust, freehand]"] and saved_plate(tab) == other
}

type Race = unheard | unheard_double_click | mid_press

test "no press lands on a line that another tab's change has put in the pick's place" {
  set_time_limit(240s)
  race = each(Race.all)
  tab = open_studio()
  for button in rework_buttons + ["Even to 11"] {
    lay_out(tab, (if button == "Even to 11" { "wiggle " } else { "border " }).repeat(4))
    tab.click("Broad nozzle")
    pick(tab, 2)
    if race == :mid_press {
      tab.point_at(button, 20.0, 10.0)
      tab.pointer_down()
    }

    // Without the oldest line, each position is now the next line's.
    other = change_elsewhere(tab, it => it.sponge(0), is_heard: race == :mid_press)
    match race {
      :unheard => tab.click(button)
      :unheard_double_click => tab.double_click(button)
      :mid_press => tab.pointer_up()
    }

    expect lines(tab).size == 3 and lines(tab)[2].starts_with("[Sage")
    expect saved_plate(tab) == other

    // Now that the new pick has been seen, the same button works.
    wait(1s)
    tab.click(button)
    expect saved_plate(tab) != other and saved_plate(tab).marks[..2] == other.marks[..2]
  }
}

test "slip still goes on when the browser has no room to save it" {
  tab = open_studio()
  tab.set_storage_full(true)
  hold(tab, 0.3, 0.0)
  hold(tab, -0.3, 0.0)
  expect tab.name_of(wheel()) == "Cobalt plate with 2 freehand lines"
}

test "lines that couldn't be saved aren't swapped for the last plate that was" {
  tab = open_studio()
  hold(tab, 0.0, 0.3)
  tab.set_storage_full(true)
  for x in [0.3, -0.3, 0.5] { hold(tab, x, 0.0) }
  tab.click("Undo")
  expect tab.name_of(wheel()) == "Cobalt plate with 3 freehand lines"
}

const unsaved = "Your changes couldn't be saved on this device."

const given_up =
  "Another tab changed the plate, so the changes that couldn't be saved here are gone."

fn saved_slips(tab: BrowserTab) -> List<Slip> { saved_plate(tab).marks.map(mark => mark.slip) }

test "a tab that had no room for its wiggle doesn't erase a second tab's dot" {
  set_time_limit(240s)
  first = open_studio()
  first.resize(1366, 800)
  dab(first, "Cream")
  leave_room(first, 2_000)
  kick_and_wiggle(first)
  stop_wheel(first)
  expect first.is_visible(unsaved)

  second = open_studio()
  dab(second, "Rust", x: -0.3)
  wait(2s)
  step = each("Undo", "Iron plate", "dot")
  if step == "dot" { dab(first, "Sage") } else if first.is_enabled(step) { first.click(step) }
  wait(100ms)

  var names: List<Text> = ["Cream, freehand", "[Rust, freehand]"]
  if step == "dot" {
    names = ["Cream, freehand", "Rust, freehand", "[Sage, freehand]"]
  }

  expect lines(second) == names
  second.reload()
  wait(100ms)
  expect lines(second) == names
  expect lines(first) == names and first.is_visible(given_up) and not first.is_visible(unsaved)
}

// Every way to change the plate.
type Step = trail | undo | redo | dip | even | recolor | sponge | partner | wipe | fire

fn take_step(tab: BrowserTab, step: Step) {
  match step {
    :trail => hold(tab, -0.3, 0.0)
    :undo => tab.press("ctrl+z")
    :redo => tab.press("ctrl+shift+z")
    :dip => tab.click("Iron plate")
    :even => tab.press("e")
    :recolor => tab.click("Recolor")
    :sponge => tab.click("Sponge")
    :partner => tab.click("Trace")
    :wipe => tab.click("Wipe")
    :fire => tab.click("Fire the plate")
  }

  wait(600ms)
  if tab.is_visible("Back to the wheel") { tab.press("escape") }
}

// The tab has a border, a wiggle and an unsaved sky dot, and is ready for this step.
fn run_short(tab: BrowserTab, step: Step) {
  lay_out(tab, "border wiggle")
  tab.set_storage_full(true)
  tab.click("Sky slip")
  for _ in 0..3 { hold(tab, 0.5, 0.0) }
  for _ in 0..2 { tab.press("ctrl+z") }
  tab.set_storage_full(false)
  pick(tab, if step == :partner { 1 } else { 2 })
  expect tab.is_visible(unsaved) and saved_slips(tab) == [:cream, :ochre] and lines(tab).size == 3
}

fn add_dot(edit plate: Plate, slip: Slip) {
  plate.add(Gesture { duration_ms: 16, radius: 0.3 }.trail(kicked_wheel(1)), slip, :fine)
}

test "after a failed save, no step erases a saved line that the tab hasn't shown" {
  set_time_limit(240s)
  tab = open_studio()
  for step in Step.all {
    run_short(tab, step)
    other = change_elsewhere(tab, it => add_dot(edit it, :rust), is_heard: false)
    take_step(tab, step)
    expect saved_plate(tab).marks.starts_with(other.marks)

    // The tab now shows what's saved, says what it lost, and can save again.
    expect lines(tab).size == saved_slips(tab).size and tab.is_visible(given_up)
    dab(tab, "Sage")
    expect saved_slips(tab).last() == :sage and saved_plate(tab).marks.starts_with(other.marks)
  }
}

test "a tab gives up its unsaved lines for another's save, says so once, and then follows it" {
  set_time_limit(120s)
  tab = open_studio()
  run_short(tab, :undo)
  tab.set_storage_full(each(false, true))
  change_elsewhere(tab, it => add_dot(edit it, :rust))
  expect lines(tab) == ["Cream, 11 waves", "Ochre, freehand", "[Rust, freehand]"]
  expect tab.is_disabled("Undo") and tab.is_disabled("Redo")

  // Nobody may be looking at this tab for a long while.
  wait(1h)
  other = change_elsewhere(tab, it => add_dot(edit it, :sage))
  expect lines(tab).last() == "[Sage, freehand]" and saved_plate(tab) == other
  expect tab.count(css(".toast"), showing: given_up) == 1
}

test "a tab keeps its unsaved lines while no other tab saves a plate, and saves them when it can" {
  set_time_limit(120s)
  tab = open_studio()
  run_short(tab, :dip)
  tab.store(:local, each("plate", "plates"), none)
  second = open_studio()
  take_step(tab, :dip)
  expect saved_slips(tab) == [:cream, :ochre, :sky] and lines(second).size == 3
  expect not tab.is_visible(given_up) and not tab.is_visible(unsaved)
}
