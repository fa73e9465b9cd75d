import test_tabs { BrowserTab, css, open_tab, wait }
import ../potter {
  advice, change_elsewhere, color, cream_round, dab, fire, is_cream, kick_and_wiggle, lay_out, line,
  lines, open_studio, pick, point, saved_plate, wheel,
}

with test_tabs

test "an older stroke can be picked, and has its offer until that's turned down or taken" {
  set_time_limit(180s)
  tab = open_studio()
  expect lines(tab) == [] and tab.is_visible("Each line that you trail is listed here.")
  kick_and_wiggle(tab)
  when_new = advice(tab)
  dab(tab, "Rust")
  tab.press("e")
  expect lines(tab) == ["Cream, freehand", "[Rust, freehand]"]
  expect advice(tab)[0] == "Left as drawn"

  pick(tab, 1)
  expect advice(tab) == when_new and tab.is_visible("Even to 11")
  for rows in [[2, 1], [1, 1]] {
    tab.click("Keep as drawn")
    tab.press("e")
    tab.click("Iron plate")
    expect advice(tab)[0] == "Kept as drawn"
    for row in rows { pick(tab, row) }
    expect tab.is_visible("Even to 11")
  }

  before = saved_plate(tab)
  tab.press("e")
  expect lines(tab) == ["[Cream, 11 waves]", "Rust, freehand"]
  expect advice(tab)[0] == "11 waves, and no seam" and saved_plate(tab).marks[1] == before.marks[1]
  tab.press("ctrl+z")
  expect lines(tab) == ["[Cream, freehand]", "Rust, freehand"] and saved_plate(tab) == before
}

test "a line can be picked by the keys or by touch, and a press on the plate still trails slip" {
  set_time_limit(120s)
  tab = open_studio()
  lay_out(tab, "wiggle ring ring")
  tab.press_in(line(3), "up")
  expect lines(tab) == ["Cream, freehand", "[Ochre, freehand]", "Rust, freehand"]
  tab.press("up")
  for key in ["space", "enter"] {
    tab.click("Keep as drawn")
    tab.press_in(line(1), key)
    expect tab.is_visible("Even to 11")
  }

  tab.tap(line(2))
  expect lines(tab) == ["Cream, freehand", "[Ochre, freehand]", "Rust, freehand"]
  dab(tab, "Sky")
  expect lines(tab) == ["Cream, freehand", "Ochre, freehand", "Rust, freehand", "[Sky, freehand]"]
}

test "a line that's picked stands out for a moment, even from under another on a still wheel" {
  tab = open_studio()
  for slip in ["Cream", "Rust"] { dab(tab, slip) }
  (dot, ground) = (color(tab, 0.3, 0.0), color(tab, -0.3, 0.0))
  expect not is_cream(tab, 0.3, 0.0)
  pick(tab, 1)
  wait(300ms)
  expect is_cream(tab, 0.3, 0.0) and color(tab, -0.3, 0.0).b < ground.b - 30
  wait(1s)
  expect color(tab, 0.3, 0.0) == dot and color(tab, -0.3, 0.0) == ground
}

test "a plate that's fired while a line stands out makes the same picture as one that isn't" {
  set_time_limit(120s)
  pictures = [true, false].map(is_picking => {
    tab = open_tab("/", browser: "{is_picking}")
    tab.set_frame_rate(10)
    lay_out(tab, "border ring")
    if is_picking { pick(tab, 1) }
    tab.press_in("Fire the plate", "enter")
    tab.press_in("Save a picture", "enter")
    wait(1s)
    tab.downloads()[0].body
  })

  expect pictures[0] == pictures[1]
}

type Upset = stroke | undo | redo | other_tab | reload | wipe | firing

test "the pick returns to the newest when a line comes or goes, but not for a dip" {
  set_time_limit(240s)
  tab = open_studio()
  lay_out(tab, "ring ring")
  for upset in Upset.all {
    pick(tab, 1)
    match upset {
      :stroke => dab(tab, "Sky")
      :undo => tab.click("Undo")
      :redo => tab.click("Redo")
      :other_tab => change_elsewhere(tab, it => it.ground = :iron)
      :reload => tab.reload()
      :wipe => for button in ["Wipe", "Undo"] { tab.click(button) }
      :firing => {
        fire(tab)
        tab.click("Undo")
      }
    }

    wait(100ms)
    expect lines(tab).last() == if upset == :undo { "[Ochre, freehand]" } else { "[Sky, freehand]" }
  }

  pick(tab, 1)
  for button in ["Sage plate", "Undo", "Redo"] { tab.click(button) }
  expect lines(tab)[0] == "[Cream, freehand]"
}

test "an evened line stays under a later one, both while it slides and afterward" {
  set_time_limit(120s)
  tab = open_studio()

  // The ring is in sky, since the gleam on a warmer slip would pass for cream.
  lay_out(tab, "wiggle dot dot dot ring")
  pick(tab, 1)
  tab.press("e")
  for time in [700ms, 2s] {
    wait(time)
    expect cream_round(tab, 0.79, 60).has(true) and not cream_round(tab, 0.7, 120).has(true)
  }
}

test "a stroke with no rhythm isn't evened, though the newest stroke has one" {
  tab = open_studio()
  lay_out(tab, "ring wiggle")
  before = saved_plate(tab)
  pick(tab, 1)
  tab.press("e")
  expect advice(tab)[0] == "All the way round" and saved_plate(tab) == before
}

fn is_in_list(tab: BrowserTab, row: Int) -> Bool {
  (list, box) = (tab.bounding_box(css("#lines")), tab.bounding_box(line(row)))
  list.y - 1.0 <= box.y and box.y + box.height <= list.y + list.height + 1.0
}

test "a list of 200 lines keeps the pick in view, without scrolling the page" {
  set_time_limit(240s)
  tab = open_studio()
  tab.resize(390, 700)
  lay_out(tab, "dot ".repeat(200))
  expect is_in_list(tab, 200) and not is_in_list(tab, 190)
  tab.press_in(line(200), "up")
  for _ in 0..9 { tab.press("up") }
  expect is_in_list(tab, 190) and not is_in_list(tab, 200)

  point(tab, 0.3, 0.0)
  before = tab.bounding_box(wheel())
  tab.pointer_down()
  tab.pointer_up()
  wait(100ms)
  expect is_in_list(tab, 201) and tab.bounding_box(wheel()) == before
}

test "at 1366 by 800 everything is in view, and on no screen does picking move the list" {
  set_time_limit(120s)
  tab = open_studio()
  lay_out(tab, "wiggle ring border dot dot dot dot dot")
  for (width, height) in [(360, 700), (844, 390), (1366, 800)] {
    tab.resize(width, height)
    var gaps = List<F64>()
    for row in [4, 3, 2, 1] {
      pick(tab, row)
      gaps.push(tab.bounding_box(css(".lines")).y - tab.bounding_box(css(".coach")).y)
    }

    expect gaps.all(gap => gap.is_near(gaps[0], 0.5))
    expect not tab.overflows_horizontally(css("html, .lines, #lines"))
  }

  boxes = tab.bounding_boxes(css("#wheel, .choices, .lines, .tools, .kiln"))
  expect boxes.size == 5 and boxes.all(box => box.y >= 0.0 and box.y + box.height <= 800.0)
  expect boxes.all(box => boxes.count(other => other.overlaps(box)) == 1)
}
