// The fired pieces, which the browser keeps.
import page
import storage
import widgets/dialog
import ../rules/materials { Glaze }
import ../rules/piece { Piece }
import ../rules/samples { make_samples }
import ./decoration
import ./saving
import ./studio

pub data Viewing { id: Text, is_from_kiln: Bool }

live records = storage.records<Piece>("shelf")
live samples = Map.of(make_samples(), sample => (sample.title(), sample))

live newest_first = @records.all.keys().sorted_by(id => -(@records.all.get(id)?.number else 0))
pub live ids = @newest_first + @samples.keys()

pub var glaze = Glaze.clear
pub var viewing: Viewing? = none

// The next number isn't known until the shelf has loaded.
pub live can_fire = not decoration.is_bare and not @records.is_loading

pub fn piece(id: Str) -> Piece? {
  if is_own(id) { @records.all.get(id) } else { @samples.get(id) }
}

pub fn is_own(id: Str) -> Bool { @records.all.has(id) }

pub fn choose_glaze(chosen: Glaze) { @glaze = chosen }

pub action fire() {
  restart if running

  claim never uses decoration.wipe except [clear_wheel]

  // If the plate that was on show has just been given up, nobody has seen the one in its place.
  gave_way = saving.catch_up()
  if gave_way { return }

  studio.finish_stroke()
  design = decoration.plate
  if not @can_fire { return }

  number = (@records.all.map((_, fired) => fired.number).max() else 0) + 1
  id = page.uuid()
  @records.set(id, Piece { number, glaze: @glaze, plate: design })
  @viewing = Viewing { id, is_from_kiln: true }
  await until @records.is_saved

  // Anything may have happened in the meantime.
  saving.catch_up()
  if decoration.plate == design and @records.is_saved and is_own(id) { clear_wheel(id) }
}

// This is a wipe, so that Undo brings the design back to try under another glaze.
fn clear_wheel(id: Str) {
  // A design leaves the wheel only once the shelf has it safe.
  proved require @records.is_saved and @records.all.has(id)

  decoration.wipe()
}

pub fn take_down(id: Str) { @viewing = Viewing { id, is_from_kiln: false } }
pub fn put_back() { @viewing = none }

pub action ask_to_remove(id: Text) {
  skip if running

  is_sure = await dialog.confirm(
    "Remove this plate for good?",
    accept: "Remove it",
    decline: "Keep it",
    is_destructive: true,
  )

  if is_sure {
    // A firing that found no room is still waiting, and would clear the wheel if this made some.
    fire.stop()
    @records.remove(id)
    put_back()
  }
}
