// The picture that's open, its history, and the master that follows from it.
import storage
import extra/undo
import widgets/toasts
import ../drawing/drawing
import ../rules/brushes { Position }
import ../rules/details { Detail, DetailId }
import ../rules/grid { RegionId }
import ../rules/master
import ../rules/picture { Picture, Region }
import ../samples/great_wave

const undo_steps = 100

// Only the :unsent area outlasts a crash. A browser that has nothing there yet may have a picture
// in the local area, from an earlier version of the page.
live earlier = storage.slot("picture", great_wave.paint())

live saved =
  storage.slot("picture", @earlier.value, area: :unsent, on.outside_change: forget_history())

var history = undo.History<Picture>.new(max_steps: undo_steps)

// The field that made the latest change, if one did.
var last_field: Text? = none
var chosen_id: RegionId? = none
var chosen_detail_id: DetailId? = none

pub live current = @saved.value
pub live can_undo = @history.can_undo()
pub live can_redo = @history.can_redo()

// The region that's being painted. Undo can take the chosen one away.
pub live selected: Region? = match @current.regions.first_where(it => it.id == @chosen_id) {
  some(region) => region
  none => @current.regions.first()
}

// The same goes for the detail that's being drawn.
pub live selected_detail: Detail? = match @current.details.first_where(
  it => it.id == @chosen_detail_id
) {
  some(detail) => detail
  none => @current.details.first()
}

// The plan has none of the picture's words, so typing doesn't make the master again.
live plan = @current.plan()
pub live made = master.make(@plan)
pub live master_page = drawing.of_master(@made, @plan.readers)

task report_unreadable {
  run while @saved.is_unreadable or (@saved.found is none and @earlier.is_unreadable)

  toasts.show(
    "Your saved picture couldn't be read, so this is the example.",
    kind: :error,
    duration: 0s,
  )
}

// A tab that has been asleep may not have heard of the newest saved picture.
pub fn catch_up() { @saved.read_again() }

// Saves a change as one step. Several in a row from the same `field` are undone together. It's made
// to the newest saved picture, since a tab that has been asleep may not have heard of that.
pub fn change(make_change: pure fn(edit Picture), field: Text? = none) {
  shown = copy @current
  before = @saved.change(it => {
    newest = copy it
    make_change(edit it)
    newest
  })

  if before != shown { forget_history() }
  if before == @current { return }
  if field is none or field != @last_field { @history.record(before) }
  @last_field = field
}

pub fn change_region(id: RegionId, make_change: pure fn(edit Region), field: Str) {
  change(it => {
    var region = it.region(id) else return
    make_change(edit region)
    it.update_region(region)
  }, field: "{field} {id}")
}

pub fn change_detail(id: DetailId, make_change: pure fn(edit Detail), field: Str) {
  change(it => {
    var detail = it.detail(id) else return
    make_change(edit detail)
    it.update_detail(detail)
  }, field: "detail {field} {id}")
}

pub fn step_back() {
  var restored = copy @current
  if @history.undo(edit restored) { restore(restored) }
}

pub fn step_forward() {
  var restored = copy @current
  if @history.redo(edit restored) { restore(restored) }
}

// Does nothing if another tab has changed the picture.
fn restore(restored: Picture) {
  shown = copy @current
  @saved.change(it => if it == shown { it = copy restored })
  if @current != restored { forget_history() }
  @last_field = none
}

// Otherwise Undo would erase what another tab has done.
fn forget_history() {
  @history.clear()
  @last_field = none
}

pub fn select(id: RegionId) { @chosen_id = id }

pub fn add_region() {
  change(it => { _ = it.add_region() })
  @chosen_id = @current.regions.last()?.id
}

pub fn select_detail(id: DetailId) { @chosen_detail_id = id }

pub fn add_detail() {
  change(it => { _ = it.add_detail() })
  @chosen_detail_id = @current.details.last()?.id
}

// This is one step to undo, and adds nothing if the stroke missed the sheet.
pub fn draw_new_detail(path: [Position]) {
  change(it => {
    id = it.add_detail() else return
    it.draw(id, path)
    if it.detail(id)?.is_drawn() == false { it.remove_detail(id) }
  })

  @chosen_detail_id = @current.details.last()?.id
}
