// Picking the spot for a region's label. While that's on, the easel sends its presses here and not
// to painting.stet, so nothing is painted. Escape and Cancel stop it, and so does choosing a tool,
// another region, another picture, the Raised view or Place for me.
import ../rules/brushes { Position }
import ../rules/grid { Point, RegionId }
import ./studio

const double_click_ms = 500.0

// A pointer that's down on the painting. The spot will be where it's lifted.
pub data Press { pointer: Int, position: Position }

// The region whose spot is being picked.
pub var region: RegionId? = none
pub var press: Press? = none

// When a pointer last picked a spot, in milliseconds on the events' clock. A pick can keep the page
// busy, so the time when a handler runs wouldn't do.
var picked_at: F64? = none

pub live is_on = @region is not none

pub fn start(id: RegionId) { (@region, @press) = (id, none) }

pub fn stop() { (@region, @press) = (none, none) }

task stop_for_another_region {
  restart on studio.selected?.id

  stop()
}

// A press at this time would be the second half of a double click that picked a spot.
pub fn is_too_soon(time: F64) -> Bool {
  @picked_at is some(picked) and time - picked <= double_click_ms
}

// A second finger is ignored while the first is down.
pub fn press_pointer(pointer: Int, position: Position) {
  if @press is some(held) and held.pointer != pointer { return }
  @press = Press { pointer, position }
}

pub fn move_pointer(pointer: Int, position: Position) {
  if edit @press is some(held) and held.pointer == pointer { held.position = position }
}

pub fn lift_pointer(pointer: Int, time: F64) {
  if @press?.pointer != pointer { return }
  lifted = @press.take() else return
  if try_pick(lifted.position.cell()) { @picked_at = time }
}

pub fn interrupt(pointer: Int) {
  if @press?.pointer == pointer { drop_press() }
}

// Picking goes on, so she can press again.
pub fn drop_press() { @press = none }

// The keys are ignored while a pointer is down.
pub fn pick_by_key(position: Position) {
  if @press is none { _ = try_pick(position.cell()) }
}

// Returns false if the spot misses the sheet, and then she can try again.
fn try_pick(spot: Point) -> Bool {
  id = @region else return false
  if not studio.current.paint.covers(spot.x, spot.y) { return false }
  studio.change(it => it.set_spot(id, spot))
  stop()
  true
}
