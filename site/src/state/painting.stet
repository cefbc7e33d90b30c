// The tool in hand, and the stroke that's being made. Nothing is painted until a stroke ends.
import widgets/toasts
import ../rules/brushes { Position }
import ../rules/details { DetailId }
import ../rules/grid { Point, RegionId, bare }
import ../rules/picture { Region }
import ../rules/pieces
import ./studio

pub table Tool | label: Str | shortcut: Str | hint: Str {
  brush        | "Brush"    | "b"           | "Drag to paint"
  shape        | "Shape"    | "s"           | "Draw round"
  fill         | "Fill"     | "f"           | "Click to fill with"
  line         | "Line"     | "l"           | "Drag to draw"
  eraser       | "Eraser"   | "e"           | "Drag to leave smooth paper"
}

// What the eraser takes away.
pub table Layer | label: Str {
  paint         | "Paint"
  lines         | "Lines"
}

// In cells.
pub type BrushWidth = Int where 2 <= it <= 24

pub type Source = pointer(Int) | keyboard

// What a stroke is made with, or made to.
pub type Target = region(Region) | bare_paper | detail(DetailId) | new_detail | label(RegionId)

// It keeps the tool that it began with. A straight one's path has just its ends.
pub data Gesture {
  source: Source,
  tool: Tool,
  width: BrushWidth,
  is_straight: Bool,
  target: Target,
  path: List<Position>,
}

pub var tool = Tool.brush
pub var brush_width: BrushWidth = 10
pub var is_straight = false
pub var erased_layer = Layer.paint
pub var gesture: Gesture? = none

// While this is on, the next stroke paints nothing, and ends on the spot for the selected region's
// label.
pub var is_picking = false

// When a pointer last picked a spot, in milliseconds on the events' clock. A pick can keep the page
// busy, so the time when a handler runs wouldn't do.
var picked_at: F64? = none

const double_click_ms = 500.0

pub live is_on_details = @tool == :line or (@tool == :eraser and @erased_layer == :lines)

pub fn choose_tool(chosen: Tool) {
  stop_picking()
  @tool = chosen
}

pub fn start_picking() {
  cancel()
  @is_picking = true
}

pub fn stop_picking() {
  if @is_picking { cancel() }
  @is_picking = false
}

task stop_picking_for_another_region {
  restart on studio.selected?.id

  stop_picking()
}

pub fn set_brush_width(width: BrushWidth) { @brush_width = width }

pub fn set_straight(is_on: Bool) { @is_straight = is_on }

pub fn choose_erased_layer(layer: Layer) { @erased_layer = layer }

// The second half of a double click that picked a spot does nothing.
pub fn press_pointer(id: Int, position: Position, time: F64) {
  if @picked_at is some(picked) and time - picked <= double_click_ms { return }
  begin(:pointer(id), position)
}

pub fn lift_pointer(id: Int, time: F64) {
  was_picking = @is_picking
  finish(:pointer(id))
  if was_picking and not @is_picking { @picked_at = time }
}

// A second finger is ignored while the first is down.
pub fn begin(source: Source, position: Position) {
  if @gesture is some(active) and active.source != source and active.source != :keyboard { return }
  target = chosen_target() else {
    toasts.show(
      if @is_on_details {
        "There are no lines to rub out."
      } else {
        "Add a region first, and then paint it."
      }
    )
    return
  }

  @gesture = Gesture {
    source,
    tool: @tool,
    width: @brush_width,
    is_straight: @tool == :line and @is_straight,
    target,
    path: [position],
  }
}

fn chosen_target() -> Target? {
  if @is_picking { return :label(try studio.selected?.id) }
  if not @is_on_details {
    return if @tool == :eraser { :bare_paper } else { :region(try studio.selected) }
  }

  if studio.selected_detail is some(detail) { return :detail(detail.id) }
  if @tool == :line { :new_detail } else { none }
}

pub fn extend(source: Source, position: Position) {
  if edit @gesture is some(active) and active.source == source {
    if active.is_straight { active.path.truncate(1) }
    active.path.push(position)
  }
}

pub fn finish(source: Source) {
  if @gesture?.source != source { return }
  done = @gesture.take() else return
  covered = cells_of(done)
  if done.tool == :shape and covered.is_empty() { toasts.show("Drag all the way round the shape.") }
  match done.target {
    :region(region) => studio.change(it => it.paint_cells(covered, region.id))
    :bare_paper => studio.change(it => it.paint_cells(covered, bare))
    :detail(id) if done.tool == :eraser => studio.change(it => it.rub_out(id, covered))
    :detail(id) => studio.change(it => it.draw(id, done.path))
    :new_detail => studio.draw_new_detail(done.path)
    :label(id) => pick(id, covered[0])
  }
}

// After a click that misses the sheet, she can try again.
fn pick(id: RegionId, spot: Point) {
  if not studio.current.paint.covers(spot.x, spot.y) { return }
  studio.change(it => it.set_spot(id, spot))
  stop_picking()
}

pub fn interrupt(source: Source) {
  if @gesture?.source == source { cancel() }
}

pub fn cancel() { @gesture = none }

// A line covers nothing, since it leaves the paint and the other lines as they are. A pick
// covers just the cell where it ends, whichever tool is in hand.
fn cells_of(done: Gesture) -> List<Point> {
  if done.target is :label(_) { return [done.path[done.path.size - 1].cell()] }
  match done.tool {
    :brush | :eraser => brushes.along(done.path, F64(done.width))
    :shape => brushes.inside(done.path)
    :fill => pieces.piece_at(studio.current.paint, done.path[0].cell())
    :line => []
  }
}
