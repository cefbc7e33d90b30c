// The tool in hand, and the stroke that's being made. Nothing is painted until a stroke ends.
import widgets/toasts
import ../rules/brushes { Position }
import ../rules/details { DetailId }
import ../rules/grid { Point, bare }
import ../rules/picture { Region }
import ../rules/pieces
import ./picking
import ./studio

pub table Tool | label: Str | shortcut: Str | hint: Str {
  brush        | "Brush"    | "b"           | "Drag to paint"
  shape        | "Shape"    | "s"           | "Draw round"
  fill         | "Fill"     | "f"           | "Click to fill with"
  line         | "Line"     | "l"           | "Drag to draw"
  eraser       | "Eraser"   | "e"           | "Drag to leave smooth paper"
}

// What the eraser takes away.
pub table Layer | label: Str {
  paint         | "Paint"
  lines         | "Lines"
}

// In cells.
pub type BrushWidth = Int where 2 <= it <= 24

pub type Source = pointer(Int) | keyboard

// What a stroke is made with, or made to.
pub type Target = region(Region) | bare_paper | detail(DetailId) | new_detail

// It keeps the tool that it began with. A straight one's path has just its ends.
pub data Gesture {
  source: Source,
  tool: Tool,
  width: BrushWidth,
  is_straight: Bool,
  target: Target,
  path: List<Position>,
}

pub var tool = Tool.brush
pub var brush_width: BrushWidth = 10
pub var is_straight = false
pub var erased_layer = Layer.paint
pub var gesture: Gesture? = none

pub live is_on_details = @tool == :line or (@tool == :eraser and @erased_layer == :lines)

pub fn choose_tool(chosen: Tool) {
  picking.stop()
  @tool = chosen
}

pub fn set_brush_width(width: BrushWidth) { @brush_width = width }

pub fn set_straight(is_on: Bool) { @is_straight = is_on }

pub fn choose_erased_layer(layer: Layer) { @erased_layer = layer }

// A second finger is ignored while the first is down.
pub fn begin(source: Source, position: Position) {
  if @gesture is some(active) and active.source != source and active.source != :keyboard { return }
  target = chosen_target() else {
    toasts.show(
      if @is_on_details {
        "There are no lines to rub out."
      } else {
        "Add a region first, and then paint it."
      }
    )
    return
  }

  @gesture = Gesture {
    source,
    tool: @tool,
    width: @brush_width,
    is_straight: @tool == :line and @is_straight,
    target,
    path: [position],
  }
}

fn chosen_target() -> Target? {
  if not @is_on_details {
    return if @tool == :eraser { :bare_paper } else { :region(try studio.selected) }
  }

  if studio.selected_detail is some(detail) { return :detail(detail.id) }
  if @tool == :line { :new_detail } else { none }
}

pub fn extend(source: Source, position: Position) {
  if edit @gesture is some(active) and active.source == source {
    if active.is_straight { active.path.truncate(1) }
    active.path.push(position)
  }
}

pub fn finish(source: Source) {
  if @gesture?.source != source { return }
  done = @gesture.take() else return
  covered = cells_of(done)
  if done.tool == :shape and covered.is_empty() { toasts.show("Drag all the way round the shape.") }
  match done.target {
    :region(region) => studio.change(it => it.paint_cells(covered, region.id))
    :bare_paper => studio.change(it => it.paint_cells(covered, bare))
    :detail(id) if done.tool == :eraser => studio.change(it => it.rub_out(id, covered))
    :detail(id) => studio.change(it => it.draw(id, done.path))
    :new_detail => studio.draw_new_detail(done.path)
  }
}

pub fn interrupt(source: Source) {
  if @gesture?.source == source { cancel() }
}

pub fn cancel() { @gesture = none }

// A line covers nothing, since it leaves the paint and the other lines as they are.
fn cells_of(done: Gesture) -> List<Point> {
  match done.tool {
    :brush | :eraser => brushes.along(done.path, F64(done.width))
    :shape => brushes.inside(done.path)
    :fill => pieces.piece_at(studio.current.paint, done.path[0].cell())
    :line => []
  }
}
