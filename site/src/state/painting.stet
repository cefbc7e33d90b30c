// The tool in hand, and the stroke that's being made. Nothing is painted until a stroke ends.
import widgets/toasts
import ../rules/brushes { Spot }
import ../rules/grid { Point, bare }
import ../rules/picture { Region }
import ../rules/pieces
import ./studio

pub table Tool | label: Str | shortcut: Str | hint: Str {
  brush        | "Brush"    | "b"           | "Drag to paint"
  shape        | "Shape"    | "s"           | "Draw round"
  fill         | "Fill"     | "f"           | "Click to fill with"
  eraser       | "Eraser"   | "e"           | "Drag to leave smooth paper"
}

// In cells.
pub type BrushWidth = Int where 2 <= it <= 24

pub type Source = pointer(Int) | keyboard

// It keeps the tool that it began with. It has no region if it's erasing.
pub data Gesture {
  source: Source,
  tool: Tool,
  width: BrushWidth,
  region: Region?,
  path: List<Spot>,
}

pub var tool = Tool.brush
pub var brush_width: BrushWidth = 10
pub var gesture: Gesture? = none

pub fn choose_tool(chosen: Tool) { @tool = chosen }

pub fn set_brush_width(width: BrushWidth) { @brush_width = width }

// A second finger is ignored while the first is down.
pub fn begin(source: Source, spot: Spot) {
  if @gesture is some(active) and active.source != source and active.source != :keyboard { return }
  if @tool != :eraser and studio.selected is none {
    toasts.show("Add a region first, and then paint it.")
    return
  }

  region = if @tool == :eraser { none } else { studio.selected }
  @gesture = Gesture { source, tool: @tool, width: @brush_width, region, path: [spot] }
}

pub fn extend(source: Source, spot: Spot) {
  if edit @gesture is some(active) and active.source == source { active.path.push(spot) }
}

pub fn finish(source: Source) {
  if @gesture?.source != source { return }
  done = @gesture.take() else return
  covered = cells_of(done)
  if done.tool == :shape and covered.is_empty() { toasts.show("Drag all the way round the shape.") }
  studio.change(it => it.paint_cells(covered, done.region?.id else bare))
}

pub fn interrupt(source: Source) {
  if @gesture?.source == source { cancel() }
}

pub fn cancel() { @gesture = none }

fn cells_of(done: Gesture) -> List<Point> {
  match done.tool {
    :brush | :eraser => brushes.along(done.path, F64(done.width))
    :shape => brushes.inside(done.path)
    :fill => pieces.piece_at(studio.current.paint, done.path[0].cell())
  }
}
