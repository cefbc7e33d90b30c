// The grid that the educator paints on, with a pointer or with the keys.
import colors
import ../drawing/detail_ink
import ../drawing/drawing
import ../drawing/outlines
import ../rules/brushes { Position }
import ../rules/details { Detail }
import ../rules/grid { Point, RegionId, cell_length }
import ../rules/picture { Region }
import ../rules/plates { Needs }
import ../state/painting { Gesture }
import ../state/picking
import ../state/studio

const scale = F64(cell_length)

live paint = studio.current.paint
live bounds = drawing.page_for(@paint)

live lost_outline = outline_of_all(studio.made.lost)
  + outline_of_all(studio.made.necks)
  + outline_of_all(studio.made.slits)
  + outlines.stepped(studio.made.faults, grid.marked)

live middle = Position { x: F64(@paint.width) / 2.0, y: F64(@paint.height) / 2.0 }

var cursor: Position? = none

pub view Easel() {
  // If the easel was hidden in the middle of a stroke, it never heard that stroke end.
  task drop_old_stroke { painting.cancel() }

  <svg
    id="easel"
    viewBox={drawing.view_box(@bounds)}
    role="application"
    aria-label={
      if picking.is_on {
        "The painting. Arrow keys move, Space picks the label's spot, and Escape cancels."
      } else {
        "The painting. Arrow keys move, and Space starts and ends a stroke."
      }
    }
    tabindex="0"
    on.pointerdown={press_pointer(event)}
    on.pointermove={move_pointer(event)}
    on.pointerup={lift_pointer(event)}
    on.pointercancel={interrupt_pointer(event)}
    on.pointerleave={@cursor = none}
    on.keydown={press_key(event)}
    on.blur={painting.interrupt(:keyboard)}
  >
    for region in studio.current.regions { <Paint region={region}/> }
    <GridLines/>
    for detail in studio.current.details { <Drawn detail={detail}/> }
    <path class="lost" fill="#e5262b" d={@lost_outline}/>
    if studio.selected?.spot is some(spot) { <SpotMark spot={spot}/> }
    if picking.region is some(id) {
      <PlateOutline id={id}/>
    } else {
      if painting.gesture is some(gesture) { <WetPaint gesture={gesture}/> }
      if @cursor is some(cursor) { <Cursor position={cursor}/> }
    }
  </svg>
}

fn outline_of_all(cells: grid.Grid) -> Text {
  List.filled_by(grid.max_regions, i => outlines.stepped(cells, i + 1)).join("")
}

fn position_of(event: PointerEvent) -> Position {
  Position {
    x: (F64(@bounds.left) + event.x / event.width * F64(@bounds.right - @bounds.left)) / scale,
    y: (F64(@bounds.top) + event.y / event.height * F64(@bounds.bottom - @bounds.top)) / scale,
  }
}

fn press_pointer(event: PointerEvent) {
  if event.button != 0 or picking.is_too_soon(event.time_stamp) { return }
  if picking.is_on {
    picking.press_pointer(event.id, position_of(event))
  } else {
    painting.begin(:pointer(event.id), position_of(event))
  }
}

// This and the next two tell both, since each ignores a pointer whose press it wasn't sent.
fn move_pointer(event: PointerEvent) {
  position = position_of(event)
  @cursor = position
  picking.move_pointer(event.id, position)
  painting.extend(:pointer(event.id), position)
}

fn lift_pointer(event: PointerEvent) {
  picking.lift_pointer(event.id, event.time_stamp)
  painting.finish(:pointer(event.id))
}

fn interrupt_pointer(event: PointerEvent) {
  picking.interrupt(event.id)
  painting.interrupt(:pointer(event.id))
}

fn press_key(event: KeyEvent) {
  step = if event.shift { 8.0 } else { 1.0 }
  match event.key {
    "ArrowLeft" => nudge(-step, 0.0)
    "ArrowRight" => nudge(step, 0.0)
    "ArrowUp" => nudge(0.0, -step)
    "ArrowDown" => nudge(0.0, step)
    " " | "Enter" => if not event.repeat { press_space() }
    "Escape" => painting.cancel()
    else => return
  }

  event.prevent_default()
}

fn nudge(right: F64, down: F64) {
  position = nudged(right, down)
  @cursor = position
  painting.extend(:keyboard, position)
}

fn press_space() {
  position = nudged(0.0, 0.0)
  @cursor = position
  if picking.is_on { picking.pick_by_key(position) } else { toggle_stroke(position) }
}

fn toggle_stroke(position: Position) {
  is_starting = painting.gesture is none
  if is_starting { painting.begin(:keyboard, position) }
  if not is_starting or painting.tool == :fill { painting.finish(:keyboard) }
}

// The keys start from the middle of the grid, and stay on it. Their stroke goes on from its own
// end, wherever a pointer has moved the cursor since.
fn nudged(right: F64, down: F64) -> Position {
  (width, height) = (F64(@paint.width), F64(@paint.height))
  end = if painting.gesture is some(active) and active.source == :keyboard {
    active.path.last()
  } else {
    @cursor
  }

  from = end else @middle
  Position {
    x: (from.x + right).clamp(0.0, width - 0.5),
    y: (from.y + down).clamp(0.0, height - 0.5),
  }
}

view Paint(region: Region) {
  live id = region.id
  live outline = outlines.stepped(@paint, @id)

  <path data-region={@id} d={@outline} fill="{region.tint()}"/>
}

// A white rim shows it up on dark paint.
view Drawn(detail: Detail) {
  live strokes = detail_ink.strokes(detail, @paint, studio.current.readers.feature)

  <g class="drawn" data-detail={detail.id}>
    for i, stroke in @strokes key i {
      <path class="rim" d={stroke.path} stroke-width={stroke.width + 10}/>
      <path class="ink" d={stroke.path} stroke-width={stroke.width}/>
    }
  </g>
}

view GridLines() {
  <pattern id="cells" width={cell_length} height={cell_length} patternUnits="userSpaceOnUse">
    <path class="grid-line" d="M{cell_length} 0H0V{cell_length}"/>
  </pattern>
  <rect
    class="grid"
    width={@paint.width * cell_length}
    height={@paint.height * cell_length}
    fill="url(#cells)"
  />
}

// The stroke so far. Its first point is there twice, so that a dab shows.
view WetPaint(gesture: Gesture) {
  live corners =
    (gesture.path[..1] + gesture.path).map(it => "{it.x * scale},{it.y * scale}").join(" ")
  live tint = if gesture.target is :region(region) {
    region.tint()
  } else {
    colors.rgb(255, 255, 255)
  }

  match gesture.tool {
    :brush | :eraser => <polyline
      class="wet"
      points={@corners}
      stroke="{@tint}"
      stroke-width={gesture.width * cell_length}
    />
    :shape => <polygon class="wet" points={@corners} fill="{@tint}"/>
    :line => <polyline class="wet" points={@corners} stroke="#222" stroke-width={cell_length}/>
    :fill => {}
  }
}

view SpotMark(spot: Point) {
  live center = brushes.middle_of(spot)

  <g id="spot" transform="translate({@center.x * scale} {@center.y * scale})">
    <circle class="halo" r="24"/>
    <circle r="24"/>
    <circle class="dot" r="8"/>
  </g>
}

// The plate that a region's label would have on the cell that's about to be picked.
view PlateOutline(id: RegionId) {
  live number = studio.made.sheet.number_for(id, studio.current.regions.map(it => it.id))
  live aim = (picking.press?.position else @cursor else @middle).cell()
  live plate = Needs(@number, studio.current.readers).plate_on(@aim)

  if @paint.covers(@aim.x, @aim.y) {
    <g id="plate" transform="scale({cell_length})">
      <rect
        x={@plate.left}
        y={@plate.top}
        width={@plate.right - @plate.left}
        height={@plate.bottom - @plate.top}
      />
      <rect class="aim" x={@aim.x} y={@aim.y} width="1" height="1"/>
    </g>
  }
}

view Cursor(position: Position) {
  live radius = if painting.tool is :brush | :eraser {
    painting.brush_width * cell_length / 2
  } else {
    cell_length
  }

  <circle class="cursor halo" cx={position.x * scale} cy={position.y * scale} r={@radius}/>
  <circle class="cursor" cx={position.x * scale} cy={position.y * scale} r={@radius}/>
}
