// Paints a sample picture from outlines.
import ../rules/brushes { Position }
import ../rules/details { Detail }
import ../rules/grid { RegionId }
import ../rules/picture { Caption, Color, Format, Picture, Region }

// Each shape is a list of positions on the grid, such as "3,4 10,4* 8,9". Its outline curves past
// them, except that it turns sharply at those with a star. `stop` is its place in the tour.
pub data Layer { name: Str, color: Color, story: Str, stop: Int, shapes: List<Str> }

// The layers go from the back of the picture to the front.
pub fn paint(format: Format, caption: Caption, layers: [Layer]) -> Picture {
  var made = Picture(format), stops = List<(Int, RegionId)>()
  made.caption = caption
  for layer in layers {
    id = made.add_region() else panic("a sample has too many layers")
    made.update_region(Region { id, name: layer.name, color: layer.color, story: layer.story })
    stops.push((layer.stop, id))
    for shape in layer.shapes {
      made.paint_cells(brushes.inside(softened(softened(softened(corners_of(shape))))), id)
    }
  }

  for position, (_, id) in stops.sorted() { made.move_region(id, position) }
  made
}

// Each stroke is a list of positions, which it goes through. One that has just one is a dot.
pub data Sketch { name: Str, story: Str, strokes: List<Str> }

pub fn draw(edit made: Picture, sketch: Sketch) {
  id = made.add_detail() else panic("a sample has too many details")
  made.update_detail(Detail { id, name: sketch.name, story: sketch.story })
  for stroke in sketch.strokes { made.draw(id, corners_of(stroke)) }
}

fn corners_of(shape: Str) -> List<Position> {
  var corners = List<Position>()
  for word in shape.words() {
    (x, some(y)) =
      (word.strip_suffix("*") else word).cut(',') else panic("a position needs a comma")
    corner = Position { x: x.to_float() else panic("bad x"), y: y.to_float() else panic("bad y") }

    // A corner that's there twice survives softening.
    corners.grow_by(if word.ends_with("*") { 2 } else { 1 }, corner)
  }

  corners
}

// Chaikin's method, which cuts each corner a quarter of the way along its sides.
fn softened(corners: [Position]) -> List<Position> {
  var cut = List<Position>()
  for i, from in corners {
    to = corners[(i + 1) % corners.size]
    for share in [0.25, 0.75] {
      cut.push(Position {
        x: from.x + share * (to.x - from.x),
        y: from.y + share * (to.y - from.y),
      })
    }
  }

  cut
}
