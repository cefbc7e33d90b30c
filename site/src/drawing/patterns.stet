// Draws each texture as plain strokes, which stay sharp in any printer or drawing program. Lengths
// are in tenths of a millimeter.
import ../rules/grid { Block }
import ../rules/lettering { Stroke, dab }
import ../rules/textures { Texture }

// Covers at least `bounds`, which is measured on the paper.
pub fn cover(texture: Texture, bounds: Block) -> Stroke {
  (width, height) = (bounds.right - bounds.left, bounds.bottom - bounds.top)
  (path, weight) = match texture {
    :fine_dots => (scatter(bounds, 30, dab), 10)
    :large_dots => (scatter(bounds, 58, dab), 30)
    :rings => (scatter(bounds, 76, "a22 22 0 0 0 44 0a22 22 0 0 0 -44 0"), 8)
    :level_lines => (rows(bounds, 40, "h{width}"), 10)
    :upright_lines => (columns(bounds, 40, "v{height}"), 10)
    :slanted_lines =>
      (columns(Block { ..bounds, right: bounds.right + height }, 50, "l-{height} {height}"), 10)
    :mesh => (rows(bounds, 42, "h{width}") + columns(bounds, 42, "v{height}"), 7)
    :waves => (rows(bounds, 50, "q25 -28 50 0t50 0".repeat(width.ceil_div(100))), 11)
    :zigzags => (rows(bounds, 54, "l30 -28l30 28".repeat(width.ceil_div(60))), 9)
    :solid => ("M{bounds.left} {bounds.center().y}h{width}", height + 2)
  }

  Stroke { path, width: weight }
}

fn rows(bounds: Block, pitch: Int, line: Str) -> Text {
  steps(bounds.top, bounds.bottom, pitch).map(y => "M{bounds.left} {y}{line}").join("")
}

fn columns(bounds: Block, pitch: Int, line: Str) -> Text {
  steps(bounds.left, bounds.right, pitch).map(x => "M{x} {bounds.top}{line}").join("")
}

// Every other row is offset, so that dots don't line up as braille does.
fn scatter(bounds: Block, pitch: Int, mark: Str) -> Text {
  var path = ""
  for row, y in steps(bounds.top, bounds.bottom, pitch * 7 / 8) {
    for x in steps(bounds.left - row % 2 * pitch / 2, bounds.right, pitch) {
      path.add("M{x} {y}{mark}")
    }
  }

  path
}

// Evenly spaced positions, of which the last is at `to` or past it.
fn steps(from: Int, to: Int, pitch: Int) -> List<Int> {
  List.filled_by((to - from).ceil_div(pitch) + 1, i => from + i * pitch)
}

test "no two textures are drawn the same" {
  expect Set.of(Texture.all.map(it => cover(it, grid.square(0, 0, 200)).path)).size
    == Texture.all.size
}

expect cover(:level_lines, grid.block_at(10, 20, 100, 70)).path == "M10 20h100M10 60h100M10 100h100"
