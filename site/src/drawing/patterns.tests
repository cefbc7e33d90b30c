import ../rules/brushes { Position }

type Length = Int where patch <= it <= 420

// The sparsest texture, which is rings, repeats every 7.6 mm.
const patch = 90

test "a texture has ink and smooth paper all over its block, and solid is all ink" (
  width: Length,
  height: Length,
) {
  bounds = grid.block_at(150, 300, width, height)
  for texture in Texture.all {
    fill = cover(texture, bounds)
    lines = lines_of(fill.path)
    for left in [bounds.left, bounds.center().x - patch / 2, bounds.right - patch] {
      for top in [bounds.top, bounds.bottom - patch] {
        near = lines.filter(
          line => is_on(line, left + patch / 2, top + patch / 2, 2 * patch + fill.width)
        )

        // The samples are closer together than the thinnest line is wide.
        inked = List
          .filled_by(18 * 18, i => (left + i % 18 * 5, top + i / 18 * 5))
          .count(((x, y)) => near.any(line => is_on(line, x, y, fill.width)))
        if texture == :solid { expect inked == 18 * 18 } else { expect 0 < inked <= 18 * 18 / 2 }
      }
    }
  }
}

fn is_on(line: (Position, Position), x: Int, y: Int, width: Int) -> Bool {
  brushes.distance_to_segment(Position { x: F64(x), y: F64(y) }, line.0, line.1) <= F64(width) / 2.0
}

// Takes each curve of a texture's path as a straight line between its ends.
fn lines_of(path: Str) -> List<(Position, Position)> {
  var spaced = path.replace("M", ";M ")
  for command in ["h", "v", "l", "q", "t", "a"] { spaced = spaced.replace(command, ";{command} ") }
  var lines = List<(Position, Position)>(), pen = Position { x: 0.0, y: 0.0 }
  for step in spaced.split(';').list()[1..] {
    numbers = step.words().list().filter_map(word => word.to_float())
    (x, y) = match step[0] {
      'h' => (numbers[0], 0.0)
      'v' => (0.0, numbers[0])
      else => (numbers[numbers.size - 2], numbers[numbers.size - 1])
    }

    next = if step[0] == 'M' { Position { x, y } } else { Position { x: pen.x + x, y: pen.y + y } }
    if step[0] != 'M' { lines.push((pen, next)) }
    pen = next
  }

  lines
}
