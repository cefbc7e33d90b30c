// Measures an outline from its path alone, in tenths of a millimeter.
import ../rules/brushes { Position }

// A short piece of an outline, which starts `along` from the start of its loop.
type Edge { from: Position, to: Position, loop_number: Int, along: F64 }

// Each pair of positions that are less than `width` apart, on edges that have the shape between
// them. The tip of a corner doesn't count. That's where the way round by the outline is less than
// four widths, or 15 mm if that's more, since the narrowest diagonal band ends in a long point.
pub fn narrow_places(path: Str, width: F64) -> List<(Position, Position)> {
  var edges = List<Edge>(), lengths = List<F64>()
  for loop_number, loop_path in path.split('Z').list() {
    positions = positions_along("{loop_path} Z")
    var along = 0.0
    for i, from in positions {
      to = positions[(i + 1) % positions.size]
      if from != to { edges.push(Edge { from, to, loop_number, along }) }
      along += distance(from, to)
    }

    lengths.push(along)
  }

  var found = List<(Position, Position)>()
  for far in edges {
    reach = width + distance(far.from, far.to)
    for near in edges {
      if (near.from.x - far.from.x).abs() > reach or (near.from.y - far.from.y).abs() > reach {
        continue
      }

      across = far.nearest_to(near.from)
      apart = (far.along + distance(far.from, across) - near.along).abs()
      way_round = min(apart, lengths[near.loop_number] - apart)
      if near.loop_number == far.loop_number and way_round < max(4.0 * width, 150.0) { continue }
      if distance(near.from, across) < width and near.faces(across) and far.faces(near.from) {
        found.push((near.from, across))
      }
    }
  }

  found
}

fn Edge.nearest_to(self, position: Position) -> Position {
  (run, rise) = (@to.x - @from.x, @to.y - @from.y)
  share = ((position.x - @from.x) * run + (position.y - @from.y) * rise) / (run * run + rise * rise)
  mix(@from, @to, share.clamp(0.0, 1.0))
}

// Whether a position is on the shape's side of this edge, within 60 degrees of straight across.
fn Edge.faces(self, position: Position) -> Bool {
  inward = (@to.x - @from.x) * (position.y - @from.y) - (@to.y - @from.y) * (position.x - @from.x)
  inward / distance(@from, @to) > 0.5 * distance(@nearest_to(position), position)
}

fn distance(a: Position, b: Position) -> F64 { (a.x - b.x).hypot(a.y - b.y) }

// Takes 20 samples from each line and curve of a path, and from the line that closes each loop.
pub fn positions_along(path: Str) -> List<Position> {
  words = path.words().list()
  var samples = List<Position>(), pen = Position { x: 0.0, y: 0.0 }, start = pen
  for i, word in words {
    if word == "M" {
      (pen, start) = (position_at(words, i + 1), position_at(words, i + 1))
    }

    (control, end) = match word {
      "L" => (position_at(words, i + 1), position_at(words, i + 1))
      "Q" => (position_at(words, i + 1), position_at(words, i + 3))
      "Z" => (start, start)
      else => continue
    }

    for step in 0..20 {
      share = F64(step) / 20.0
      samples.push(mix(mix(pen, control, share), mix(control, end, share), share))
    }

    pen = end
  }

  samples
}

fn position_at(words: [Str], at: Int) -> Position {
  Position {
    x: words[at].to_float() else panic("no x"),
    y: words[at + 1].to_float() else panic("no y"),
  }
}

pub fn mix(a: Position, b: Position, share: F64) -> Position {
  Position { x: a.x + share * (b.x - a.x), y: a.y + share * (b.y - a.y) }
}
