import ./grid { block_at }
import ./sketches { Patch, Scribbles, scribbled }
import ./thin { Feature }

const paper = Grid.blank(48, 48)

fn cells_between(a: Point, b: Point) -> Int { max((a.x - b.x).abs(), (a.y - b.y).abs()) - 1 }

// Every cell of line that a finger can get to from this one.
fn piece_with(start: Point, cells: [Point]) -> List<Point> {
  var piece: List<Point> = [start]
  while cells.first_where(
    it => not piece.has(it) and piece.any(near => cells_between(it, near) == 0)
  ) is some(next) {
    piece.push(next)
  }

  piece
}

fn spans_less_than(feature: Feature, piece: [Point]) -> Bool {
  piece.all(a => piece.all(b => cells_between(a, b) + 2 < feature))
}

test "the warnings and the red cells agree with a slow model" (
  scribbles: Scribbles,
  rubbed: Patch,
  readers: Readers,
) {
  set_time_limit(120s)
  var drawn = scribbled(scribbles, 2)
  drawn[0].rub_out(
    block_at(rubbed.left, rubbed.top, rubbed.width, rubbed.height).points(),
    paper,
    2,
  )
  cells = drawn.map(it => it.cells(paper, readers.feature))
  var expected = List<Warning>(), red = paper
  for at, detail in drawn {
    for other in 0..drawn.size {
      close = cells[at].filter(a => cells[other].any(b => cells_between(a, b) < readers.gap))
      if other == at or close.is_empty() { continue }
      if other > at { expected.push(:crowded(detail.id, drawn[other].id)) }
      for cell in close { red.set(cell, 1) }
    }

    // A short piece has all of its cells near any one of them.
    in_lines = detail.lines.flat_map(line => line)
    short = in_lines.filter(cell => {
      nearby = in_lines.filter(it => cells_between(it, cell) < readers.feature)
      spans_less_than(readers.feature, piece_with(cell, nearby))
    })

    for cell in short { red.set(cell, 1) }
    if not short.is_empty() { expected.push(:short(detail.id)) }
    if cells[at].is_empty() { expected.push(:undrawn(detail.id)) }
  }

  expect check(drawn, paper, readers) == Findings { warnings: expected, faults: red }
}

test "diagonals that cross between their cells are too close, even for the smallest gap" {
  down = Detail { id: 2, lines: [List.filled_by(6, i => Point { x: i, y: i })] }
  up = Detail { id: 1, lines: [List.filled_by(6, i => Point { x: i, y: 5 - i })] }
  expect check([down, up], paper, Readers { gap: 1 }).warnings == [:crowded(2, 1)]
}
