import ./brushes { middle_of }
import ./grid { block_at }

const paper = Grid.blank(48, 48)

fn drawn(strokes: [List<(Int, Int)>], feature: Feature = 3) -> Detail {
  var detail = Detail { id: 1 }
  for stroke in strokes {
    detail.draw(stroke.map(((x, y)) => middle_of(Point { x, y })), paper, feature)
  }

  detail
}

fn lines_of(detail: Detail) -> List<List<(Int, Int)>> {
  detail.lines.map(line => line.map(it => (it.x, it.y)))
}

test "a line has each cell that its stroke passes through, and both ends" {
  expect lines_of(drawn([[(5, 1), (5, 3)]])) == [[(5, 1), (5, 2), (5, 3)]]
  expect lines_of(drawn([[(2, 0), (0, 2)]])) == [[(2, 0), (1, 1), (0, 2)]]
  expect lines_of(drawn([[(0, 0), (2, 1)]])) == [[(0, 0), (1, 0), (1, 1), (2, 1)]]
  expect lines_of(drawn([[(0, 0), (0, 1), (2, 1)]])) == [[(0, 0), (0, 1), (1, 1), (2, 1)]]
}

test "a stroke is a dot where it began, exactly when it's short both ways" (feature: Feature) {
  (across, down) = (each(0..9), each(0..9))
  detail = drawn([[(20, 20), (20 - across, 20 + down)]], feature: feature)
  is_dot = across + 1 < feature and down + 1 < feature
  expect detail.dots == if is_dot { [Point { x: 20, y: 20 }] } else { [] }
  expect detail.lines.size == if is_dot { 0 } else { 1 }
}

test "a stroke that comes back to where it began is a line" {
  expect drawn([[(5, 5), (9, 5), (9, 9), (5, 5)]]).dots == []
}

test "what's off the sheet is dropped, and the rest keeps its slope" {
  expect lines_of(drawn([[(46, 0), (346, 300)]])) == [[(46, 0), (47, 1)]]
  expect lines_of(drawn([[(0, 5), (-9, 5), (-9, 9), (1, 9)]])) == [[(0, 5)], [(0, 9), (1, 9)]]
  expect not drawn([[(-1, 5)], [(-1, 5), (-1, 30)]]).is_drawn()
}

test "drawing the same thing again adds nothing" {
  strokes: List<List<(Int, Int)>> = [[(5, 5)], [(9, 9), (20, 9)]]
  expect drawn(strokes + strokes) == drawn(strokes)
}

test "a dot's square is round it, or moved in to fit" {
  expect dot_square(Point { x: 9, y: 20 }, paper, 3) == block_at(8, 19, 3, 3)
  expect dot_square(Point { x: 9, y: 20 }, paper, 8) == block_at(5, 16, 8, 8)
  expect dot_square(Point { x: 1, y: 47 }, paper, 5) == block_at(0, 43, 5, 5)
}

test "rubbing out parts a line, and takes the whole of a dot that it touches" {
  var detail = drawn([[(0, 5), (4, 5)], [(2, 8)], [(2, 9)]])
  detail.rub_out(block_at(1, 5, 2, 3).points(), paper, 3)
  expect lines_of(detail) == [[(0, 5)], [(3, 5), (4, 5)]]
  expect detail.dots == [Point { x: 2, y: 9 }]
}
