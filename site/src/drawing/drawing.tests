import ../rules/master
import ../rules/plan { Part, Plan }
import ../rules/sketches { Patch, patchwork }

fn master_of(patches: [Patch], readers: Readers) -> Master {
  master.make(Plan {
    paint: patchwork(patches),
    parts: List.filled_by(5, i => Part { region: 5 - i }),
    readers,
  })
}

// Whether a stroke, whose numbers are all pairs of x and y, stays on a block of cells.
fn stays_on(stroke: Stroke, block: Block) -> Bool {
  reach = stroke.width / 2
  numbers = stroke.path.words().list().filter_map(word => word.to_int())
  numbers.chunks(2).all(point => {
    fits_across = block.left * 15 + reach <= point[0] <= block.right * 15 - reach
    fits_across and block.top * 15 + reach <= point[1] <= block.bottom * 15 - reach
  })
}

test "a number has a gap all round it on its plate, and a lead stays in its lane" (
  patches: List<Patch>,
  readers: Readers,
) {
  for index, label in master_of(patches, readers).sheet.labels {
    var ink = label_ink(label, index + 1, readers.lettering)
    if label.lead is some(lead) { expect ink.pop() is some(line) and stays_on(line, lead.lane) }
    expect ink.all(stroke => stays_on(stroke, label.plate.grown(-max(readers.gap, 2))))
  }
}

test "each region is drawn in its texture, with its place in the tour for a number" {
  readers = Readers { lettering: :numerals }
  top = Patch { left: 0, top: 0, width: 40, height: 24, cell: 1 }
  made = master_of([top, Patch { ..top, top: 24, cell: 2 }], readers)
  page = of_master(made, readers)
  expect page.areas.map(area => area.fill) == [
    patterns.cover(:fine_dots, grid.block_at(0, 0, 600, 345)),
    patterns.cover(:waves, grid.block_at(0, 375, 600, 345)),
  ]

  // The lower region comes first in this tour, so it has the numeral 1.
  expect page.strokes.size == 4
  expect page.strokes[2].path == "M 270 517 L 290 500 L 290 580"
}

test "a lead is drawn all the way from its label to its region" {
  lead = sheet.Lead {
    from: Point { x: 11, y: 4 },
    to: Point { x: 14, y: 4 },
    lane: grid.block_at(11, 2, 4, 5),
  }

  label = Label { region: 1, plate: grid.block_at(0, 0, 11, 9), lead }
  expect label_ink(label, 1, :braille).last()?.path == "M 172 67 L 217 67"
}

test "a texture is spread over all of its region, whatever its shape" {
  plus = sketches.sketch(["..1..", "11111", ".11.."])
  expect bounds_of(plus.points_of(1)) == grid.block_at(0, 0, 75, 45)
}

test "the frame and its corner mark are a gap away from the picture, and on the page" {
  readers = Readers { gap: each(1..=6) }
  page = of_master(master_of([], readers), readers)
  (near, far) = (-readers.gap * 15, 720 + readers.gap * 15)
  expect page.strokes == [
    Stroke { path: "M{near - 4} {near - 4}H{far + 4}V{far + 4}H{near - 4}Z", width: 8 },
    Stroke { path: "M{far + 14 - 150} {near - 14}H{far + 14}v150", width: 28 },
  ]
  expect page.bounds.top <= near - 28 and far + 28 <= page.bounds.right
}
