import ./grid { block_at }
import ./sketches { Patch, patchwork, sheet_of }

const everywhere = Patch { left: 0, top: 0, width: 40, height: 40, cell: 1 }

test "a sheet clears the texture under a label, and refuses one on top of it" {
  var labeled = sheet_of(patchwork([everywhere]))
  labeled.add(Label { region: 1, plate: block_at(5, 5, 11, 9) })
  labeled.add(Label { region: 2, plate: block_at(15, 13, 11, 9) })
  expect labeled.labels.size == 1
  expect labeled.raised.count(1) == 40 * 40 - 11 * 9
}

test "a label's number counts just the earlier regions that have labels" {
  var labeled = sheet_of(patchwork([everywhere]))
  labeled.add(Label { region: 1, plate: block_at(0, 0, 11, 9) })
  labeled.add(Label { region: 4, plate: block_at(20, 20, 11, 9) })
  tour: List<RegionId> = [3, 4, 2, 1]
  expect tour.map(id => labeled.number_for(id, tour)) == [1, 1, 2, 2]
}
