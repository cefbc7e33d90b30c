import json
import test_tabs { BrowserTab, css }
import ../rules/grid { block_at }
import ../views/hands { open_with, picture_of }

with test_tabs

fn seascape() -> Picture {
  picture_of([("Sky", block_at(0, 0, 160, 56)), ("Sea", block_at(0, 56, 160, 56))])
}

fn stored_picture(tab: BrowserTab) -> Picture {
  json.try_decode<Picture>(tab.stored(:local, "picture") else "") else panic("nothing is saved")
}

// Another tab paints and writes, while this one is frozen in the background and doesn't hear of it.
fn work_elsewhere(tab: BrowserTab) -> Picture {
  var newer = stored_picture(tab)
  newer.paint_cells(List.filled_by(160, x => grid.Point { x, y: 56 }), 1)
  newer.update_region(Region { ..newer.regions[0], story: "It's dark." })
  tab.store(:local, "picture", json.encode(newer), is_heard: false)
  newer
}

test "a change in a tab that has been asleep keeps what another tab did" {
  tab = open_with(seascape())
  var expected = work_elsewhere(tab)
  tab.click("Add a region")
  _ = expected.add_region()
  expect stored_picture(tab) == expected
}
