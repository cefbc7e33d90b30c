import json
import test_tabs { BrowserTab, css, open_blank_tab }
import ../rules/grid { block_at }
import ../rules/scenes { seascape }
import ../views/hands { open_with, painted_outline, stored_picture }

with test_tabs

// Another tab paints and writes, while this one is frozen in the background and doesn't hear of it.
fn work_elsewhere(tab: BrowserTab) -> Picture {
  var newer = stored_picture(tab)
  newer.paint_cells(List.filled_by(160, x => grid.Point { x, y: 56 }), 1)
  newer.update_region(Region { ..newer.regions[0], story: "It's dark." })
  tab.store(:unsent, "picture", json.encode(newer), is_heard: false)
  newer
}

test "a change in a tab that has been asleep keeps what another tab did" {
  tab = open_with(seascape())
  var expected = work_elsewhere(tab)
  tab.click("Add a region")
  _ = expected.add_region()
  expect stored_picture(tab) == expected
}

test "so do Undo, Redo and each field, which change nothing but their own part" {
  set_time_limit(120s)
  tab = open_with(seascape())
  for _ in 0..2 { tab.click("Add a region") }
  tab.click("Undo")
  tab.click("Paint Sky")
  control = each("Undo", "Redo", "Name", "Texture", "Color", "Title", "About Sky", "Smallest gap")
  if control is "Title" | "About Sky" { tab.click("Tour") }
  if control == "Smallest gap" { tab.click("Readers") }

  var expected = work_elsewhere(tab)
  var sky = copy expected.regions[0]
  match control {
    "Undo" | "Redo" => tab.click(control)
    "Name" => {
      tab.type(control, "X")
      sky.name = "X"
    }
    "Texture" => {
      tab.type(control, "Always rings")
      sky.pinned = :rings
    }
    "Color" => {
      tab.type(control, "#000102")
      sky.color = 0x000102
    }
    "Title" => {
      tab.type(control, "X")
      expected.caption.title = "X"
    }
    "About Sky" => {
      tab.type(control, "X")
      sky.story = "X"
    }
    else => {
      tab.type(control, "3")
      expected.readers.gap = 3
    }
  }

  expected.update_region(sky)
  expect stored_picture(tab) == expected
  expect tab.attribute(css("#easel [data-region='1']"), "d")
    == "M 0 0 L 2400 0 L 2400 855 L 0 855 Z"
}

test "while nothing can be saved, changes still add up, and can be undone" {
  tab = open_with(seascape())
  tab.set_storage_full(true)
  tab.type("Name", "Dawn")
  for _ in 0..2 { tab.click("Add a region") }
  tab.click("Undo")
  expect tab.is_visible("Your changes couldn't be saved on this device.")
  tab.set_storage_full(false)
  tab.click("Redo")
  expect stored_picture(tab).regions.map(it => it.name) == ["Dawn", "Sea", "", ""]
}

// A test can't kill its browser, but only this area is copied to disk at each save.
test "work is saved where a crash can't take it, starting from a picture that was in the local area" {
  tab = open_blank_tab()
  tab.store(:local, "picture", json.encode(seascape()))
  tab.visit("/")
  tab.type("Name", "Dawn")
  kept = json.try_decode<Picture>(tab.stored(:unsent, "picture") else "")
  expect kept.map(it => it.regions.map(region => region.name)) == ["Dawn", "Sea"]
  tab.reload()
  expect tab.value("Name") == "Dawn"
}

test "New in a tab that has been asleep asks before it replaces another tab's work" {
  tab = open_with(great_wave.paint())
  newer = work_elsewhere(tab)
  tab.click("New")
  tab.click("Portrait sheet")
  expect tab.is_visible("Replace The Great Wave?")
  tab.click("Cancel")
  expect stored_picture(tab) == newer
}

test "after Cancel, that tab shows the other's work, and has no Undo that would erase it" {
  tab = open_with(seascape())
  tab.click("Add a region")
  _ = work_elsewhere(tab)
  for control in ["New", "Portrait sheet", "Cancel"] { tab.click(control) }
  expect painted_outline(tab, 1) == "M 0 0 L 2400 0 L 2400 855 L 0 855 Z"
  expect tab.is_disabled("Undo")
}

test "New asks about work that couldn't be saved, and Cancel keeps it" {
  tab = open_with(great_wave.paint())
  for control in ["Add a region", "Undo"] { tab.click(control) }
  tab.set_storage_full(true)
  tab.type("Name", "Dawn")
  for control in ["New", "Portrait sheet", "Cancel"] { tab.click(control) }
  expect tab.value("Name") == "Dawn" and tab.is_enabled("Undo")
}
