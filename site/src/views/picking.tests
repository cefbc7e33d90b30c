// Choosing a label's spot on the page.
import json
import test_tabs { BrowserTab, css, open_tab, wait }
import ../drawing/drawing
import ../drawing/read_back { Inked, ink_in_file, ink_of, ink_on_page }
import ../rules/grid { Point, block_at }
import ../rules/master
import ../rules/picture { Picture }
import ../rules/scenes { picture_of, seascape, sixteen_tiles, with_spot }
import ../state/painting { Tool }
import ./hands { click_cell, open_with, painted_outline, point_at_cell, problems, stored_picture }

with test_tabs

fn ink_for(scene: Picture) -> Inked {
  ink_of(drawing.of_master(master.make(scene.plan()), scene.readers))
}

// The left, top, width and height of the plate that's outlined.
fn outline(tab: BrowserTab) -> Text {
  if tab.count(css("#plate")) == 0 { return "none" }
  ["x", "y", "width", "height"]
    .map(name => tab.attribute(css("#plate rect:first-child"), name) else "")
    .join(" ")
}

fn mark(tab: BrowserTab) -> Text? {
  if tab.count(css("#spot")) == 0 { none } else { tab.attribute(css("#spot"), "transform") }
}

test "a click picks the spot and paints nothing, whichever tool is in hand" {
  set_time_limit(120s)
  tab = open_with(seascape())
  tab.click(each("Brush", "Shape", "Fill", "Line", "Eraser"))
  tab.click("Place label")
  point_at_cell(tab, 30, 70)
  expect outline(tab) == "22 66 17 10"

  // The spot is where the pointer is lifted.
  tab.pointer_down()
  point_at_cell(tab, 30, 20)
  expect outline(tab) == "22 16 17 10" and tab.count(css(".wet")) == 0
  tab.pointer_up()
  expect stored_picture(tab) == with_spot(seascape(), 30, 20)
  expect outline(tab) == "none" and mark(tab) == "translate(457.5 307.5)"
  expect not tab.is_visible("Drag all the way round the shape.")
}

test "the preview, the printout, the file and the tour follow the label, until Place for me" {
  tab = open_with(seascape())
  expect not tab.is_visible("Place for me")
  tab.click("Place label")
  click_cell(tab, 30, 20)
  ink = ink_for(with_spot(seascape(), 30, 20))
  expect ink != ink_for(seascape()) and ink_on_page(tab, "#preview") == ink
  tab.click("Export")
  tab.click("Master (SVG)")
  expect ink_on_page(tab, "[aria-label='The master']") == ink
  expect ink_in_file(tab.downloads()[0].text()) == ink
  expect tab.texts(css("#tour p"))[2].starts_with("Its label is inside it, at the top left.")
  tab.click("Close")

  tab.click("Paint Sea")
  expect mark(tab) is none
  tab.click("Paint Sky")
  tab.click("Place for me")
  expect ink_on_page(tab, "#preview") == ink_for(seascape()) and mark(tab) is none
  expect tab.is_focused("Place label")
  tab.click("Undo")
  expect ink_on_page(tab, "#preview") == ink
}

test "a spot that's picked with the keys is undone, redone, reloaded, saved and opened" {
  tab = open_with(seascape())
  tab.press_in("Place label", "enter")
  expect tab.is_focused(css("#easel")) and outline(tab) == "72 52 17 10"
  for (key, times) in [("shift+left", 6), ("left", 2), ("shift+up", 4), ("up", 4), ("space", 1)] {
    for _ in 0..times { tab.press(key) }
  }

  moved = ink_for(with_spot(seascape(), 30, 20))
  expect ink_on_page(tab, "#preview") == moved
  tab.press("ctrl+z")
  expect ink_on_page(tab, "#preview") == ink_for(seascape()) and tab.is_disabled("Undo")
  tab.press("ctrl+shift+z")
  expect ink_on_page(tab, "#preview") == moved
  tab.reload()
  expect ink_on_page(tab, "#preview") == moved

  tab.click("Save a copy")
  other = open_tab("/", browser: "another")
  other.add_file("picture.json", "application/json", tab.downloads()[0].body)
  other.type(css("header input[type=file]"), "picture.json")
  expect ink_on_page(other, "#preview") == moved and mark(other) == "translate(457.5 307.5)"
}

test "each pick is its own step to undo" {
  tab = open_with(seascape())
  for x in [30, 50] {
    tab.click("Place label")
    click_cell(tab, x, 20)
    wait(1s)
  }

  tab.click("Undo")
  expect stored_picture(tab) == with_spot(seascape(), 30, 20)
}

test "picking that's called off changes nothing, and the next stroke paints as usual" {
  set_time_limit(120s)
  tab = open_with(seascape())
  tab.click("Fill")
  tab.click("Place label")
  match each(
    "Escape",
    "Escape elsewhere",
    "Escape while down",
    "Cancel",
    "tool",
    "region",
    "view",
  ) {
    "Escape" => tab.press("escape")
    "Escape elsewhere" => tab.press_in("Name", "escape")
    "Escape while down" => {
      point_at_cell(tab, 30, 20)
      tab.pointer_down()
      tab.press("escape")
      tab.pointer_up()
    }
    "Cancel" => tab.click("Cancel")
    "tool" => tab.press("f")
    "region" => for control in ["Paint Sea", "Paint Sky"] { tab.click(control) }
    else => for control in ["Raised", "Both"] { tab.click(control) }
  }

  expect outline(tab) == "none" and tab.is_disabled("Undo") and stored_picture(tab) == seascape()
  click_cell(tab, 30, 80)
  expect painted_outline(tab, 2) == "" and mark(tab) is none
}

test "picking doesn't carry over to another picture" {
  tab = open_with(seascape())
  for control in ["Place label", "New", "Square sheet", "Replace"] { tab.click(control) }
  expect tab.attribute(css("#easel"), "viewBox") == "-120 -120 1920 1920" and outline(tab) == "none"
}

test "a click off the sheet picks nothing, and the last cell can still be picked" {
  tab = open_with(seascape())
  tab.click("Place label")
  click_cell(tab, 160, 20)
  expect tab.is_disabled("Undo") and outline(tab) == "none"
  click_cell(tab, 159, 111)
  expect stored_picture(tab) == with_spot(seascape(), 159, 111)
}

test "Place label brings the painting back, and a finger can pick on a phone" {
  tab = open_with(seascape())
  tab.resize(360, 740)
  for control in ["Raised", "Place label"] { tab.click(control) }
  expect tab.is_focused(css("#easel")) and not tab.overflows_horizontally(css("html"))
  tab.finger_down(css("#easel"), 457.5, 307.5)
  tab.finger_up()
  expect tab.is_visible("Place for me") and not tab.overflows_horizontally(css("html"))
  expect stored_picture(tab) == with_spot(seascape(), 30, 20)
}

test "the outline has the size of that region's own plate" {
  var scene = sixteen_tiles()
  scene.readers.gap = 3
  tab = open_with(scene)
  for (region, plate) in [("Tile 9", "71 51 19 12"), ("Tile 10", "67 51 27 12")] {
    for control in ["Paint {region}", "Place label"] { tab.click(control) }
    expect outline(tab) == plate
  }
}

test "a spot that can't be used is marked, and its warning is in the export but not the tour" {
  tab = open_with(with_spot(picture_of([("Boat", block_at(20, 40, 12, 12))]), 100, 90))
  warnings: List<Text> = ["Boat's label isn't where you put it."]
  expect problems(tab) == warnings and mark(tab) == "translate(1507.5 1357.5)"
  tab.click("Export")
  expect tab.texts(css("#open-warnings li")) == warnings
  expect tab.texts(css("#tour h3")) == ["Untitled", "Finding your way", "1. Boat"]
}

test "a file with a spot off the sheet is refused" {
  tab = open_tab("/")
  saved = json.encode(with_spot(seascape(), 30, 20)).replace(`"x":30`, `"x":160`)
  tab.add_file("picture.json", "application/json", saved)
  tab.type(css("header input[type=file]"), "picture.json")
  expect tab.is_visible("That isn't a picture that was saved from this page.")
  expect tab.is_disabled("Undo")
}

test "a pick in a tab that has been asleep keeps what another tab did" {
  tab = open_with(seascape())
  tab.click("Place label")
  var newer = Picture(each(picture.Format.landscape, :square))
  _ = newer.add_region()
  tab.store(:unsent, "picture", json.encode(newer), is_heard: false)
  click_cell(tab, 130, 20)

  // The square sheet has no such cell.
  expect stored_picture(tab)
    == if newer.paint.width == 160 { with_spot(newer, 130, 20) } else { newer }
}

test "a double click picks and does nothing more, whichever tool is in hand" {
  set_time_limit(120s)
  tab = open_with(seascape())
  for tool in ["Fill", "Brush", "Line", "Eraser"] {
    for control in [tool, "Place label"] { tab.click(control) }
    point_at_cell(tab, 30, 80)
    tab.double_click(css("#easel"))
    expect stored_picture(tab) == with_spot(seascape(), 30, 80)
    expect tab.count(css("#checks strong")) == 0
    tab.click("Undo")
    expect stored_picture(tab) == seascape() and tab.is_disabled("Undo")
    wait(1s)
  }

  expect master.make(with_spot(seascape(), 30, 80).plan()).sheet.labels[0].plate
    == block_at(22, 76, 17, 10)
}

test "a click that's a second after a pick paints as usual" {
  tab = open_with(seascape())
  for control in ["Fill", "Place label"] { tab.click(control) }
  click_cell(tab, 30, 80)
  wait(1s)
  click_cell(tab, 30, 80)
  expect painted_outline(tab, 2) == ""
}

// Goes a few cells across and down, so that every tool would leave its mark.
fn press_from(tab: BrowserTab, x: Int, y: Int, is_finger: Bool) {
  for i, (across, down) in [(0, 0), (4, 0), (4, 4)] {
    (left, top) = (F64((x + across) * 15) + 7.5, F64((y + down) * 15) + 7.5)
    if is_finger {
      if i == 0 { tab.finger_down(css("#easel"), left, top) }
      if i > 0 { tab.finger_move(css("#easel"), left, top) }
    } else {
      tab.point_at(css("#easel"), left, top)
      if i == 0 { tab.pointer_down() }
    }
  }

  if is_finger { tab.finger_up() } else { tab.pointer_up() }
}

test "every tool waits for half a second after a pick by pointer, wherever it's pressed" {
  set_time_limit(120s)
  is_finger = each(false, true)
  tab = open_with(seascape())
  for at, tool in Tool.all {
    for control in [tool.label, "Place label"] { tab.click(control) }
    press_from(tab, 26, 16, is_finger)
    wait(Duration.from_ms(100 * at))
    press_from(tab, 10 + 30 * at, 80, is_finger)
    expect stored_picture(tab) == with_spot(seascape(), 30, 20)

    // The press that did nothing doesn't begin another wait.
    wait(Duration.from_ms(510 - 100 * at))
    press_from(tab, 10 + 30 * at, 80, is_finger)
    expect stored_picture(tab) != with_spot(seascape(), 30, 20)
    for _ in 0..2 { tab.click("Undo") }
  }
}

test "the keys don't wait after a pick, and nor does a click after a pick by the keys" {
  tab = open_with(seascape())
  for control in ["Fill", "Place label"] { tab.click(control) }
  if each(true, false) {
    click_cell(tab, 30, 80)
    tab.press("space")
  } else {
    tab.press("space")
    click_cell(tab, 30, 80)
  }

  expect painted_outline(tab, 2) == ""
}

test "Ctrl+Z or an interruption drops the press that would pick, and she can try again" {
  tab = open_with(seascape())
  for control in ["Add a region", "Paint Sky", "Place label"] { tab.click(control) }
  before = stored_picture(tab)
  tab.finger_down(css("#easel"), 457.5, 307.5)
  if each(true, false) {
    tab.press("ctrl+z")
    tab.finger_up()
  } else {
    tab.cancel_touch()
  }

  expect stored_picture(tab) == before
  click_cell(tab, 50, 20)
  expect stored_picture(tab) == with_spot(before, 50, 20)
}

test "while one finger is down to pick, another finger and the keys pick nothing" {
  tab = open_with(seascape())
  tab.click("Place label")
  tab.finger_down(css("#easel"), 457.5, 307.5)
  tab.finger_down(css("#easel"), 1307.5, 1307.5, finger: 2)
  tab.finger_move(css("#easel"), 1407.5, 1307.5, finger: 2)
  tab.finger_up(finger: 2)
  for key in ["left", "space"] { tab.press(key) }
  expect outline(tab) == "22 16 17 10" and stored_picture(tab) == seascape()
  tab.finger_up()
  expect stored_picture(tab) == with_spot(seascape(), 30, 20)
}

test "Place label drops a stroke that's under way, whose end picks nothing" {
  tab = open_with(seascape())
  point_at_cell(tab, 30, 80)
  tab.pointer_down()
  tab.press_in("Place label", "enter")
  tab.pointer_up()
  expect outline(tab) == "22 76 17 10" and stored_picture(tab) == seascape()
}
