import test_tabs { BrowserTab, css }
import ../rules/grid { block_at }
import ../rules/scenes { picture_of }
import ./hands {
  click_cell, drag_through, open_with, painted_outline, point_at_cell, stored_picture,
}

with test_tabs

// The sun is selected, and has no paint yet.
fn open_field() -> BrowserTab {
  open_with(picture_of([("Sun", block_at(0, 0, 0, 0)), ("Field", block_at(0, 60, 160, 52))]))
}

const field = "M 0 900 L 2400 900 L 2400 1680 L 0 1680 Z"

test "the brush paints a band as wide as its label says, as one step to undo" {
  tab = open_field()
  tab.type("Brush width", "4")
  expect tab.is_visible("6 mm")
  drag_through(tab, [(-5, 20), (80, 20), (165, 20)], aim: :corner)
  expect painted_outline(tab, 1) == "M 0 270 L 2400 270 L 2400 330 L 0 330 Z"
  tab.click("Undo")
  expect painted_outline(tab, 1) == ""
}

test "the shape tool fills what it's drawn round, which is then raised" {
  tab = open_field()
  tab.click("Shape")
  drag_through(tab, [(10, 10)], aim: :corner)
  expect tab.is_visible("Drag all the way round the shape.") and tab.is_disabled("Undo")
  drag_through(tab, [(10, 10), (50, 10), (50, 40), (10, 40)], aim: :corner)
  expect painted_outline(tab, 1) == "M 150 150 L 750 150 L 750 600 L 150 600 Z"
  expect tab.count(css("#preview [data-region='1']")) == 1
}

test "fill changes one patch, and the eraser clears any region" {
  tab = open_field()
  tab.click("Eraser")
  drag_through(tab, [(80, 50), (80, 118)], aim: :corner)
  tab.click("Fill")
  drag_through(tab, [(10, 80)], aim: :corner)
  expect painted_outline(tab, 1) == "M 0 900 L 1125 900 L 1125 1680 L 0 1680 Z"
  expect painted_outline(tab, 2) == "M 1275 900 L 2400 900 L 2400 1680 L 1275 1680 Z"
}

test "a stroke paints nothing if it's ended by Escape or interrupted" {
  tab = open_field()
  point_at_cell(tab, 20, 80, aim: :corner)
  tab.pointer_down()
  expect tab.count(css(".wet")) == 1
  tab.press("escape")
  tab.pointer_up()
  tab.finger_down(css("#easel"), 300.0, 1200.0)
  tab.cancel_touch()
  expect tab.count(css(".wet")) == 0 and painted_outline(tab, 2) == field
}

test "a second finger doesn't disturb the first one's stroke" {
  tab = open_field()
  tab.type("Brush width", "2")
  tab.finger_down(css("#easel"), 300.0, 300.0)
  tab.finger_down(css("#easel"), 1300.0, 1300.0, finger: 2)
  tab.finger_up(finger: 2)
  tab.finger_up()
  expect painted_outline(tab, 1) == "M 285 285 L 315 285 L 315 315 L 285 315 Z"
  expect painted_outline(tab, 2) == field
}

test "a shape can be drawn with the keys alone" {
  tab = open_field()
  tab.click("Shape")
  tab.focus(css("#easel"))
  for key in ["space", "shift+right", "up", "up", "shift+left", "space"] { tab.press(key) }
  expect painted_outline(tab, 1) == "M 1200 810 L 1320 810 L 1320 840 L 1200 840 Z"
}

test "painting with no regions says what to do" {
  tab = open_with(picture_of([]))
  tab.press_in(css("#easel"), "space")
  expect tab.is_visible("Add a region first, and then paint it.")
}

test "on a phone, the page fits and the region is chosen just above the painting" {
  tab = open_field()
  tab.resize(360, 740)
  tab.type("Region to paint", "Field")
  tab.click("Fill")
  expect not tab.overflows_horizontally(css("html"))
  drag_through(tab, [(10, 10)], aim: :corner)
  expect painted_outline(tab, 2) == "M 0 0 L 2400 0 L 2400 1680 L 0 1680 Z"
}

test "a stroke that's made with the keys isn't thrown off by the mouse" {
  tab = open_field()
  tab.click("Shape")
  tab.focus(css("#easel"))
  for key in ["space", "shift+right"] { tab.press(key) }
  point_at_cell(tab, 10, 10, aim: :corner)
  if each(false, true) { tab.hover("Export") }
  for key in ["up", "up", "shift+left", "space"] { tab.press(key) }
  expect painted_outline(tab, 1) == "M 1200 810 L 1320 810 L 1320 840 L 1200 840 Z"
}

test "fill doesn't get past a corner" {
  var scene = picture_of([("Rock", block_at(100, 20, 20, 20)), ("Sand", block_at(20, 20, 10, 10))])
  scene.paint_cells(block_at(30, 30, 10, 10).points(), 2)
  tab = open_with(scene)
  tab.click("Fill")
  click_cell(tab, 25, 25)
  filled = stored_picture(tab).paint
  expect filled.is_filled(block_at(20, 20, 10, 10), 1) and filled.count(1) == 20 * 20 + 10 * 10
  expect filled.points_of(2) == block_at(30, 30, 10, 10).points()
}

test "in the middle of a stroke, Ctrl+Z undoes just that stroke" {
  tab = open_with(picture_of([("Sun", block_at(0, 0, 0, 0))]))
  click_cell(tab, 20, 20)
  dab = painted_outline(tab, 1)
  point_at_cell(tab, 60, 60)
  tab.pointer_down()
  point_at_cell(tab, 80, 60)
  tab.press("ctrl+z")
  tab.pointer_up()
  expect dab != "" and painted_outline(tab, 1) == dab
  tab.press("ctrl+z")
  expect painted_outline(tab, 1) == ""
  tab.press("ctrl+y")
  expect painted_outline(tab, 1) == dab
}
