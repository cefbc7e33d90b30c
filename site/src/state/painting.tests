import json
import test_tabs { BrowserTab, becomes_true, css, open_tab }
import ../drawing/read_back { ink_on_page }
import ../rules/grid { block_at }
import ../rules/picture { Picture }
import ../rules/scenes { add_detail, picture_of }
import ../views/hands { drag_through, open_with, painted_outline, problems }

with test_tabs

// Each stroke's path on the painting, and its width.
fn ink_of(tab: BrowserTab, detail: Int) -> List<Text> {
  group = "#easel [data-detail='{detail}']"
  List.filled_by(tab.count(css("{group} .ink")), i => {
    path = css("{group} .ink:nth-child({2 * i + 2})")
    "{tab.attribute(path, "d") else ""}: {tab.attribute(path, "stroke-width") else ""}"
  })
}

test "the first line adds a detail, and one Undo raises the region that it took" {
  tab = open_with(picture_of([("Buoy", block_at(20, 20, 8, 8))]))
  tab.press("l")
  drag_through(tab, [(-3, 20)])
  expect tab.is_disabled("Undo")
  drag_through(tab, [(10, 23), (50, 23)])
  expect ink_of(tab, 1) == ["M 157.5 352.5 L 757.5 352.5: 15"]
  expect problems(tab) == ["Buoy disappears from the raised picture."]
  tab.click("Undo")
  expect problems(tab) == [] and tab.texts(css("#key span")) == ["Buoy"]
  expect tab.count(css("#easel [data-detail]")) == 0 and tab.is_disabled("Undo")
}

test "Straight joins just the ends of a stroke" {
  tab = open_with(picture_of([]))
  tab.click("Line")
  drag_through(tab, [(10, 40), (10, 47), (150, 47)])
  expect ink_of(tab, 1) == ["M 157.5 607.5 L 157.5 712.5 L 2257.5 712.5: 15"]
  tab.click("Undo")
  tab.click("Straight")
  drag_through(tab, [(10, 40), (10, 47), (150, 47)])
  expect ink_of(tab, 1) == ["M 157.5 607.5 L 2257.5 712.5: 15"]

  // The switch is only for lines.
  tab.click("Add a region")
  tab.click("Shape")
  drag_through(tab, [(10, 10), (50, 10), (50, 30), (10, 30)], aim: :corner)
  expect painted_outline(tab, 1) == "M 150 150 L 750 150 L 750 450 L 150 450 Z"
}

test "a short stroke is a dot, once the smallest feature is wider than it" {
  tab = open_with(picture_of([]))
  tab.click("Line")
  drag_through(tab, [(20, 20), (23, 20)])
  tab.click("Readers")
  tab.type("Smallest feature", "5")
  drag_through(tab, [(40, 40), (43, 40)])
  expect ink_of(tab, 1) == ["M 307.5 307.5 L 352.5 307.5: 15", "M 607.5 607.5 h0.1: 75"]
}

test "lines and dots can be drawn and rubbed out with the keys alone" {
  tab = open_with(picture_of([]))
  tab.focus(css("#easel"))
  for key in ["l", "space", "shift+right", "shift+up", "space", "shift+up", "space", "space"] {
    tab.press(key)
  }

  line = "M 1207.5 847.5 L 1327.5 847.5 L 1327.5 727.5: 15"
  expect ink_of(tab, 1) == [line, "M 1327.5 607.5 h0.1: 45"]
  for key in ["space", "shift+left", "escape", "shift+right", "e"] { tab.press(key) }
  tab.press_in("Lines", "enter")
  tab.focus(css("#easel"))
  for key in ["space", "space"] { tab.press(key) }
  expect ink_of(tab, 1) == [line]
}

test "a face is the same after a reload, and from a saved copy" {
  set_time_limit(120s)
  tab = open_with(picture_of([("Face", block_at(40, 16, 80, 80))]))
  tab.click("Line")
  for eye in [(65, 35), (95, 35)] { drag_through(tab, [eye]) }
  tab.click("Details")
  tab.click("Add a detail")
  drag_through(tab, [(65, 80), (95, 80)])
  eyes = "M 982.5 532.5 h0.1 M 1432.5 532.5 h0.1"
  expect ink_of(tab, 1) == ["{eyes}: 45"]
    and ink_of(tab, 2) == ["M 982.5 1207.5 L 1432.5 1207.5: 15"]

  // Each dot is in a hole of 7 cells by 7.
  master = ink_on_page(tab, "#preview")
  for left in [930, 1380] {
    hole = "M {left} 585 L {left + 105} 585 L {left + 105} 480 L {left} 480 Z"
    expect (master.marks[0].clip else "").contains(hole) and not master.marks[1].path.contains(hole)
  }

  expect master.marks.has(read_back.Mark { path: eyes, width: 45 }) and problems(tab) == []
  tab.reload()
  expect ink_on_page(tab, "#preview") == master
  tab.click("Save a copy")
  other = open_tab("/", browser: "another")
  other.add_file("face.json", "application/json", tab.downloads()[0].body)
  other.type(css("header input[type=file]"), "face.json")
  expect becomes_true(5s, () => other.texts(css("#key span")) == ["Face"])
  expect ink_on_page(other, "#preview") == master
  other.click("Readers")
  other.type("Smallest feature", "8")
  expect other.count(
    css("#preview path[d='M 975.0 525.0 h0.1 M 1425.0 525.0 h0.1'][stroke-width='120']")
  ) == 1
}

test "Lines rubs out only the selected detail, and Paint only the paint" {
  var scene = picture_of([("Pearl", block_at(76, 52, 8, 8))])
  add_detail(edit scene, "Glint", [[(80, 5), (80, 25)]])
  add_detail(edit scene, "Ring", [[(87, 63), (72, 63), (72, 48), (87, 48), (87, 63)]])
  tab = open_with(scene)
  (pearl, glint) = (painted_outline(tab, 1), ink_of(tab, 1))
  expect problems(tab) == ["There's no room to label Pearl."]
  tab.click("Eraser")
  tab.click("Lines")
  tab.type("Brush width", "3")
  tab.type("Detail to work on", "Ring")
  for stroke in [[(87, 52), (87, 59)], [(80, 54), (80, 56)], [(80, 5), (80, 25)]] {
    drag_through(tab, stroke)
  }

  ring = ink_of(tab, 2)
  expect ring == [
    "M 1312.5 952.5 L 1087.5 952.5 L 1087.5 727.5 L 1305.0 735.0 L 1312.5 757.5 M 1312.5 922.5 L 1312.5 952.5: 15",
  ]
  expect problems(tab) == [] and painted_outline(tab, 1) == pearl and ink_of(tab, 1) == glint

  tab.click("Paint")
  tab.type("Brush width", "24")
  drag_through(tab, [(80, 56)])
  expect painted_outline(tab, 1) == "" and ink_of(tab, 2) == ring
  tab.click("Brush")
  drag_through(tab, [(80, 56)])
  expect painted_outline(tab, 1) != "" and ink_of(tab, 2) == ring
}

test "rubbing out with no details says so" {
  tab = open_with(picture_of([("Sky", block_at(0, 0, 160, 112))]))
  for control in ["Eraser", "Lines"] { tab.click(control) }
  tab.press_in(css("#easel"), "space")
  expect tab.is_visible("There are no lines to rub out.") and tab.is_disabled("Undo")
}

test "a line that's drawn in a tab that has been asleep keeps another tab's lines" {
  var scene = picture_of([])
  if each(false, true) { add_detail(edit scene, "Mast", []) }
  tab = open_with(scene)
  add_detail(edit scene, "Rope", [[(10, 10), (30, 10)]])
  tab.store(:unsent, "picture", json.encode(scene), is_heard: false)
  tab.focus(css("#easel"))
  for key in ["l", "space", "space"] { tab.press(key) }
  saved = json.try_decode<Picture>(tab.stored(:unsent, "picture") else "") else panic("unsaved")
  expect saved.details.has(scene.details[scene.details.size - 1])
  expect saved.details.size == 2 and saved.details.sum(it => it.dots.size) == 1
}
