import test_tabs { BrowserTab, css }
import ../drawing/read_back { ink_on_page }
import ../rules/picture { Picture }
import ../rules/scenes { add_detail, seascape }
import ./hands { open_with }

with test_tabs

fn open_details(scene: Picture) -> BrowserTab {
  tab = open_with(scene)
  tab.click("Details")
  tab
}

test "a new detail is selected and named, and is still there after a reload" {
  tab = open_details(seascape())
  for name in ["Mast", "Gull"] {
    tab.click("Add a detail")
    expect tab.is_focused("Name") and tab.value("Name") == ""
    tab.type("Name", name)
  }

  tab.click("Draw Mast")
  expect tab.value("Name") == "Mast"
  tab.reload()
  tab.click("Details")
  expect tab.texts(css("#details strong")) == ["Mast", "Gull"]
}

test "there can be sixteen details, and no more" {
  var scene = seascape()
  for _ in 0..15 { add_detail(edit scene, "", []) }
  tab = open_details(scene)
  tab.click("Add a detail")
  expect tab.is_disabled("Add a detail") and tab.is_visible("A picture can have up to 16 details.")
  expect tab.texts(css("#details strong")).last() == "Detail 16"
}

test "a detail isn't in the key, and once it's removed the master is as it was" {
  plain = ink_on_page(open_with(seascape()), "#preview")
  var scene = seascape()
  add_detail(edit scene, "Mast", [[(80, 20), (80, 70)]])
  tab = open_details(scene)
  with_mast = ink_on_page(tab, "#preview")
  expect with_mast != plain and tab.texts(css("#key span")) == ["Sky", "Sea"]
  expect tab.attribute(css("#easel [data-detail='1'] .ink"), "d")
    == "M 1207.5 307.5 L 1207.5 1057.5"
  tab.click("Remove Mast")
  expect ink_on_page(tab, "#preview") == plain and tab.count(css("#easel [data-detail]")) == 0
  tab.click("Undo")
  expect ink_on_page(tab, "#preview") == with_mast
}

test "typing a detail's name isn't undone together with a region's" {
  var scene = seascape()
  add_detail(edit scene, "Mast", [])
  tab = open_with(scene)
  tab.type("Name", "Night")
  tab.click("Details")
  for name in ["P", "Pole"] { tab.type("Name", name) }
  tab.click("Undo")
  expect tab.value("Name") == "Mast" and tab.texts(css("#key span")) == ["Night", "Sea"]
}
