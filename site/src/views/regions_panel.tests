import test_tabs { css, open_tab }
import ../rules/scenes { sixteen_tiles }
import ./hands { open_with }

with test_tabs

const sample_names: List<Text> = [
  "The wave", "Foam", "Mount Fuji", "Fishing boat", "Near swell", "Sky",
]

test "a new region is named, and is still there after a reload" {
  tab = open_tab("/")
  tab.click("Add a region")
  expect tab.is_focused("Name")
  tab.type("Name", "Cloud")
  tab.type("Color", "#0012ab")
  tab.reload()
  expect tab.texts(css("#regions strong")) == sample_names + ["Cloud"]
  expect tab.attribute(css("#easel [data-region='7']"), "fill") == "#0012abff"
}

test "a removed region leaves the master, and Undo brings it back" {
  tab = open_tab("/")
  tab.click("Paint Sky")
  tab.click("Remove Sky")
  expect tab.count(css("#preview [data-region]")) == 5
  tab.click("Undo")
  expect tab.count(css("#preview [data-region]")) == 6 and tab.is_disabled("Undo")
  tab.click("Redo")
  expect tab.texts(css("#regions strong")) == sample_names[..5]
}

test "typing a name is one step to undo" {
  tab = open_tab("/")
  tab.type("Name", "S")
  tab.type("Name", "Sea")
  tab.click("Undo")
  expect tab.value("Name") == "The wave" and tab.is_disabled("Undo")
}

test "a chosen texture is drawn until the choice is handed back" {
  tab = open_tab("/")
  wave = css("#preview [data-region='3']")
  tab.type("Texture", "Always rings")
  expect tab.attribute(wave, "data-texture") == "rings"
  tab.type("Texture", "Choose for me")
  expect tab.attribute(wave, "data-texture") == "waves"
}

test "Undo can't erase another tab's work" {
  (first, second) = (open_tab("/"), open_tab("/"))
  first.type("Name", "Sea")
  second.type("Name", "Ocean")
  expect first.value("Name") == "Ocean" and first.is_disabled("Undo")
}

test "work goes on when the browser's storage is full" {
  tab = open_tab("/")
  tab.set_storage_full(true)
  tab.click("Add a region")
  expect tab.count(css("#regions li")) == 7
}

test "there can be sixteen regions, and removing one makes room for another" {
  tab = open_with(sixteen_tiles())
  limit = "A picture can have up to 16 regions."
  expect tab.is_disabled("Add a region") and tab.is_visible(limit)
  tab.click("Remove Tile 1")
  expect tab.is_visible("Tile 1 was removed. Undo brings it back.")
  expect tab.is_enabled("Add a region") and not tab.is_visible(limit)
}
