import test_tabs { BrowserTab, css }
import ../rules/grid { block_at }
import ../rules/scenes { picture_of }
import ./hands { open_with }

with test_tabs

fn open_readers() -> BrowserTab {
  tab = open_with(picture_of([
    ("Sky", block_at(0, 0, 160, 104)), ("Sea", block_at(0, 104, 160, 8)),
  ]))
  tab.click("Readers")
  tab
}

// The corners of the sea's raised outline, which are where its curves aim.
fn sea_corners(tab: BrowserTab) -> List<Text> {
  outline = tab.attribute(css("#preview-2 path"), "d") else ""
  outline.split('Q').list()[1..].map(curve => curve.words().list()[..2].join(","))
}

test "a wider gap moves the raised edge back" {
  tab = open_readers()
  expect sea_corners(tab) == ["0,1575", "2400,1575", "2400,1680", "0,1680"]
  tab.type("Smallest gap", "6")
  expect tab.texts(css("#gap")) == ["9 mm"]
  expect sea_corners(tab) == ["0,1605", "2400,1605", "2400,1680", "0,1680"]
}

test "a band stays raised until the smallest feature is wider than it" {
  tab = open_readers()
  tab.type("Smallest feature", "7")
  expect tab.texts(css("#feature")) == ["10.5 mm"] and tab.count(css("#preview [data-region]")) == 2
  tab.type("Smallest feature", "8")
  expect tab.count(css("#preview [data-region]")) == 1
}

test "marking two textures as alike parts them, until the mark is removed" {
  tab = open_readers()
  sea = css("#preview [data-region='2']")
  tab.click("wavy lines")
  tab.click("fine dots")
  expect tab.texts(css("#pairs span"))[0] == "fine dots and wavy lines"
  expect tab.attribute(sea, "data-texture") == "level_lines"
  tab.click("Unmark fine dots and wavy lines")
  expect tab.attribute(sea, "data-texture") == "waves"
}

test "picking one texture twice, or a pair that's already marked, changes nothing" {
  tab = open_readers()
  for name in ["rings", "rings", "level lines", "upright lines"] { tab.click(name) }
  expect tab.count(css("#pairs li")) == 6 and tab.is_disabled("Undo")
}

test "labels lose their braille when only numerals are wanted" {
  tab = open_readers()
  dots = css("#preview path[stroke-width='14']")
  expect tab.count(dots) == 2
  tab.type("Labels", "Numerals only")
  expect tab.count(dots) == 0
}
