import test_tabs { BrowserTab, css }
import ../rules/grid { block_at }
import ./hands { open_with, picture_of }

with test_tabs

fn open_export() -> BrowserTab {
  tab = open_with(picture_of([
    ("Sky", block_at(0, 0, 160, 56)),
    ("Star", block_at(20, 20, 3, 3)),
    ("海", block_at(0, 56, 160, 56)),
  ]))
  tab.click("Tour")
  tab.type("Title", "Night")
  tab.type("About Sky", "It's dark")
  tab.click("Export")
  tab
}

test "the warnings are repeated before anything is exported" {
  expect open_export().texts(css("#open-warnings li")) == [
    "Star disappears from the raised picture.",
    "“海” has a character with no braille here, so the key has it in print alone.",
  ]
}

test "the master's file is at true size, in black and white, with the shapes that the page shows" {
  tab = open_export()
  tab.click("Master (SVG)")
  expect tab.downloads().map(file => file.name) == ["Night - master.svg"]
  file = tab.downloads()[0].text()
  expect file.contains(`width="264mm" height="192mm" viewBox="-120 -120 2640 1920"`)
  for region in [1, 3] {
    outline = tab.attribute(css("#preview-{region} path"), "d") else panic("no outline")
    expect file.contains("<clipPath id=\"area-{region}\"><path d=\"{outline}\"")
  }

  expect file.split_text("<path").list().size - 1 == tab.count(css("#preview path"))
  for word in file.words() {
    if word.starts_with("fill=") or word.starts_with("stroke=") {
      expect word.split('"').list()[1] is "black" | "white" | "none"
    }
  }
}

test "the key's file names each labeled region once" {
  tab = open_export()
  tab.click("Key (SVG)")
  file = tab.downloads()[0].text()
  expect [">Sky<", ">海<", ">Star<"].map(name => file.split_text(name).list().size - 1) == [1, 1, 0]
}

test "the tour's file has the words that are shown" {
  tab = open_export()
  expect tab.texts(css("#tour h3"))
    == ["Night", "Finding your way", "1. Sky", "2. 海", "Good to know"]
  tab.click("Tour (text)")
  expect tab.downloads()[0].text().contains("It borders 海. It's dark.\n\n2. 海\n")
}

test "a printout has the master at true size, and none of the controls" {
  tab = open_export()
  expect tab.is_visible("Master (SVG)")
  tab.set_printing(true)
  millimeters = tab.bounding_box(css("[aria-label='The master']")).width / 96.0 * 25.4
  expect 263.9 < millimeters < 264.1 and not tab.is_visible("Master (SVG)")
}
