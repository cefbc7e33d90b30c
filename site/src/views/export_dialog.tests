import test_tabs { BrowserTab, css }
import ../drawing/read_back { ink_in_file, ink_of, ink_on_page }
import ../drawing/rulers
import ../rules/grid { block_at }
import ../rules/master
import ../rules/picture { Picture }
import ../rules/scenes {
  add_detail, picture_of, seascape, sixteen_tiles, troubled_picture, troubles,
}
import ../samples/great_wave
import ./hands { open_with }

with test_tabs

fn open_export() -> BrowserTab {
  tab = open_with(picture_of([
    ("Sky", block_at(0, 0, 160, 56)),
    ("Star", block_at(20, 20, 3, 3)),
    ("海", block_at(0, 56, 160, 56)),
  ]))
  tab.click("Tour")
  tab.type("Title", "Night")
  tab.type("About Sky", "It's dark")
  tab.click("Export")
  tab
}

test "the warnings are repeated before anything is exported" {
  expect open_export().texts(css("#open-warnings li")) == [
    "Star disappears from the raised picture.",
    "“海” has a character with no braille here, so the key has it in print alone.",
  ]
}

test "the master's file is at true size, in black and white, with the shapes that the page shows" {
  tab = open_export()
  tab.click("Master (SVG)")
  expect tab.downloads().map(file => file.name) == ["Night - master.svg"]
  file = tab.downloads()[0].text()
  expect file.contains(`width="264mm" height="192mm" viewBox="-120 -120 2640 1920"`)
  for region in [1, 3] {
    outline = tab.attribute(css("#preview-{region} path"), "d") else panic("no outline")
    expect file.contains("<clipPath id=\"area-{region}\"><path d=\"{outline}\"")
  }

  expect file.split_text("<path").list().size - 1 == tab.count(css("#preview path"))
  for word in file.words() {
    if word.starts_with("fill=") or word.starts_with("stroke=") {
      expect word.split('"').list()[1] is "black" | "white" | "none"
    }
  }
}

test "the key's file names each labeled region once" {
  tab = open_export()
  tab.click("Key (SVG)")
  file = tab.downloads()[0].text()
  expect [">Sky<", ">海<", ">Star<"].map(name => file.split_text(name).list().size - 1) == [1, 1, 0]
}

test "the tour's file has the words that are shown" {
  tab = open_export()
  expect tab.texts(css("#tour h3"))
    == ["Night", "Finding your way", "1. Sky", "2. 海", "Good to know"]
  tab.click("Tour (text)")
  expect tab.downloads()[0].text().contains("It borders 海. It's dark.\n\n2. 海\n")
}

test "a printout has the master at true size, and none of the controls" {
  tab = open_export()
  expect tab.is_visible("Master (SVG)")
  tab.set_printing(true)
  millimeters = tab.bounding_box(css("[aria-label='The master']")).width / 96.0 * 25.4
  expect 263.9 < millimeters < 264.1 and not tab.is_visible("Master (SVG)")
}

fn export_of(scene: Picture) -> BrowserTab {
  tab = open_with(scene)
  tab.click("Export")
  tab
}

test "the preview, the printout and the file all have exactly the master's ink" {
  var scene = if each(true, false) { great_wave.paint() } else { sixteen_tiles() }
  scene.readers.gap = 3
  ink = ink_of(drawing.of_master(master.make(scene.plan()), scene.readers))
  tab = export_of(scene)
  expect ink_on_page(tab, "#preview") == ink
  expect ink_on_page(tab, "[aria-label='The master']") == ink
  expect tab.count(css("#preview [data-region]")) == scene.regions.size
  tab.click("Master (SVG)")
  expect tab.downloads().map(file => ink_in_file(file.text())) == [ink]
}

test "every page of a long key is shown and downloaded, with exactly its ink" {
  scene = sixteen_tiles()
  pages = key_pages.lay_out(scene, master.make(scene.plan())).map(ink_of)
  expect pages.flat_map(page => page.prints).map(line => line.text)
    == ["Key: Untitled"] + List.filled_by(16, i => "Tile {i + 1}")

  tab = export_of(scene)
  expect tab.count(css("[aria-label='The key']")) == 3
  for i, page in pages {
    expect ink_on_page(tab, ".leaf:nth-child({i + 2}) > svg") == page
  }

  tab.click("Key (SVG)")
  expect tab.downloads().map(file => file.name)
    == List.filled_by(3, i => "Untitled - key {i + 1} of 3.svg")
  expect tab.downloads().map(file => ink_in_file(file.text())) == pages
}

test "a printout has every page of a long key, at true size and one below another" {
  tab = export_of(sixteen_tiles())
  tab.set_printing(true)
  leaves = tab.bounding_boxes(css(".leaf > svg"))
  expect leaves.size == 4
  for i, leaf in leaves {
    expect 263.9 < leaf.width / 96.0 * 25.4 < 264.1 and 191.9 < leaf.height / 96.0 * 25.4 < 192.1
    if i > 0 { expect leaf.y >= leaves[i - 1].y + leaves[i - 1].height }
  }
}

test "several warnings are all repeated, with or without braille, and the tour passes them on" {
  var scene = troubled_picture()
  scene.readers.lettering = each(:both, :numerals)
  tab = export_of(scene)
  expect tab.texts(css("#open-warnings li")) == troubles
  expect tab.texts(css("#tour p")).last()
    == [
      "Star is in the artwork, but is too small to raise.",
      "Moon is in the artwork, but is too small to raise.",
      "Sky and Sea may feel alike, so feel for the channel between them.",
      "Sea and Sand may feel alike, so feel for the channel between them.",
      "The finest details of Sea are left out.",
    ].join(" ")
}

test "a gently slanting band is at most 0.75 mm under the smallest feature in the master's file" {
  var scene = picture_of([("Horizon", block_at(20, 20, 3, 3))])
  for i in 0..80 {
    scene.paint_cells(grid.Point { x: 21 + i, y: 21 + i / 20 }.surroundings(), 1)
  }

  tab = export_of(scene)
  expect tab.count(css("#open-warnings")) == 0
  tab.click("Master (SVG)")
  outline = ink_in_file(tab.downloads()[0].text()).marks[0].clip else panic("no outline")
  expect rulers.narrow_places(outline, 37.5).size == 0
  expect rulers.narrow_places(outline, 45.1).size > 0
}

test "a horizon is one even slope in the master's file, and on the page" {
  var scene = picture_of([])
  add_detail(edit scene, "Horizon", [[(10, 40), (150, 47)]])
  add_detail(edit scene, "Sun", [[(20, 20)]])
  tab = export_of(scene)
  tab.click("Master (SVG)")
  ink = ink_in_file(tab.downloads()[0].text())

  // The frame comes first.
  expect ink.marks[2..] == [
    read_back.Mark { path: "M 157.5 607.5 L 2257.5 712.5", width: 15 },
    read_back.Mark { path: "M 307.5 307.5 h0.1", width: 45 },
  ]
  expect ink_on_page(tab, "#preview") == ink
    and ink_on_page(tab, "[aria-label='The master']") == ink
}

test "a mast's clearing has no edge round it, on the page or in the file" {
  var scene = seascape()
  add_detail(edit scene, "Mast", [[(80, 20), (80, 70)]])
  tab = export_of(scene)
  tab.click("Master (SVG)")
  ink = ink_in_file(tab.downloads()[0].text())
  expect ink_on_page(tab, "#preview") == ink
    and ink_on_page(tab, "[aria-label='The master']") == ink

  // Sea's outline goes down round the clearing. Its edge begins on one side, and ends on the other.
  sea = ink.marks[3]
  expect (sea.clip else "").contains("1170 855 L 1170 1095 L 1245 1095 L 1245 855")
  expect sea.path.starts_with("M 1245 855 L") and sea.path.contains(" L 1170 855 M ")
  for edge in [ink.marks[1], sea] {
    for position in rulers.positions_along(edge.path) {
      expect not (1169.0 < position.x < 1246.0
        and (269.0 < position.y < 824.0 or 856.0 < position.y < 1096.0))
    }
  }
}

test "each of a detail's five lines is inked on the master, and counted in its stop" {
  var scene = picture_of([])
  add_detail(edit scene, "Fence", List.filled_by(5, i => [(20 + 10 * i, 20), (20 + 10 * i, 40)]))
  tab = export_of(scene)
  posts = ["307.5", "457.5", "607.5", "757.5", "907.5"].map(x => "M {x} 307.5 L {x} 607.5")
  expect ink_on_page(tab, "[aria-label='The master']").marks
    .has(read_back.Mark { path: posts.join(" "), width: 15 })
  expect tab.texts(css("#tour p")).last() == "Feel for 5 lines at the top left and at the top."
}
