// Regions that are too narrow for a texture, as the page shows them.
import test_tabs { BrowserTab, css }
import ../rules/grid { Block, RegionId, block_at }
import ../rules/picture { Picture }
import ../rules/scenes { picture_of, pin }
import ./hands { open_with, problems }

with test_tabs

// Sky, Sea and Sun, and then these.
fn seascape_with(blocks: [(Str, Block)]) -> Picture {
  backdrop = [
    ("Sky", block_at(0, 0, 160, 56)),
    ("Sea", block_at(0, 56, 160, 56)),
    ("Sun", block_at(130, 8, 16, 16)),
  ]

  picture_of(backdrop[..] + blocks)
}

fn texture_of(tab: BrowserTab, id: RegionId) -> Text? {
  tab.attribute(css("#preview [data-region='{id}']"), "data-texture")
}

test "a narrow region is solid on the master, in the key and in the tour, once thickened too" {
  height = each(5, 3)
  tab = open_with(seascape_with([("Cloud", block_at(20, 20, 80, height))]))
  if height == 3 { tab.click("Thicken Cloud") }
  expect texture_of(tab, 4) == "solid" and problems(tab) == []
  expect tab.attribute(css("#key li:nth-child(4) svg"), "data-texture") == "solid"
  tab.click("Export")
  expect tab.texts(css("#tour p"))[5].contains("Its texture is solid,")
}

test "of two narrow regions that touch, one is solid and the other has a warning" {
  var scene = seascape_with([("Star", block_at(40, 20, 5, 5)), ("Moon", block_at(45, 20, 5, 5))])
  (pinned, solid, other): (RegionId?, RegionId, Str) =
    each((none, 4, "Moon"), (4, 4, "Moon"), (5, 5, "Star"))
  if pinned is some(id) { pin(edit scene, id, :solid) }
  tab = open_with(scene)
  expect texture_of(tab, solid) == "solid" and texture_of(tab, 9 - solid) != "solid"
  expect problems(tab) == ["{other} is too narrow for its texture."]
}

const narrow_pole = "Pole is too narrow for its texture."

fn open_with_pole(width: Int) -> BrowserTab {
  var scene = picture_of([("Pole", block_at(20, 20, width, 70))])
  pin(edit scene, 1, :upright_lines)
  open_with(scene)
}

test "a narrow region keeps her texture, with a warning that the export and the tour pass on" {
  tab = open_with_pole(5)
  expect texture_of(tab, 1) == "upright_lines" and problems(tab) == [narrow_pole]
  expect tab.texts(css("#checks small")) == ["Choose solid for it, or paint it wider."]
  tab.click("Export")
  expect tab.texts(css("#open-warnings li")) == [narrow_pole]
  expect tab.texts(css("#tour p")).last() == "The texture of Pole may be hard to feel."
}

test "the warning goes if the region is solid, or 9 mm wide" {
  tab = open_with_pole(5)
  tab.type("Texture", "Always solid")
  expect problems(tab) == [] and problems(open_with_pole(6)) == []
}

test "each narrow region that has a texture has its own warning" {
  var scene = picture_of([("Door", block_at(60, 20, 4, 70)), ("Post", block_at(64, 20, 4, 70))])
  pin(edit scene, 1, :level_lines)
  pin(edit scene, 2, :mesh)
  expect problems(open_with(scene))
    == ["Door is too narrow for its texture.", "Post is too narrow for its texture."]
}
