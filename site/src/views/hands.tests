// Steps that the page tests share.
import json
import test_tabs { BrowserTab, css, open_blank_tab }
import ../rules/brushes { middle_of }
import ../rules/details { Detail }
import ../rules/grid { Block, Point, RegionId, block_at }
import ../rules/picture { Picture, Region }
import ../rules/textures { Texture }

// A landscape picture with a rectangular region for each name. Their ids go up from 1.
pub fn picture_of(blocks: [(Str, Block)]) -> Picture {
  var made = Picture(:landscape)
  for (name, block) in blocks {
    id = made.add_region() else panic("too many regions")
    made.update_region(Region { id, name, color: 0x808080 })
    for y in block.top..block.bottom {
      made.paint_cells(
        List.filled_by(block.right - block.left, i => Point { x: block.left + i, y }),
        id,
      )
    }
  }

  made
}

// Adds a detail, whose strokes go straight from the middle of one cell to the next.
pub fn add_detail(edit scene: Picture, name: Str, strokes: [List<(Int, Int)>]) {
  id = scene.add_detail() else panic("too many details")
  scene.update_detail(Detail { id, name })
  for stroke in strokes {
    scene.draw(id, stroke.map(((x, y)) => middle_of(Point { x, y })))
  }
}

// As many regions as there can be, which are named "Tile 1" to "Tile 16". Its key has three pages.
pub fn sixteen_tiles() -> Picture {
  names = List.filled_by(16, i => "Tile {i + 1}")
  picture_of(List.filled_by(16, i => (names[i][..], block_at(i % 4 * 40, i / 4 * 28, 40, 28))))
}

pub fn pin(edit scene: Picture, id: RegionId, texture: Texture) {
  scene.update_region(Region { ..(scene.region(id) else panic("no such region")), pinned: texture })
}

// This has several warnings at once, which are `troubles`.
pub fn troubled_picture() -> Picture {
  var scene = picture_of([
    ("Sky", block_at(0, 0, 160, 40)),
    ("Sea", block_at(0, 40, 160, 36)),
    ("Sand", block_at(0, 76, 160, 36)),
    ("Star", block_at(20, 10, 3, 3)),
    ("Moon", block_at(40, 10, 3, 3)),
    ("Gull", block_at(0, 0, 0, 0)),
  ])
  scene.paint_cells([Point { x: 140, y: 5 }], 2)
  for (id, texture) in [(1, Texture.zigzags), (2, :waves), (3, :waves)] {
    pin(edit scene, id, texture)
  }

  scene
}

pub const troubles: List<Text> = [
  "Star disappears from the raised picture.",
  "Moon disappears from the raised picture.",
  "Sky touches Sea, and zigzags and wavy lines feel alike.",
  "Sea touches Sand, and both are wavy lines.",
  "Parts of Sea are too thin to read.",
  "Gull has no paint.",
]

// A test can only fill the :unsent area once the page is open, so this uses the page's fallback.
pub fn open_with(saved: Picture) -> BrowserTab {
  tab = open_blank_tab()
  tab.store(:local, "picture", json.encode(saved))
  tab.visit("/")
  tab
}

pub fn point_at_cell(tab: BrowserTab, x: Int, y: Int) {
  tab.point_at(css("#easel"), F64(x * 15), F64(y * 15))
}

pub fn drag_through(tab: BrowserTab, positions: [(Int, Int)]) {
  for i, (x, y) in positions {
    point_at_cell(tab, x, y)
    if i == 0 { tab.pointer_down() }
  }

  tab.pointer_up()
}

pub fn painted_outline(tab: BrowserTab, region: Int) -> Text? {
  tab.attribute(css("#easel [data-region='{region}']"), "d")
}
