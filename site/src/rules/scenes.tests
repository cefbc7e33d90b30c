// Whole pictures for tests, whether of the rules or of the page.
import ./brushes { middle_of }
import ./details { Detail }
import ./grid { Block, Point, RegionId, block_at }
import ./picture { Picture, Region }
import ./textures { Texture }

// A landscape picture with a rectangular region for each name. Their ids go up from 1.
pub fn picture_of(blocks: [(Str, Block)]) -> Picture {
  var made = Picture(:landscape)
  for (name, block) in blocks {
    id = made.add_region() else panic("too many regions")
    made.update_region(Region { id, name, color: 0x808080 })
    for y in block.top..block.bottom {
      made.paint_cells(
        List.filled_by(block.right - block.left, i => Point { x: block.left + i, y }),
        id,
      )
    }
  }

  made
}

// Adds a detail, whose strokes go straight from the middle of one cell to the next.
pub fn add_detail(edit scene: Picture, name: Str, strokes: [List<(Int, Int)>]) {
  id = scene.add_detail() else panic("too many details")
  scene.update_detail(Detail { id, name })
  for stroke in strokes {
    scene.draw(id, stroke.map(((x, y)) => middle_of(Point { x, y })))
  }
}

pub fn pin(edit scene: Picture, id: RegionId, texture: Texture) {
  scene.update_region(Region { ..(scene.region(id) else panic("no such region")), pinned: texture })
}

pub fn with_spot(take scene: Picture, x: Int, y: Int, region: RegionId = 1) -> Picture {
  scene.set_spot(region, Point { x, y })
  scene
}

pub fn seascape() -> Picture {
  picture_of([("Sky", block_at(0, 0, 160, 56)), ("Sea", block_at(0, 56, 160, 56))])
}

// As many regions as there can be, which are named "Tile 1" to "Tile 16". Its key has three pages.
pub fn sixteen_tiles() -> Picture {
  names = List.filled_by(16, i => "Tile {i + 1}")
  picture_of(List.filled_by(16, i => (names[i][..], block_at(i % 4 * 40, i / 4 * 28, 40, 28))))
}

// This has several warnings at once, which are `troubles`.
pub fn troubled_picture() -> Picture {
  var scene = picture_of([
    ("Sky", block_at(0, 0, 160, 40)),
    ("Sea", block_at(0, 40, 160, 36)),
    ("Sand", block_at(0, 76, 160, 36)),
    ("Star", block_at(20, 10, 3, 3)),
    ("Moon", block_at(40, 10, 3, 3)),
    ("Gull", block_at(0, 0, 0, 0)),
  ])
  scene.paint_cells([Point { x: 140, y: 5 }], 2)
  for (id, texture) in [(1, Texture.zigzags), (2, :waves), (3, :waves)] {
    pin(edit scene, id, texture)
  }

  scene
}

pub const troubles: List<Text> = [
  "Star disappears from the raised picture.",
  "Moon disappears from the raised picture.",
  "Sky touches Sea, and zigzags and wavy lines feel alike.",
  "Sea touches Sand, and both are wavy lines.",
  "Parts of Sea are too thin to read.",
  "Gull has no paint.",
]
