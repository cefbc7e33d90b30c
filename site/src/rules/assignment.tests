import ./grid { Grid }
import ./sketches { Patch, clashes_among, patchwork, sketch }

fn plain_wishes(count: Int) -> List<Wish> { List.filled_by(count, i => Wish { region: i + 1 }) }

// The textures that regions 1, 2 and so on are given.
fn textures_for(paint: Grid, wishes: [Wish], likeness: Likeness) -> List<Texture> {
  assign(wishes, contacts.find(paint, 1), likeness).sorted_by(it => it.region).map(it => it.texture)
}

fn all_alike_except(distinct: [(Texture, Texture)]) -> Likeness {
  var likeness = Likeness(Texture.all.flat_map(a => Texture.all.map(b => (a, b))))
  for (a, b) in distinct { likeness.mark(a, b, false) }
  likeness
}

test "neighbors get textures of different families, and none is used twice" {
  chosen = textures_for(sketch(["111222333444"]), plain_wishes(4), Likeness.usual())
  expect Set.of(chosen).size == 4
  for i in 1..4 { expect chosen[i - 1].family != chosen[i].family }
}

test "a pinned texture stays, and its neighbor gives way" {
  wishes = [Wish { region: 1 }, Wish { region: 2, pinned: :waves }]
  expect textures_for(sketch(["1122"]), wishes, Likeness([(:fine_dots, :waves)]))
    == [:level_lines, :waves]
}

test "solid goes to a small region" {
  wishes = [Wish { region: 1 }, Wish { region: 2, is_small: true }]
  expect textures_for(sketch(["1112"]), wishes, Likeness()) == [:fine_dots, :solid]
}

test "the search goes back on a first choice that leads nowhere" {
  likeness = all_alike_except([(:rings, :zigzags)])
  expect textures_for(sketch(["111222333"]), plain_wishes(3), likeness)
    == [:rings, :zigzags, :rings]
}

test "sixteen regions all get a texture, even when every pair is alike" {
  paint = Grid.filled_by(4, 4, (x, y) => y * 4 + x + 1)
  expect textures_for(paint, plain_wishes(16), all_alike_except([])).size == 16
}

test "three regions clash no more than they must" (
  patches: List<Patch>,
  distinct: List<(Texture, Texture)>,
) {
  paint = patchwork(patches)
  likeness = all_alike_except(distinct)
  touching = contacts.find(paint, 1)
  var fewest = 3
  for a in Texture.all {
    for b in Texture.all {
      for c in Texture.all {
        fewest = min(fewest, clashes_among([a, b, c], touching, likeness))
      }
    }
  }

  expect clashes_among(textures_for(paint, plain_wishes(3), likeness), touching, likeness) == fewest
}

fn narrow_wishes(count: Int) -> List<Wish> {
  List.filled_by(count, i => Wish { region: i + 1, is_narrow: true })
}

fn solid_regions(chosen: [Texture]) -> List<Int> {
  List.filled_by(chosen.size, i => i + 1).filter(region => chosen[region - 1] == :solid)
}

test "a small region gives up solid to a narrow one, but only if they touch" {
  wishes = [Wish { region: 1, is_small: true }, Wish { region: 2, is_narrow: true }]
  expect solid_regions(textures_for(sketch(["12"]), wishes, Likeness())) == [2]
  expect solid_regions(textures_for(sketch(["1....2"]), wishes, Likeness())) == [1, 2]
}

test "as many narrow regions are solid as can be, whatever order they were added in" {
  row = sketch(["444111555222666333777"])
  var wishes = narrow_wishes(7)
  expect solid_regions(textures_for(row, wishes, Likeness.usual())) == [4, 5, 6, 7]

  // Only the first of these three is clear of the one that she has made solid.
  wishes[3].pinned = :solid
  expect solid_regions(textures_for(sketch(["222111333444"]), wishes[..4], Likeness())) == [1, 4]
}

test "a narrow region that touches nothing is solid, though the others have to clash" {
  paint = Grid.filled_by(8, 3, (x, y) => {
    if x < 5 { y * 5 + x + 1 } else if x == 7 { 16 } else { grid.bare }
  })

  likeness = all_alike_except([(:rings, :zigzags), (:mesh, :waves), (:rings, :mesh)])
  expect textures_for(paint, narrow_wishes(16), likeness)[15] == :solid
}
