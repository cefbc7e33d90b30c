// Compares the textures of narrow regions with every other choice that the page could have made.
import random
import ./grid { block_at }
import ./master
import ./plan { Part, Plan }
import ./readers { Readers }
import ./sketches { Patch, Scribble, clashes_among, patchwork, scribbled }
import ./textures { Likeness, Texture }

// Three regions are heaped together, and are about as wide as a texture needs.
fn random_heap(edit rng: random.Rng) -> Plan {
  patches = List.filled_by(3, i => {
    (width, height) = (5 + rng.below(10), 5 + rng.below(10))
    Patch { left: 14 + rng.below(16), top: 14 + rng.below(16), width, height, cell: i + 1 }
  })

  parts = [2, 3, 1].map(region => {
    Part { region, pinned: [Texture.solid, :waves, :mesh].get(rng.below(10)) }
  })

  share_alike = [0.0, 0.3, 0.8][rng.below(3)]
  pairs = Texture.all.flat_map(a => Texture.all[Int(a) + 1..].map(b => (a, b)))
  likeness = Likeness(pairs.filter(_ => rng.chance(share_alike)))
  dot = Scribble { detail: 1, start: (rng.below(48), rng.below(48)), turns: [] }
  readers = Readers { feature: 2 + rng.below(2), gap: 1 + rng.below(2), likeness }
  Plan { paint: patchwork(patches), parts, details: scribbled([dot], readers.feature), readers }
}

fn has_no_room(region: RegionId, raised: Grid) -> Bool {
  cells = raised.points_of(region)
  not cells.is_empty() and cells.all(it => raised.count_in(block_at(it.x, it.y, 6, 6), region) < 36)
}

// Each is the textures of regions 1, 2 and 3.
fn possible_choices(parts: [Part]) -> List<List<Texture>> {
  List
    .filled_by(1000, i => [i / 100, i / 10 % 10, i % 10].map(at => Texture.all[at]))
    .filter(it => parts.all(part => part.pinned is none or part.pinned == it[part.region - 1]))
}

test "a narrow region has a warning just if it isn't solid, and making it so would cost a clash" {
  set_time_limit(120s)
  var rng = random.new(1), made_solid = 0, warned = 0
  for _ in 0..400 {
    plan = random_heap(edit rng)
    made = master.make(plan)
    chosen = [1, 2, 3].map(id => made.texture(id))
    narrow = [1, 2, 3].filter(id => has_no_room(id, made.sheet.raised))
    solid = narrow.filter(id => chosen[id - 1] == :solid)
    for id in 1..=3 {
      expect made.warnings.count(it => it == :narrow(id))
        == if narrow.has(id) and not solid.has(id) { 1 } else { 0 }
    }

    // No choice has fewer clashes, or as few with another narrow region solid as well.
    clashes = clashes_among(chosen, made.contacts, plan.readers.likeness)
    for other in possible_choices(plan.parts) {
      other_clashes = clashes_among(other, made.contacts, plan.readers.likeness)
      other_solid = narrow.filter(id => other[id - 1] == :solid)
      is_more_solid = other_solid.size > solid.size and solid.all(id => other_solid.has(id))
      expect other_clashes > clashes or (other_clashes == clashes and not is_more_solid)
    }

    made_solid += solid.size
    warned += narrow.size - solid.size
  }

  expect made_solid >= 100 and warned >= 100
}
