// Chooses a texture for each region, so that neighbors contrast. This is a search with a limit on
// its effort. Whatever it proposes, the master warns of each pair of neighbors that feel alike.
import ./contacts { Contacts }
import ./grid { RegionId }
import ./textures { Likeness, Texture }

// This keeps the page quick when no perfect answer exists.
const max_tries = 3000

// A region that needs a texture. It has a `pinned` one if the educator has chosen for it.
pub data Wish { region: RegionId, pinned: Texture? = none, is_small: Bool = false }

pub data Choice { region: RegionId, texture: Texture }

type Search {
  contacts: Contacts,
  likeness: Likeness,
  chosen: List<Choice>,
  best: List<Choice>,
  fewest_clashes: Int = Int.max_value(),
  tries: Int = 0,
}

pub fn assign(wishes: [Wish], contacts: Contacts, likeness: Likeness) -> List<Choice> {
  // Every pin is among the choices, and the others are only for regions that have no pin.
  claim every wish in wishes {
    if wish.pinned is some(texture) { result.has(Choice { region: wish.region, texture }) }
  }

  claim every choice in result {
    any wish in wishes {
      wish.region == choice.region and (wish.pinned is none or wish.pinned == choice.texture)
    }
  }

  pinned = wishes.filter_map(wish => Choice { region: wish.region, texture: try wish.pinned })
  var search = Search { contacts, likeness, chosen: pinned, best: pinned }

  // Going by id means that reordering the tour doesn't change the textures.
  search.extend(wishes.filter(wish => wish.pinned is none).sorted_by(wish => wish.region), 0)
  search.best
}

// `longer` has all the choices in `chosen`, and any others are for regions that are `waiting`.
spec fn builds_on(longer: [Choice], chosen: [Choice], waiting: [Wish]) -> Bool {
  (every choice in chosen { longer.has(choice) }) and every choice in longer {
    chosen.has(choice) or any wish in waiting { wish.region == choice.region }
  }
}

fn Search.extend(edit self, waiting: [Wish], clashes: Int) {
  claim @chosen == old @chosen
  claim @best == old @best or builds_on(@best, @chosen, waiting)

  // A region that's running out of textures goes first, which finds dead ends early.
  wish = waiting.min_by(it => min(@count_options(it.region), 3)) else {
    @best = @chosen
    @fewest_clashes = clashes
    return
  }

  rest = waiting.filter(it => it.region != wish.region)
  ranked = Texture.all.sorted_by(it => (@count_clashes(wish.region, it), @dullness(wish, it)))
  for texture in ranked {
    total = clashes + @count_clashes(wish.region, texture)
    if total >= @fewest_clashes or @tries >= max_tries { return }
    @tries += 1
    @chosen.push(Choice { region: wish.region, texture })
    @extend(rest, total)
    _ = @chosen.pop()
  }
}

fn Search.count_options(self, region: RegionId) -> Int {
  Texture.all.count(texture => @count_clashes(region, texture) == 0)
}

fn Search.count_clashes(self, region: RegionId, texture: Texture) -> Int {
  @chosen.count(
    it => @contacts.touch(region, it.region) and @likeness.are_alike(texture, it.texture)
  )
}

// Ranks textures that clash equally. A solid area is clearest when it's small, and blisters on
// swell paper when it's large. After that, it's best to be unused, and then to be unlike the
// neighbors.
fn Search.dullness(self, wish: Wish, texture: Texture) -> (Bool, Int, Bool, Int) {
  is_solid = texture == :solid
  uses = @chosen.count(it => it.texture == texture)
  relatives = @chosen.count(
    it => @contacts.touch(wish.region, it.region) and it.texture.family == texture.family
  )
  (is_solid and not wish.is_small, uses, not is_solid, relatives)
}
