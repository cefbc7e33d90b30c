// Chooses a texture for each region, so that neighbors contrast. This is a search with a limit on
// its effort. Whatever it proposes, the master warns of each pair of neighbors that feel alike.
import ./contacts { Contacts }
import ./grid { RegionId }
import ./textures { Likeness, Texture }

// This keeps the page quick when no perfect answer exists.
const max_tries = 3000

// A region that needs a texture. It has a `pinned` one if the educator has chosen for it.
pub data Wish {
  region: RegionId,
  pinned: Texture? = none,
  is_small: Bool = false,
  is_narrow: Bool = false,
}

pub data Choice { region: RegionId, texture: Texture }

type Search {
  contacts: Contacts,
  likeness: Likeness,
  chosen: List<Choice>,
  best: List<Choice>,
  fewest_clashes: Int = Int.max_value(),
  tries_left: Int,
}

pub fn assign(wishes: [Wish], contacts: Contacts, likeness: Likeness) -> List<Choice> {
  proved require every a in wishes {
    every b in wishes { a.region != b.region or a.pinned == b.pinned }
  }

  claim keeps_pins(result, wishes)

  // Each narrow region in turn is made solid, unless that means more clashes.
  turns = narrow_in_turn(wishes, contacts, likeness)
  var best = propose(wishes, contacts, likeness, max_tries)
  for at, region in turns {
    invariant keeps_pins(best, wishes)

    clashes = count_alike(best, contacts, likeness)
    var trial = best.map(it => if it.region == region { solid_for(region) } else { it })

    // The other regions are only chosen again if one of them has to make way.
    if count_alike(trial, contacts, likeness) > clashes {
      solid = turns[..=at].filter(it => trial.has(solid_for(it)))
      trial = propose(with_solid(wishes, solid), contacts, likeness, max_tries / turns.size)
    }

    if count_alike(trial, contacts, likeness) <= clashes { best = trial }
  }

  best
}

// Every pin is among the choices, and the others are only for regions that have no pin.
spec fn keeps_pins(choices: [Choice], wishes: [Wish]) -> Bool {
  has_pins = every wish in wishes {
    if wish.pinned is some(texture) { choices.has(Choice { region: wish.region, texture }) }
  }

  has_pins and every choice in choices {
    any wish in wishes {
      wish.region == choice.region and (wish.pinned is none or wish.pinned == choice.texture)
    }
  }
}

fn solid_for(region: RegionId) -> Choice { Choice { region, texture: :solid } }

fn with_solid(wishes: [Wish], regions: [RegionId]) -> List<Wish> {
  wishes.map(it => if regions.has(it.region) { Wish { ..it, pinned: :solid } } else { it })
}

fn count_alike(choices: [Choice], contacts: Contacts, likeness: Likeness) -> Int {
  choices.sum(a => {
    choices.count(
      b => a.region < b.region
        and contacts.touch(a.region, b.region)
        and likeness.are_alike(a.texture, b.texture)
    )
  })
}

// The narrow regions that have no pin. It begins with as many as may all be solid at once.
fn narrow_in_turn(wishes: [Wish], contacts: Contacts, likeness: Likeness) -> List<RegionId> {
  claim every region in result {
    any wish in wishes { wish.region == region and wish.pinned is none }
  }

  narrow = wishes.filter(it => it.is_narrow and it.pinned is none).map(it => it.region).sorted()
  like_solid =
    wishes.filter(it => it.pinned is some(texture) and likeness.are_alike(texture, :solid))
  free = narrow.filter(region => not like_solid.any(it => contacts.touch(region, it.region)))
  first = most_apart(free, contacts)
  narrow.sorted_by(region => not first.has(region))
}

// As many of the regions as can be taken with no two touching. In a tie, the earlier ones win.
fn most_apart(regions: [RegionId], contacts: Contacts) -> List<RegionId> {
  first = regions.first() else return []
  apart = regions[1..].filter(it => not contacts.touch(first, it))
  with_first = [first][..] + most_apart(apart, contacts)
  if apart.size == regions.size - 1 { return with_first }
  without = most_apart(regions[1..], contacts)
  if without.size > with_first.size { without } else { with_first }
}

fn propose(wishes: [Wish], contacts: Contacts, likeness: Likeness, tries: Int) -> List<Choice> {
  claim keeps_pins(result, wishes)

  pinned = wishes.filter_map(wish => Choice { region: wish.region, texture: try wish.pinned })
  var search = Search { contacts, likeness, chosen: pinned, best: pinned, tries_left: tries }

  // Going by id means that reordering the tour doesn't change the textures.
  search.extend(wishes.filter(wish => wish.pinned is none).sorted_by(wish => wish.region), 0)
  search.best
}

// `longer` has all the choices in `chosen`, and any others are for regions that are `waiting`.
spec fn builds_on(longer: [Choice], chosen: [Choice], waiting: [Wish]) -> Bool {
  (every choice in chosen { longer.has(choice) }) and every choice in longer {
    chosen.has(choice) or any wish in waiting { wish.region == choice.region }
  }
}

fn Search.extend(edit self, waiting: [Wish], clashes: Int) {
  claim @chosen == old @chosen
  claim @best == old @best or builds_on(@best, @chosen, waiting)

  // A region that's running out of textures goes first, which finds dead ends early.
  wish = waiting.min_by(it => min(@count_options(it.region), 3)) else {
    @best = @chosen
    @fewest_clashes = clashes
    return
  }

  rest = waiting.filter(it => it.region != wish.region)
  ranked = Texture.all.sorted_by(it => (@count_clashes(wish.region, it), @dullness(wish, it)))
  for texture in ranked {
    total = clashes + @count_clashes(wish.region, texture)
    if total >= @fewest_clashes or @tries_left <= 0 { return }
    @tries_left -= 1
    @chosen.push(Choice { region: wish.region, texture })
    @extend(rest, total)
    _ = @chosen.pop()
  }
}

fn Search.count_options(self, region: RegionId) -> Int {
  Texture.all.count(texture => @count_clashes(region, texture) == 0)
}

fn Search.count_clashes(self, region: RegionId, texture: Texture) -> Int {
  @chosen.count(
    it => @contacts.touch(region, it.region) and @likeness.are_alike(texture, it.texture)
  )
}

// Ranks textures that clash equally. A solid area is clearest when it's small, and blisters on
// swell paper when it's large. After that, it's best to be unused, and then to be unlike the
// neighbors.
fn Search.dullness(self, wish: Wish, texture: Texture) -> (Bool, Int, Bool, Int) {
  is_solid = texture == :solid
  uses = @chosen.count(it => it.texture == texture)
  relatives = @chosen.count(
    it => @contacts.touch(wish.region, it.region) and it.texture.family == texture.family
  )
  (is_solid and not wish.is_small, uses, not is_solid, relatives)
}
