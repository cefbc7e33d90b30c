// The textures that a region can have, and which of them the readers mix up.
import json { Json }

// Textures of different families contrast the most.
pub type Family = flat | dotted | ruled | winding

pub table Texture | label: Str      | family: Family {
  fine_dots       | "fine dots"     | :dotted
  waves           | "wavy lines"    | :winding
  level_lines     | "level lines"   | :ruled
  large_dots      | "large dots"    | :dotted
  mesh            | "square mesh"   | :flat
  slanted_lines   | "slanted lines" | :ruled
  rings           | "rings"         | :dotted
  zigzags         | "zigzags"       | :winding
  upright_lines   | "upright lines" | :ruled
  solid           | "solid"         | :flat
}

pub Texture is Json

// The pairs that the educator has marked as feeling alike.
pub type Likeness { pairs: List<(Texture, Texture)> }

pub Likeness is Json

pub fn Likeness.new(pairs: [(Texture, Texture)] = []) -> Likeness { Likeness { pairs } }

// A first guess, for the educator to correct with her own readers.
pub fn Likeness.usual() -> Likeness {
  Likeness([
    (:level_lines, :upright_lines),
    (:level_lines, :slanted_lines),
    (:upright_lines, :slanted_lines),
    (:level_lines, :waves),
    (:waves, :zigzags),
    (:large_dots, :rings),
  ])
}

// A texture always feels like itself.
pub fn Likeness.are_alike(self, a: Texture, b: Texture) -> Bool {
  a == b or @pairs.has((a, b)) or @pairs.has((b, a))
}

// Each marked pair once, in the order of the textures.
pub fn Likeness.listed(self) -> List<(Texture, Texture)> {
  Texture.all.flat_map(
    a => Texture.all[Int(a) + 1..].filter(b => @are_alike(a, b)).map(b => (a, b))
  )
}

pub fn Likeness.mark(edit self, a: Texture, b: Texture, is_alike: Bool) {
  claim @are_alike(a, b) == (is_alike or a == b) and @are_alike(b, a) == @are_alike(a, b)
  claim every c: Texture {
    every d: Texture {
      (c, d) == (a, b) or (c, d) == (b, a) or @are_alike(c, d) == (old self).are_alike(c, d)
    }
  }

  @pairs.retain(pair => pair != (a, b) and pair != (b, a))
  if is_alike { @pairs.push((a, b)) }
}

test "a mark can be taken back from either side" {
  var likeness = Likeness()
  likeness.mark(:rings, :mesh, true)
  expect likeness.are_alike(:mesh, :rings)
  likeness.mark(:mesh, :rings, false)
  expect not likeness.are_alike(:rings, :mesh)
}
