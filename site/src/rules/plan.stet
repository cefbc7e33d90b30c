// A picture without its words or colors.
import ./details { Detail }
import ./grid { Grid, Point, RegionId }
import ./readers { Readers }
import ./textures { Texture }

// A region, with the texture and the spot for its label that the educator chose, if she did.
pub data Part { region: RegionId, pinned: Texture? = none, spot: Point? = none }

// All that a master depends on. The parts and the details are in the order of the tour.
pub data Plan {
  paint: Grid,
  parts: List<Part>,
  details: List<Detail> = [],
  readers: Readers = Readers {},
}
  where every later in 0..parts.size {
    every earlier in 0..later { parts[earlier].region != parts[later].region }
  }
