// Tells whether smoothing would leave a shape too narrow. A shape can only be pinched at an inside
// corner, which smoothing never adds, so it's enough that each cut keeps clear of those across from
// it. Lengths are in tenths of a millimeter.
import ../rules/brushes { Position, distance_to_segment }
import ../rules/grid { cell_length }
import ../rules/thin { Feature }

// A band may be half a cell under the smallest feature, as a neck may. A little of that is kept
// back for the rounding of a path's numbers.
const allowance = F64(cell_length) / 2.0 - 0.15

// A cut is across from a notch if they head within 60 degrees of opposite ways.
const least_opposition = 0.5

// An inside corner of an outline, which heads past it at an angle that's in radians.
pub data Notch { at: Position, heading: F64 }

// They're in order from the top.
pub type Notches { all: List<Notch>, least_width: F64 }

pub fn Notches.new(take all: List<Notch>, feature: Feature) -> Notches {
  all.sort_with((a, b) => a.at.y < b.at.y)
  Notches { all, least_width: F64(feature * cell_length) - allowance }
}

// A line's ends count too, since one that ends at a neck can narrow the whole band that leads to
// it.
pub fn Notches.pinch_line(self, from: Position, to: Position) -> Bool {
  not @too_near(from, to).is_empty()
}

// A curve that's nearest to a notch at one of its ends only tapers, as the tip of a corner does.
pub fn Notches.pinch_curve(self, positions: [Position]) -> Bool {
  (start, end) = (positions[0], positions[positions.size - 1])
  for i in 1..positions.size {
    for notch in @too_near(positions[i - 1], positions[i]) {
      to_ends = min(distance(notch, start), distance(notch, end))
      to_here = distance_to_segment(notch, positions[i - 1], positions[i])
      if to_here < to_ends and not to_here.is_near(to_ends, 0.001) { return true }
    }
  }

  false
}

fn distance(a: Position, b: Position) -> F64 { (a.x - b.x).hypot(a.y - b.y) }

// Where the notches are that face this edge from too near. It has the shape on its right.
fn Notches.too_near(self, from: Position, to: Position) -> List<Position> {
  first = @all.partition_point(it => it.at.y < min(from.y, to.y) - @least_width)
  end = @all.partition_point(it => it.at.y < max(from.y, to.y) + @least_width)
  (run, rise) = (to.x - from.x, to.y - from.y)
  @all[first..end].filter_map(notch => {
    is_near = run * (notch.at.y - from.y) > rise * (notch.at.x - from.x)
      and distance_to_segment(notch.at, from, to) < @least_width
    if is_near and (rise.atan2(run) - notch.heading).cos() <= -least_opposition {
      notch.at
    } else {
      none
    }
  })
}
