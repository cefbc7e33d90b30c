// What the educator has to be told about a master. touch_check.stet says when each kind is due.
import ./details { DetailId }
import ./grid { RegionId }

pub type Warning =
  | vanished(RegionId)
  | alike(RegionId, RegionId)
  | narrow(RegionId)
  | unlabeled(RegionId)
  | misplaced(RegionId)
  | thin(RegionId)
  | neck(RegionId)
  | slit(RegionId)
  | cut_by_label(RegionId)
  | covered_by_labels(RegionId)
  | part_under_label(RegionId)
  | unpainted(RegionId)
  | covered_by_lines(RegionId)
  | piece_under_lines(RegionId)
  | crowded(DetailId, DetailId)
  | short(DetailId)
  | undrawn(DetailId)

// A serious warning means that a reader would miss a whole region, or not know what it is.
pub fn Warning.is_serious(self) -> Bool { self is :vanished(_) | :alike(_, _) | :unlabeled(_) }
