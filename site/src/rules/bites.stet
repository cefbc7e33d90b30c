// Measures what the labels take from each region. `shapes` is what would be raised without them.
import ./grid { Grid, RegionId }
import ./sheet { Sheet }

// Labels take more than a quarter of the region.
pub spec fn is_covered(region: RegionId, shapes: Grid, labeled: Sheet) -> Bool {
  (columns, rows) = (range_list(0, shapes.width), range_list(0, shapes.height))
  whole = rows.sum(y => columns.count(x => shapes.at(x, y) == region))
  taken = rows.sum(y => columns.count(x => is_taken(region, x, y, shapes, labeled)))
  4 * taken > whole
}

// The slivers that are trimmed beside a label count, but what's under the region's own doesn't.
spec fn is_taken(region: RegionId, x: Int, y: Int, shapes: Grid, labeled: Sheet) -> Bool {
  shapes.at(x, y) == region
    and labeled.raised.at(x, y) != region
    and not any label in labeled.labels { label.region == region and sheet.occupies(label, x, y) }
}
