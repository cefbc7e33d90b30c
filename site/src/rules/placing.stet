// Decides the order in which the labels are placed. spots.stet and search.stet propose a place for
// each, and layout.stet adds it to the sheet.
import ./grid { Grid, RegionId }
import ./layout { Layout }
import ./plan { Part }
import ./plates { Needs }
import ./readers { Readers }
import ./search
import ./sheet { Sheet }
import ./spots
import ./thin

// Labels the regions clear of the `detail_cells`, and passes over any for which no place is
// found. The labels are numbered in the order of the parts.
pub fn label_all(remaining: Grid, detail_cells: Grid, parts: [Part], readers: Readers) -> Sheet {
  claim grid.is_part_of(result.raised, remaining) and result.detail_cells == detail_cells
  claim thin.has_nothing_thin(result.raised, readers.feature)
  claim every label in result.labels { sheet.finds_its_region(label, result.raised) }
  claim result.is_in_order_of(parts.map(it => it.region))
  claim if thin.has_nothing_thin(remaining, readers.feature) {
    every region: RegionId { result.raised.has(region) == remaining.has(region) }
  }

  // A chosen plate is sized as if every region before it will get a label. If that turns out to be
  // the wrong size, the labels are placed again, without the earlier regions that got none.
  var wanted = parts.filter(it => remaining.has(it.region))
  loop {
    var layout = Layout(remaining, detail_cells, readers.feature)
    place_all(edit layout, wanted, readers)
    at = first_missized(wanted, layout.sheet, readers) else {
      var labeled = layout.trimmed()
      labeled.renumber(parts.map(it => it.region))
      return labeled
    }

    wanted = wanted[..at].filter(it => layout.sheet.is_labeled(it.region)) + wanted[at..]
  }
}

// The chosen spots go first, so that the other labels make way for them.
fn place_all(edit layout: Layout, parts: [Part], readers: Readers) {
  proved require readers.feature == layout.feature
  claim layout.follows(old layout)

  for at, part in parts {
    if part.spot is some(spot) {
      spots.place(edit layout, spot, part.region, Needs(at + 1, readers))
    }
  }

  tour = parts.map(it => it.region)
  for region in tour {
    if layout.sheet.is_labeled(region) { continue }
    search.place(edit layout, region, Needs(layout.sheet.number_for(region, tour), readers))
  }
}

// The first part with a spot whose number needs another size of plate than its position does.
fn first_missized(parts: [Part], labeled: Sheet, readers: Readers) -> Size? {
  tour = parts.map(it => it.region)
  for at, part in parts {
    number = labeled.number_for(part.region, tour)
    if part.spot is not none and Needs(number, readers) != Needs(at + 1, readers) { return at }
  }

  none
}
