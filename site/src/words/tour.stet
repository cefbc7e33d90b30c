// Writes the tour, which is read aloud or by a screen reader while a visitor feels the picture. It
// describes what's raised, and says what had to be left out.
import ../rules/contacts { Contacts }
import ../rules/details { Detail }
import ../rules/grid { Grid, Point, RegionId, bare, in_millimeters }
import ../rules/master { Master }
import ../rules/picture { Caption, Picture, Region }
import ../rules/readers { Readers }
import ../rules/warnings { Warning }

pub data Passage { heading: Text, text: Text }

const places: List<Str> = [
  "at the top left", "at the top", "at the top right",
  "on the left", "in the middle", "on the right",
  "at the bottom left", "at the bottom", "at the bottom right",
]

// Two regions border if they're painted side by side, and what's raised of each comes within a
// fingertip of a channel between them. Paint that isn't raised would send a reader astray.
type Borders { painted: Contacts, within_reach: Contacts }

fn Borders.new(made: Master, readers: Readers) -> Borders {
  within_reach = contacts.find(with_clearings(made).spread(readers.feature), readers.gap)
  Borders { painted: made.contacts, within_reach }
}

// A line between two regions doesn't part them, so a raised region's clearings count as its own.
fn with_clearings(made: Master) -> Grid {
  raised = made.sheet.raised
  is_raised = List.filled_by(grid.max_regions + 1, cell => raised.has(cell))
  Grid.filled_by(raised.width, raised.height, (x, y) => {
    cleared = made.cleared.at(x, y)
    if cleared != bare and is_raised[cleared] { cleared } else { raised.at(x, y) }
  })
}

fn Borders.has(self, a: RegionId, b: RegionId) -> Bool {
  @painted.touch(a, b) and @within_reach.touch(a, b)
}

pub fn write(picture: Picture, made: Master) -> List<Passage> {
  borders = Borders(made, picture.readers)
  var passages: List<Passage> = [opening(picture.caption), bearings(picture.paint)]
  for region in picture.regions {
    if made.sheet.raised.has(region.id) { passages.push(stop_at(region, picture, made, borders)) }
  }

  for detail in picture.details {
    if detail.is_drawn() { passages.push(stop_at_detail(detail, picture, made)) }
  }

  cautions = made.warnings
    .filter(warning => not (warning is :alike(a, b) and not borders.has(a, b)))
    .filter_map(warning => caution(warning, picture, made))
  if not cautions.is_empty() {
    passages.push(Passage { heading: "Good to know", text: cautions.join(" ") })
  }

  passages
}

pub fn as_text(passages: [Passage]) -> Text {
  passages.map(passage => "{passage.heading}\n{passage.text}".trim() + "\n").join("\n")
}

fn opening(caption: Caption) -> Passage {
  Passage { heading: caption.heading(), text: paragraph([caption.artist, caption.introduction]) }
}

fn bearings(paint: Grid) -> Passage {
  text = paragraph([
    "Turn the sheet so that the thick corner of the frame is at the top right.",
    "The picture is {in_millimeters(paint.width)} wide and {in_millimeters(paint.height)} high.",
    "Each region has a raised edge and a texture, and smooth channels run between them.",
  ])

  Passage { heading: "Finding your way", text }
}

fn stop_at(region: Region, picture: Picture, made: Master, borders: Borders) -> Passage {
  raised = made.sheet.raised
  text = paragraph([
    label_directions(region.id, made),
    "Its texture is {made.texture(region.id).label}, and it covers {share(raised.count(region.id), raised)} of the picture.",
    neighbors(region.id, picture, borders),
    region.story,
  ])

  number = made.sheet.number_of(region.id).map(it => "{it}. ") else ""
  Passage { heading: number + region.title(), text }
}

fn stop_at_detail(detail: Detail, picture: Picture, made: Master) -> Passage {
  (paint, feature) = (picture.paint, picture.readers.feature)
  lines = detail.pieces(paint).map(piece => grid.extent_of(piece))

  // Two dots that were moved in to the same square are raised as one.
  dots = Set.of(detail.dots.map(dot => details.dot_square(dot, paint, feature)))
  var things = List<Text>()
  if lines.size > 0 { things.push(lines.size.with_noun("line", "lines")) }
  if dots.size > 0 { things.push(dots.size.with_noun("dot", "dots")) }

  middles = (lines + dots.keys()).map(block => place_of_middle(block, paint))
  named: List<Text> = places.filter(it => middles.has(it)).map(it => Text(it))

  cells = detail.cells(paint, feature)
  under = Set.of(cells.map(it => paint.at(it.x, it.y)))
  grounds = picture.regions.filter(it => under.has(it.id) and made.sheet.raised.has(it.id))
  on = if grounds.is_empty() { "" } else { ", on {listed(grounds.map(it => it.title()))}" }
  directions = "Feel for {listed(things)} {listed(named)}{on}."
  Passage { heading: detail.title(), text: paragraph([directions, detail.story]) }
}

fn label_directions(id: RegionId, made: Master) -> Text {
  label = made.sheet.labels.first_where(it => it.region == id) else {
    points = made.sheet.raised.points_of(id)
    return "It has no label, but you can find it {place(points[points.size / 2], made.sheet.raised)}."
  }

  where_it_is = place(label.plate.center(), made.sheet.raised)
  lead = label.lead else return "Its label is inside it, {where_it_is}."
  "Find its label {where_it_is}, and follow the line {direction(lead.from, lead.to)}."
}

fn place(point: Point, cells: Grid) -> Str {
  places[point.y * 3 / cells.height * 3 + point.x * 3 / cells.width]
}

// The middle of a block can be halfway through a cell.
fn place_of_middle(block: grid.Block, cells: Grid) -> Str {
  row = (block.top + block.bottom) * 3 / (2 * cells.height)
  places[row * 3 + (block.left + block.right) * 3 / (2 * cells.width)]
}

fn direction(from: Point, to: Point) -> Str {
  if to.x != from.x {
    return if to.x > from.x { "to the right" } else { "to the left" }
  }

  if to.y > from.y { "down" } else { "up" }
}

fn share(count: Int, cells: Grid) -> Text {
  total = cells.width * cells.height
  if count * 100 < total { "less than 1%" } else { "about {(count * 100 + total / 2) / total}%" }
}

fn neighbors(id: RegionId, picture: Picture, borders: Borders) -> Text {
  names = picture.regions.filter(other => borders.has(id, other.id)).map(other => other.title())
  if names.is_empty() { "It stands by itself." } else { "It borders {listed(names)}." }
}

// As in "A, B and C".
fn listed(names: [Text]) -> Text {
  require names.size > 0

  last = names[names.size - 1]
  if names.size == 1 { last } else { "{names[..names.size - 1].join(", ")} and {last}" }
}

fn caution(warning: Warning, picture: Picture, made: Master) -> Text? {
  match warning {
    :vanished(id) if made.is_under_details(id) =>
      "{picture.title_of(id)} is in the artwork, but lines leave no room to raise it."
    :vanished(id) => "{picture.title_of(id)} is in the artwork, but is too small to raise."
    :alike(a, b) => "{picture.title_of(a)} and {picture.title_of(b)} may feel alike, so feel for the channel between them."
    :narrow(id) => "The texture of {picture.title_of(id)} may be hard to feel."
    :thin(id) => "The finest details of {picture.title_of(id)} are left out."
    :neck(id) => "Parts of {picture.title_of(id)} are so thinly joined that they may feel separate."
    :slit(id) => "Parts of {picture.title_of(id)} are so close that they may feel like one."
    :cut_by_label(id) => "A label interrupts {picture.title_of(id)}."
    :covered_by_labels(id) => "Labels cover much of {picture.title_of(id)}."
    :part_under_label(id) => "A label covers part of {picture.title_of(id)}."
    :covered_by_lines(id) => "Lines cover much of {picture.title_of(id)}."
    :piece_under_lines(id) => "Lines cover a whole piece of {picture.title_of(id)}."
    :crowded(a, b) => "{picture.detail_title(a)} and {picture.detail_title(b)} are so close that they may feel like one."
    :short(id) => "Part of {picture.detail_title(id)} may be too short to feel."
    :unlabeled(_) | :misplaced(_) | :unpainted(_) | :undrawn(_) => none
  }
}

// Joins the sentences that aren't blank, and ends any that the educator left without a full stop.
fn paragraph(sentences: [Text]) -> Text {
  sentences.filter(it => not it.is_blank()).map(it => closed(it.trim())).join(" ")
}

fn closed(sentence: Str) -> Text {
  is_closed = [".", "!", "?", "…", "\"", "”"].any(ending => sentence.ends_with(ending))
  if is_closed { sentence } else { "{sentence}." }
}
