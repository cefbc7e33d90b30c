// Puts the warnings into words for the educator.
import ../rules/braille
import ../rules/master { Master }
import ../rules/picture { Picture }
import ../rules/warnings { Warning }

pub fn problem(warning: Warning, picture: Picture, made: Master) -> Text {
  match warning {
    :vanished(id) => "{picture.title_of(id)} disappears from the raised picture."
    :alike(a, b) => {
      (first, second) = (made.texture(a), made.texture(b))
      reason = if first == second {
        "both are {first.label}"
      } else {
        "{first.label} and {second.label} feel alike"
      }

      "{picture.title_of(a)} touches {picture.title_of(b)}, and {reason}."
    }
    :narrow(id) => "{picture.title_of(id)} is too narrow for its texture."
    :unlabeled(id) => "There's no room to label {picture.title_of(id)}."
    :misplaced(id) => "{picture.title_of(id)}'s label isn't where you put it."
    :thin(id) => "Parts of {picture.title_of(id)} are too thin to read."
    :neck(id) => "A neck in {picture.title_of(id)} is too narrow to feel."
    :slit(id) => "A slit in {picture.title_of(id)} is too narrow to feel."
    :cut_by_label(id) => "A label cuts through part of {picture.title_of(id)}."
    :covered_by_labels(id) => "Labels take more than a quarter of {picture.title_of(id)}."
    :part_under_label(id) => "A label covers part of {picture.title_of(id)}."
    :unpainted(id) => "{picture.title_of(id)} has no paint."
    :covered_by_lines(id) => "Lines take more than half of {picture.title_of(id)}."
    :piece_under_lines(id) => "Lines take a whole piece of {picture.title_of(id)}."
    :crowded(a, b) =>
      "{picture.detail_title(a)} and {picture.detail_title(b)} are too close to tell apart."
    :short(id) => "Part of {picture.detail_title(id)} is too short to feel."
    :undrawn(id) => "{picture.detail_title(id)} has nothing drawn."
  }
}

pub fn remedy(warning: Warning, made: Master) -> Str {
  has_lines = made.details.any(it => it.is_drawn())
  match warning {
    :vanished(id) if made.is_under_details(id) =>
      "Lines or dots take all of it. Erase the line or dot that's over it."
    :unlabeled(_) if has_lines =>
      "Paint it larger, choose smaller labels under Readers, or erase any line in the way."
    :neck(_) if has_lines => "It's red on the painting. Paint it wider, erase a gap across it, or move any line or dot beside it."
    else => usual_remedy(warning)
  }
}

table usual_remedy(warning: Warning) -> Str {
  :vanished(_)          => "No part of it is wide enough once the gaps are open."
  :alike(_, _)          => "Change a texture, or erase a wider space between them."
  :narrow(_)            => "Choose solid for it, or paint it wider."
  :unlabeled(_)         => "Paint it larger, or choose smaller labels under Readers."
  :misplaced(_)         => "Pick a clear spot well inside the region, or straight above, below or beside it. Or choose Place for me."
  :thin(_)              => "They're red on the painting, and left off the master."
  :neck(_)              => "It's red on the painting. Paint it wider, or erase a gap across it."
  :slit(_)              => "It's red on the painting. Erase it wider, or paint over it."
  :cut_by_label(_)      => "Erase a clear space for that label, or choose smaller labels."
  :covered_by_labels(_) => "Erase a clear space for those labels, or choose smaller ones."
  :part_under_label(_)  => "Move the label with Place label."
  :unpainted(_)         => "It isn't in the key or the tour until it's painted."
  :covered_by_lines(_)  => "Erase some of the lines or dots on it, or paint it larger."
  :piece_under_lines(_) => "Erase the line or dot that's over that piece, or paint it larger."
  :crowded(_, _)        => "They're red on the painting. Erase them there, or draw them farther apart."
  :short(_)             => "It's red on the painting. Draw it longer, or erase it."
  :undrawn(_)           => "It isn't in the tour until it's drawn with the Line tool."
}

// Every warning about the master, and then each name that the key can't give in braille.
pub fn before_export(picture: Picture, made: Master) -> List<Text> {
  // No warning is left out.
  claim result.size >= made.warnings.size
  claim every i in 0..made.warnings.size { result[i] == problem(made.warnings[i], picture, made) }

  var problems = made.warnings.map(warning => problem(warning, picture, made))
  if not picture.readers.lettering.has_braille { return problems }
  for name in [picture.caption.heading()]
      + made.sheet.key().map(it => picture.title_of(it.region)) {
    if braille.spell(name) is none {
      problems.push(
        "“{name}” has a character with no braille here, so the key has it in print alone."
      )
    }
  }

  problems
}
