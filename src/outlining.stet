// Finds where the tables on a page are, and which rules each one has.

import ./bands { Contents }
import ./frames { Outline }
import ./geometry { Rect }
import ./growth { Ground }
import ./leaders { Leaders }
import ./narrower { Attempt }
import ./page { Page, Word }
import ./rulings
import ./settings { Settings }
import ./stacks

// Returns the tables' outlines in reading order.
pub fn find_outlines(input: Page, dots: Leaders, settings: Settings) -> List<Outline> {
  words = dots.removed_from(input.words)
  var ruled_tables = List<Outline>(), axes = List<Rect>(), spare = List<Rect>()
  for group in rulings.touching_groups(input.rules, settings.tolerance) {
    ruling = rulings.straighten(group, settings.tolerance)
    match frames.outline_of(ruling, words, settings.tolerance) {
      some(outline) => ruled_tables.push(outline)
      none if frames.are_axes(ruling) => axes += ruling.rules()
      none => spare += group
    }
  }

  var (outlines, unused) = use_spare_rules(ruled_tables, spare, words, settings)
  outlines.sort_by(each => (each.frame.top, each.frame.left))
  frames.add_strays(edit outlines, axes + unused, settings.tolerance)
  outlines
}

// `spare` has the rules that the ruled tables left over. Returns all of the tables, and the rules
// that are still in none.
fn use_spare_rules(
  ruled_tables: [Outline],
  spare: [Rect],
  words: [Word],
  settings: Settings,
) -> (List<Outline>, List<Rect>) {
  tolerance = settings.tolerance

  // Without the vertical rules, a tick can't move the end of the rule that it's on.
  level = rulings.find(spare.filter(rule => rule.height() == 0), tolerance)
  drifting = level.flat_map(ruling => ruling.drifting)
  rules = level.flat_map(ruling => ruling.rules())
  upright = rulings.find(spare.filter(rule => rule.height() > 0), tolerance)

  contents = Contents(words, ruled_tables, rules, settings.min_gap)

  // This repeats only if a narrower table cost a row. narrower.stet says how, and why that ends.
  var attempt = Attempt.first(settings.min_gap)
  loop {
    pieces = stacks.find(rules, contents, tolerance, edit attempt)
    var ground = Ground(contents, pieces, drifting, attempt, tolerance)
    var outlines = ground.grow(ruled_tables)
    var unused = upright.flat_map(ruling => ruling.rules())
    for piece in ground.left_over() {
      if piece.is_table() {
        outlines.push(piece.outline(drifting, tolerance))
      } else {
        unused += piece.rules
      }
    }

    attempt = ground.attempt.retry(outlines, tolerance) else {
      ground.mark_partings(edit outlines)
      return (outlines, unused)
    }
  }
}
