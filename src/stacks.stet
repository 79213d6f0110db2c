// Finds the tables that have only horizontal rules, as many reports set them. Such rules enclose
// nothing, so the text between them has to show that they are a table.

import graph
import ./frames { Outline }
import ./gaps
import ./geometry { Rect }
import ./lanes { Extent }
import ./page { Word }
import ./rulings { Ruling }
import ./text

// What lies between one rule and the next of the same width.
type Filling =
  // Its words have a lane, or most of its lines have a wide gap. The lanes divide it into `parts`.
  | columns(parts: List<Extent>)
  // One line with no gap, or nothing, which can be a row but doesn't show a table.
  | one_line
  // Prose, or one cell's text on several lines. `reach` includes a gap's width on each side.
  | wrapped(reach: Extent)
  // A table with vertical rules, which isn't nested in a row.
  | other_table

// Consecutive bands, of which the first and the last show columns.
data Run {
  first: Size,
  last: Size,
  is_parted: Bool = false,  // Whether it may belong to the table before it.
}

// One band isn't enough, or a page in two columns would be a table between its two rules.
fn Run.is_table(self) -> Bool { @first < @last }

// `taken` are the frames of the tables with vertical rules, and `spare` are rules that they left
// over. Returns the tables, and the rules that are still in none.
pub fn find(
  spare: [Rect],
  words: [Word],
  taken: [Rect],
  tolerance: Size,
  min_gap: Int?,
) -> (List<Outline>, List<Rect>) {
  by_height = words.sorted_by(word => word.box.center().y)

  // Without the vertical rules, a tick can't move the end of the rule that it's on.
  lone = rulings.find(spare.filter(rule => rule.height() == 0), tolerance)
  drifting = lone.flat_map(ruling => ruling.drifting)
  rules = lone.flat_map(ruling => ruling.rules())
  upright = rulings.find(spare.filter(rule => rule.height() > 0), tolerance)
  var found = List<Outline>(), unused = upright.flat_map(ruling => ruling.rules())
  for stack in equally_wide(rules, tolerance) {
    fillings = List.filled_by(stack.size - 1, at => {
      filling_of(Rect { ..stack[at], bottom: stack[at + 1].top }, by_height, taken, min_gap)
    })

    var next = 0
    for run in tables_among(fillings) {
      parted_at = if run.is_parted { stack[next - 1].top } else { none }
      unused.extend(stack[next..run.first])
      next = run.last + 2
      found.push(Outline { ..outline_of(stack[run.first..next], drifting, tolerance), parted_at })
    }

    unused.extend(stack[next..])
  }

  (found, unused)
}

// Between two tables, narrow text may well be a caption, so it parts them. But it's taken for a row
// where parting would leave a band of columns in no table.
fn tables_among(fillings: [Filling]) -> List<Run> {
  runs = unbroken_runs(fillings)
  var joined = List<Run>()
  for at, run in runs {
    may_join = at > 0 and keeps_to_columns(fillings[runs[at - 1].last..run.first + 1])
    if may_join and not (runs[at - 1].is_table() and run.is_table()) {
      joined[joined.size - 1].last = run.last
    } else {
      joined.push(Run { ..run, is_parted: may_join })
    }
  }

  joined.filter(run => run.is_table())
}

fn unbroken_runs(fillings: [Filling]) -> List<Run> {
  bands = List.filled_by(fillings.size, at => at)
  bands.split_where(at => fillings[at] is :wrapped(_) | :other_table).filter_map(run => {
    shown = run.filter(at => fillings[at] is :columns(_))
    Run { first: try shown.first(), last: try shown.last() }
  })
}

// Whether each wrapped text between the first band and the last could be in one of their columns.
fn keeps_to_columns(fillings: [Filling]) -> Bool {
  [:columns(above), .., :columns(below)] = fillings else panic("a run ends with columns")
  if above.size == 1 and below.size == 1 { return false }  // With no lane, even prose would fit.

  fillings.all(filling => match filling {
    :columns(_) | :one_line => true
    :wrapped(reach) => above.count(part => part.overlaps(reach)) <= 1
      and below.count(part => part.overlaps(reach)) <= 1
    :other_table => false
  })
}

// Groups the rules whose ends match, directly or through other rules, from the top down.
fn equally_wide(rules: [Rect], tolerance: Size) -> List<List<Rect>> {
  ascending = rules.sorted_by(rule => (rule.left, rule.right))
  alike = ascending.group_by(rule => (rule.left, rule.right)).values()
  var matching = graph.UnionFind.new()
  for at, these in alike {
    for later in at + 1..alike.size {
      other = alike[later][0]
      if other.left > these[0].left + tolerance { break }
      if ends_match(these[0], other, tolerance) { _ = matching.union(at, later) }
    }
  }

  var stacks = Map<Size, List<Rect>>()
  for at, these in alike { stacks.get_or_insert(matching.find(at), []).extend(these) }
  stacks.map((_, stack) => stack.sorted_by(rule => rule.top))
}

fn ends_match(a: Rect, b: Rect, tolerance: Size) -> Bool {
  (a.left - b.left).abs() <= tolerance and (a.right - b.right).abs() <= tolerance
}

// Gives one table's rules the ends of the longest. `drifting` has all of the page's drifting rules.
fn outline_of(rules: [Rect], drifting: [Rect], tolerance: Size) -> Outline {
  longest = rules.max_by(rule => rule.width()) else panic("a table has rules")
  var ruling =
    Ruling.exactly(rules.map(rule => Rect { ..rule, left: longest.left, right: longest.right }))
  ruling.drifting = drifting.filter(piece => rules.any(rule => rule.is_near(piece, tolerance)))
    + rules.filter(rule => not ends_match(rule, longest, tolerance))

  frame = Rect { ..longest, top: rules[0].top, bottom: rules[rules.size - 1].top }
  Outline { frame, ruling }
}

fn filling_of(band: Rect, words_by_height: [Word], taken: [Rect], min_gap: Int?) -> Filling {
  inner = taken.filter(frame => frame.overlaps(band))
  if not inner.all(frame => band.contains(frame)) { return :other_table }

  first = words_by_height.partition_point(word => word.box.center().y < band.top)
  end = words_by_height.partition_point(word => word.box.center().y < band.bottom)
  own = words_by_height[first..end].filter(word => {
    center = word.box.center()
    band.has(center) and not inner.any(frame => frame.has(center))
  })

  // A row's text stands beside a nested table, while a caption is above or below its table.
  is_row = inner.any(frame => own.any(word => is_level(word.box, frame)))
  if not inner.is_empty() and not is_row { return :other_table }

  height = text.usual_height(own) else return :one_line
  width = min_gap else gaps.usual_min_width(height)

  // A nested table takes up room as one word would.
  words = own + inner.map(frame => Word { id: 0, text: "", box: frame })
  parts = lanes.divide(words, width)
  [whole] = parts else return :columns(parts)

  // One line that spans the columns closes every lane, but the others may still show them.
  lines = text.lines(words)
  with_gaps = lines.count(line => gaps.phrase_extents(line.map(word => word.box), width).size > 1)
  if 2 * with_gaps > lines.size { return :columns(parts) }
  if lines.size == 1 { return :one_line }

  :wrapped(Extent { left: whole.left - width, right: whole.right + width })
}

fn is_level(a: Rect, b: Rect) -> Bool { a.top < b.bottom and b.top < a.bottom }
