// Finds the tables that have only horizontal rules, as many reports set them. Such rules enclose
// nothing, so the text between them has to show that they are a table.

import ./frames { Outline }
import ./gaps
import ./geometry { Rect }
import ./lanes
import ./page { Word }
import ./rulings { Ruling }
import ./text

// What lies between one rule and the next of the same width.
type Filling =
  | columns   // Its words have a lane, or most of its lines have a wide gap.
  | one_line  // One line with no gap, or nothing, which can be a row but doesn't show a table.
  | other     // Prose, or a table with vertical rules.

// `lone` are the rulings that have no vertical rule, and `taken` are the frames of the other
// tables.
pub fn find(
  lone: [Ruling],
  words: [Word],
  taken: [Rect],
  tolerance: Size,
  min_gap: Int?,
) -> List<Outline> {
  by_height = words.sorted_by(word => word.box.center().y)
  drifting = lone.flat_map(ruling => ruling.drifting)
  var found = List<Outline>()
  for stack in equally_wide(lone.flat_map(ruling => ruling.rules()), tolerance) {
    fillings = List.filled_by(stack.size - 1, at => {
      filling_of(Rect { ..stack[at], bottom: stack[at + 1].top }, by_height, taken, min_gap)
    })

    bands = List.filled_by(fillings.size, at => at)
    for run in bands.split_where(at => fillings[at] is :other) {
      // One band isn't enough, or a page in two columns would be a table between its two rules.
      shown = run.filter(at => fillings[at] is :columns)
      [first, .., last] = shown else continue
      rules = stack[first..last + 2]
      var ruling = Ruling.exactly(rules)
      ruling.drifting = drifting.filter(piece => rules.any(rule => rule.is_near(piece, tolerance)))
      found.push(Outline { frame: Rect { ..stack[first], bottom: stack[last + 1].top }, ruling })
    }
  }

  found
}

// Groups the rules whose ends match, from the top down, and gives each group's the same ends.
fn equally_wide(rules: [Rect], tolerance: Size) -> List<List<Rect>> {
  var stacks = List<List<Rect>>()
  for rule in rules.sorted_by(each => (each.left, each.right, each.top)) {
    nearby = stacks.partition_point(stack => stack[0].left < rule.left - tolerance)
    if stacks[nearby..].find_where(stack => (stack[0].right - rule.right).abs() <= tolerance)
        is some(at) {
      edit stack = stacks[nearby + at]
      stack.push(Rect { ..rule, left: stack[0].left, right: stack[0].right })
    } else {
      stacks.push([rule])
    }
  }

  stacks.map(stack => stack.sorted_by(rule => rule.top))
}

fn filling_of(band: Rect, words_by_height: [Word], taken: [Rect], min_gap: Int?) -> Filling {
  if taken.any(frame => frame.overlaps(band)) { return :other }

  first = words_by_height.partition_point(word => word.box.center().y < band.top)
  end = words_by_height.partition_point(word => word.box.center().y < band.bottom)
  words = words_by_height[first..end].filter(word => band.has(word.box.center()))
  height = text.usual_height(words) else return :one_line
  width = min_gap else gaps.usual_min_width(height)
  if lanes.has_lane(words, width) { return :columns }

  // One line that spans the columns closes every lane, but the others may still show them.
  lines = text.lines(words)
  with_gaps = lines.count(line => gaps.phrase_extents(line.map(word => word.box), width).size > 1)
  if 2 * with_gaps > lines.size { :columns } else if lines.size == 1 { :one_line } else { :other }
}
