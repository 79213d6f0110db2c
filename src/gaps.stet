// Finds the vertical gaps that run through the text of one ruled column.

import ./geometry { Rect }
import ./lanes { Extent }
import ./page { Word }
import ./pairing { Pair, Pairing }
import ./text

// Text in one line that has no wide space in it. It is inner if the line has text on both its
// sides.
data Phrase { extent: Extent, is_inner: Bool }

// Spaces that each lie between two phrases of one line. Both lists are sorted.
type Spaces { starts: List<Int>, ends: List<Int> }

// The text of a column, in phrases that are at least `min_gap` apart. Every list is sorted.
type Profile {
  min_gap: Int,
  phrases: List<Phrase>,
  phrase_ends: List<Int>,
  spaces: Spaces,
  pairs: List<Pair>,
  spaces_in_pairs: Spaces,  // Those that are inside one heading or one block.
}

data Gap {
  x: Int,  // Where a break would go, if there were no leaders.
  space: Extent,
  support: Int,          // How many lines of text have it between two of their phrases.
  blockers: Int,         // How many have a phrase in it.
  continues_line: Bool,  // Whether it has just one of the column lines that the table already has.
  pair: Pair?,           // The one that it is inside.
  is_margin: Bool,       // Whether it is in a pair, whose text no line has on both its sides.
}

// What there is in one ruled column.
pub data ColumnText {
  lines: List<List<Rect>>,   // The boxes of each line of text, from left to right, without leaders.
  leaders: List<Rect> = [],  // They can move a break, but never make or prevent one.
  min_gap: Int,
  paired: Pairing? = none,
}

// The column lines that the table has so far. Each list ascends.
pub data Guides {
  known: [Int],         // All of them. A break goes on one if it can.
  drawn: [Int] = [],    // Those that are rules, where a break may part a pair.
  settled: [Int] = [],  // Those that get a break whatever the gaps, so no gap there is unclear.
}

// A place to break a column.
pub data Break {
  x: Int,
  bare_x: Int,   // Where it would be if there were no leaders.
  min_gap: Int,  // Words that are closer than this are one phrase, which it can't go through.
}

// Where to break the column, and the x's at which there may be a break. Both ascend.
pub data Breaks { clear: List<Break>, unclear: List<Int> }

// The narrowest gap that splits these words into columns. Unless an option gives it, it is just
// over their height, since a space between words is well under that even in a typewriter's font.
pub fn min_gap_for(words: [Word], given_min_gap: Int?) -> Int {
  // Where there are no words there are no gaps, so any width will do.
  given_min_gap else ((text.usual_height(words) else 0) + 1)
}

pub fn find(column: ColumnText, guides: Guides) -> Breaks {
  require column.min_gap > 0

  ColumnText { lines, leaders, min_gap, paired } = column
  Guides { known, drawn, settled } = guides
  pairs = paired?.pairs else []
  var clear = List<Int>(), spaces = Map<Int, Extent>()
  strict = Profile.of(lines, min_gap, pairs)
  for gap in strict.gaps(known) {
    if gap.parts_a_pair() and not drawn.has(gap.x) { continue }

    // A heading that is set to the left of its figures makes two gaps, but not two columns. So
    // unless a rule or a pair shows a new column, one line has to have text on both sides of it.
    if gap.is_clear() and strict.leaves_text(gap.x, clear, needs_inner: not gap.continues_line) {
      insert_in_order(edit clear, gap.x)
      spaces[gap.x] = gap.space
    }
  }

  // Two pairs in one column would put figures under both headings, so the lane between them gets a
  // break however few lines show it.
  for lane in paired?.lanes_between else [] {
    if within(clear, lane).is_empty() {
      x = place_break(lane, known)
      insert_in_order(edit clear, x)
      spaces[x] = lane
    }
  }

  var all = copy clear
  lenient = Profile.of(lines, (2 * min_gap).ceil_div(3), pairs)
  for gap in lenient.gaps(known) {
    if gap.is_margin { continue }
    if gap.is_possible() and lenient.leaves_text(gap.x, all, needs_inner: false) {
      insert_in_order(edit all, gap.x)
      spaces[gap.x] = gap.space
    }
  }

  unclear = all.filter(x => not clear.has(x) and within(settled, spaces[x]).is_empty())
  moved_to = moves_past(leaders, spaces, known)
  bare_xs = Map.of_pairs(moved_to.map((bare_x, x) => (x, bare_x)))
  Breaks {
    clear: moved(clear, moved_to).map(x => Break { x, bare_x: bare_xs.get(x) else x, min_gap }),
    unclear: moved(unclear, moved_to),
  }
}

// Where each break moves to if leaders reach into its space, unless it is on a known line. It
// never leaves the space, since it would then cut the text on the right.
fn moves_past(leaders: [Rect], spaces: Map<Int, Extent>, known: [Int]) -> Map<Int, Int> {
  dotted = phrase_extents(leaders.sorted_by(box => box.left), min_gap: 0)
  var moved_to = Map<Int, Int>()
  for x, space in spaces {
    end = dotted[..dotted.partition_point(run => run.left < space.right)].last()?.right
      else continue
    if space.left < end and within(known, space).is_empty() {
      moved_to[x] = min((end + space.right).floor_div(2), space.right)
    }
  }

  moved_to
}

fn moved(xs: [Int], moved_to: Map<Int, Int>) -> List<Int> {
  Set.of(xs.map(x => moved_to.get(x) else x)).keys().sorted()
}

// One wide space proves nothing, unless a column line from another part of the table leads to it.
fn Gap.is_clear(self) -> Bool { @support > @blockers and (@support >= 2 or @continues_line) }

fn Gap.is_possible(self) -> Bool { @support > @blockers or @support >= 2 }

// One long phrase can join two columns into one block, which then has a real gap. A break there is
// harmless if the heading spans it, or if it only sets off the labels under a blank corner.
fn Gap.parts_a_pair(self) -> Bool {
  pair = @pair else return false
  @is_margin or not (pair.heading.crosses(@x) or (pair.has_labels and @x <= pair.heading.left))
}

// A break goes in the middle of its space, or on the known line there that is nearest to that.
fn place_break(space: Extent, known: [Int]) -> Int {
  middle = space.left + (space.right - space.left) / 2
  within(known, space).min_by(line => (line - middle).abs()) else middle
}

// Those of the ascending `xs` that are in the space, or at either end of it.
fn within(xs: [Int], space: Extent) -> [Int] {
  xs[xs.partition_point(x => x < space.left)..xs.partition_point(x => x <= space.right)]
}

pub fn insert_in_order(edit xs: List<Int>, x: Int) {
  at = xs.partition_point(other => other < x)
  if xs.get(at) != x { xs.insert(at, x) }
}

// Joins the boxes of one line wherever they are less than `min_gap` apart.
pub fn phrase_extents(line: [Rect], min_gap: Int) -> List<Extent> {
  var found = List<Extent>()
  for box in line {
    // A break may touch a phrase's end, and would then send a word with no width to its right.
    right = max(box.right, box.left + 1)
    if edit found.last() is some(last) and box.left - last.right < min_gap {
      last.right = max(last.right, right)
    } else {
      found.push(Extent { left: box.left, right })
    }
  }

  found
}

// Whether one line has room for a break at `x`. The space between two words of one phrase isn't
// room.
pub fn has_room(line: [Rect], x: Int, min_gap: Int) -> Bool {
  // Of the words from `x` on, only the first can make a phrase reach across it.
  near = line.first_items(line.partition_point(box => box.left < x) + 1)
  phrase_extents(near, min_gap).all(phrase => not phrase.crosses(x))
}

// The same, at each of the ascending `xs`.
pub fn has_room_at_each(line: [Rect], xs: [Int], min_gap: Int) -> Bool {
  phrase_extents(line, min_gap).all(phrase => {
    xs.partition_point(x => x <= phrase.left) == xs.partition_point(x => x < phrase.right)
  })
}

fn Spaces.of(spaces: [Extent]) -> Spaces {
  Spaces {
    starts: spaces.map(space => space.left).sorted(),
    ends: spaces.map(space => space.right).sorted(),
  }
}

// How many reach from `left` to `right`. None may be narrower than that.
fn Spaces.count_over(self, left: Int, right: Int) -> Int {
  @starts.partition_point(start => start <= left) - @ends.partition_point(end => end < right)
}

fn Profile.of(lines: [List<Rect>], min_gap: Int, pairs: [Pair]) -> Profile {
  var phrases = List<Phrase>(), spaces = List<Extent>()
  for line in lines {
    extents = phrase_extents(line, min_gap)
    for at, extent in extents {
      phrases.push(Phrase { extent, is_inner: 0 < at < extents.size - 1 })
      if at > 0 {
        spaces.push(Extent { left: extents[at - 1].right, right: extent.left })
      }
    }
  }

  spaces_in_pairs = spaces.filter(space => {
    pair = pairing.pair_across(pairs, space.left) else return false
    pair.heading.contains(space) or pair.block.contains(space)
  })

  Profile {
    min_gap,
    phrases: phrases.sorted_by(phrase => phrase.extent.left),
    phrase_ends: phrases.map(phrase => phrase.extent.right).sorted(),
    spaces: Spaces.of(spaces),
    pairs,
    spaces_in_pairs: Spaces.of(spaces_in_pairs),
  }
}

// Slides a window that is `min_gap` wide across the column. A gap is where it has just left one
// phrase behind, and next meets another. Returns those that some line supports, the best first.
fn Profile.gaps(self, known: [Int]) -> List<Gap> {
  var found = List<Gap>()
  for at, left in @phrase_ends {
    started = @phrases.partition_point(phrase => phrase.extent.left < left + @min_gap)
    right = @phrases.get(started)?.extent.left else break
    if @phrase_ends.get(at + 1) is some(next_end) and next_end + @min_gap <= right { continue }

    support = @spaces.count_over(left, left + @min_gap)
    if support == 0 { continue }

    space = Extent { left, right }
    x = place_break(space, known)
    pair = pairing.pair_across(@pairs, x)
    found.push(Gap {
      x,
      space,
      support,
      blockers: started - (at + 1),
      continues_line: within(known, space).size == 1,
      pair,
      is_margin: pair is not none and @spaces_in_pairs.count_over(left, left + @min_gap) == 0,
    })
  }

  found.sorted_by(gap => (gap.blockers - gap.support, gap.space.left - gap.space.right))
}

// Whether a break at `x` leaves a whole phrase between itself and each of its neighbors in
// `breaks`.
fn Profile.leaves_text(self, x: Int, breaks: [Int], needs_inner: Bool) -> Bool {
  at = breaks.partition_point(other => other < x)
  (at == 0 or @has_phrase(breaks[at - 1], x, needs_inner))
    and (at == breaks.size or @has_phrase(x, breaks[at], needs_inner))
}

fn Profile.has_phrase(self, left: Int, right: Int, needs_inner: Bool) -> Bool {
  if pairing.has_pair_between(@pairs, left, right) { return true }

  first = @phrases.partition_point(phrase => phrase.extent.left < left)
  end = @phrases.partition_point(phrase => phrase.extent.left < right)
  @phrases[first..end].any(
    phrase => phrase.extent.right <= right and (phrase.is_inner or not needs_inner)
  )
}
