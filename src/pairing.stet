// Pairs the headings of one ruled column with the blocks of text below them. A heading may stand
// well to one side of its figures, so they are paired by their order and not by their positions.

import ./lanes { Extent }
import ./page { Word }

pub data Pair {
  heading: Extent,
  block: Extent,
  has_labels: Bool,  // Whether the block is the first in its table, where the rows' labels are.
}

// Both lists run from left to right.
pub data Pairing {
  heading_cell: Size,  // A position among the column's cells.
  pairs: List<Pair>,
  lanes_between: List<Extent>,  // They part each pair, or a block with no heading, from the next.
}

// `cells` has the words of each ruled cell, from the top down. Returns none if no pairing stands.
pub fn find(cells: [List<Word>], min_gap: Int, is_first_column: Bool) -> Pairing? {
  heading_cell = try cells.find_where(words => lanes.has_lane(words, min_gap))
  headings = lanes.divide(cells[heading_cell], min_gap)
  blocks = lanes.divide(cells[heading_cell + 1..].flat_map(words => words), min_gap)
  blank_corners = blocks.size - headings.size
  if blank_corners is not 0 | 1 { return none }

  pairs = List.filled_by(headings.size, at => Pair {
    heading: headings[at],
    block: blocks[blank_corners + at],
    has_labels: is_first_column and blank_corners + at == 0,
  })

  parts = blocks[..blank_corners] + pairs.map(pair => pair.extent())
  lanes_between = List.filled_by(parts.size - 1, at => Extent {
    left: parts[at].right,
    right: parts[at + 1].left,
  })

  if lanes_between.any(lane => lane.right - lane.left < min_gap) { return none }

  Pairing { heading_cell, pairs, lanes_between }
}

// The heading, the block and any space between them.
pub fn Pair.extent(self) -> Extent {
  Extent { left: min(@heading.left, @block.left), right: max(@heading.right, @block.right) }
}

// The pair that an upright line at `x` runs through.
pub fn pair_across(pairs: [Pair], x: Int) -> Pair? {
  pair = try pairs.get(pairs.partition_point(each => each.extent().right <= x))
  if pair.extent().crosses(x) { pair } else { none }
}

pub fn has_pair_between(pairs: [Pair], left: Int, right: Int) -> Bool {
  first = pairs.partition_point(pair => pair.extent().left < left)
  first < pairs.size and pairs[first].extent().right <= right
}
