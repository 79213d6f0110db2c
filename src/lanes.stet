// A lane is an upright strip that runs from top to bottom through some words, touches none, and
// has some on each side. They needn't be on one line.

import ./gaps
import ./page { Word }

// A stretch across the page, such as that of some text or of a space in it.
pub data Extent { left: Int, right: Int }

pub fn Extent.crosses(self, x: Int) -> Bool { @left < x < @right }

pub fn Extent.overlaps(self, other: Extent) -> Bool { @left < other.right and other.left < @right }

pub fn Extent.contains(self, inner: Extent) -> Bool {
  @left <= inner.left and inner.right <= @right
}

// Divides the words at each lane that is at least `min_gap` wide, from left to right.
pub fn divide(words: [Word], min_gap: Int) -> List<Extent> {
  boxes = words.map(word => word.box).sorted_by(box => box.left)
  gaps.phrase_extents(boxes, min_gap)
}

pub fn has_lane(words: [Word], min_gap: Int) -> Bool { divide(words, min_gap).size > 1 }
