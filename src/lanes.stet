// A lane is an upright strip that runs from top to bottom through some words, touches none, and
// has some on each side. They needn't be on one line.

import ./gaps
import ./page { Word }

// Divides the words at each lane that is at least `min_width` wide. Returns the left and right ends
// of the parts, in order.
pub fn divide(words: [Word], min_width: Int) -> List<(Int, Int)> {
  gaps.phrase_extents(words.map(word => word.box).sorted_by(box => box.left), min_width)
}

pub fn has_lane(words: [Word], min_width: Int) -> Bool { divide(words, min_width).size > 1 }
