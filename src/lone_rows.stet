// Keeps track of the rows that are left alone where a narrower table ends a wider one. A ruled
// table may still take one in, so it isn't known to be lost until all the tables have been found.

import ./frames { Outline }
import ./geometry { Rect }
import ./stacks { ends_match }

pub type LoneRows { left_alone: List<Rect>, lost: Set<Rect> }

pub fn LoneRows.new() -> LoneRows { LoneRows { left_alone: [], lost: Set() } }

// Returns false if the row mustn't be left alone, because an earlier attempt lost it.
pub fn LoneRows.try_leaving(edit self, row: Rect) -> Bool {
  if @lost.has(row) { return false }

  @left_alone.push(row)
  true
}

// Ends an attempt that found these tables. Returns false if it lost a row, and has to be repeated.
pub fn LoneRows.end_attempt(edit self, outlines: [Outline], tolerance: Size) -> Bool {
  boxes = outlines.map(outline => outline.frame)
  lost = replace(edit @left_alone, []).filter(row => {
    not boxes.any(box => box.top <= row.top < box.bottom and ends_match(box, row, tolerance))
  })

  @lost.extend(lost)
  lost.is_empty()
}
