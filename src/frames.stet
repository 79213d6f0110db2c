// Decides which rulings are tables, and where each one's outer border is.

import ./geometry { Rect }
import ./rulings { Ruling }

// Returns the rectangle between the outermost rules, or none if they leave no room for a cell.
pub fn frame_of(ruling: Ruling) -> Rect? {
  xs = ruling.vertical.positions()
  ys = ruling.horizontal.positions()
  frame = Rect {
    left: try xs.first(),
    top: try ys.first(),
    right: try xs.last(),
    bottom: try ys.last(),
  }

  if frame.has_area() { frame } else { none }
}
