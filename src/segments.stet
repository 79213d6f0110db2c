// Sets of parallel line segments. The same code serves horizontal and vertical ones.

import ./geometry { Rect }

// A horizontal segment's position is its y, and its ends are x's. A vertical one's are the reverse.
pub data Segment { position: Int, from: Int, to: Int }

pub fn Segment.horizontal(line: Rect) -> Segment {
  Segment { position: line.top, from: line.left, to: line.right }
}

pub fn Segment.vertical(line: Rect) -> Segment {
  Segment { position: line.left, from: line.top, to: line.bottom }
}

pub fn Segment.length(self) -> Int { @to - @from }

pub fn Segment.as_horizontal(self) -> Rect {
  Rect { left: @from, top: @position, right: @to, bottom: @position }
}

pub fn Segment.as_vertical(self) -> Rect {
  Rect { left: @position, top: @from, right: @position, bottom: @to }
}

// The list is sorted by position and then by start, and no two segments in it touch.
pub type Segments { pub readonly list: List<Segment> }

// Joins the pieces that have the same position and are at most `max_gap` apart.
pub fn join(pieces: [Segment], max_gap: Size = 0) -> Segments {
  var list = List<Segment>()
  for piece in pieces.sorted_by(each => (each.position, each.from)) {
    if edit list.last() is some(last)
        and last.position == piece.position
        and piece.from <= last.to + max_gap {
      last.to = max(last.to, piece.to)
    } else {
      list.push(piece)
    }
  }

  Segments { list }
}

// Whether every point of `part` is on one of the segments.
pub fn Segments.covers(self, part: Segment) -> Bool {
  after = @list.partition_point(each => (each.position, each.from) <= (part.position, part.from))
  after > 0 and @list[after - 1].position == part.position and part.to <= @list[after - 1].to
}

pub fn Segments.positions(self) -> List<Int> { @list.map(each => each.position) }
