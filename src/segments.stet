// Sets of parallel line segments. The same code serves horizontal and vertical ones.

import ./geometry { Rect }

// A horizontal segment's position is its y, and its ends are x's. A vertical one's are the reverse.
pub data Segment { position: Int, from: Int, to: Int }

pub fn Segment.horizontal(line: Rect) -> Segment {
  Segment { position: line.top, from: line.left, to: line.right }
}

pub fn Segment.vertical(line: Rect) -> Segment {
  Segment { position: line.left, from: line.top, to: line.bottom }
}

pub fn Segment.length(self) -> Int { @to - @from }

pub fn Segment.as_horizontal(self) -> Rect {
  Rect { left: @from, top: @position, right: @to, bottom: @position }
}

pub fn Segment.as_vertical(self) -> Rect {
  Rect { left: @position, top: @from, right: @position, bottom: @to }
}

pub type Segments { pub readonly list: List<Segment> }
  claim are_in_order_and_apart(@list)

// They are sorted by position and then by start, and no two of them touch.
spec fn are_in_order_and_apart(list: [Segment]) -> Bool {
  every i in 0..list.size, j in i + 1..list.size {
    list[i].position < list[j].position
      or (list[i].position == list[j].position
        and list[i].from <= list[j].from
        and list[i].to < list[j].from)
  }
}

// Whether one of the segments is at `position`, and runs all the way between `from` and `to`.
pub spec fn Segments.has_line(self, position: Int, from: Int, to: Int) -> Bool {
  any each in @list {
    each.position == position and each.from <= from and to <= each.to
  }
}

// Segments never touch, so two lines that meet are on the same one.
pub proof fn lines_join(rules: Segments, position: Int, from: Int, middle: Int, to: Int) {
  require rules.has_line(position, from, middle), rules.has_line(position, middle, to)
  require from <= middle <= to
  claim rules.has_line(position, from, to)
}

// Joins the pieces that have the same position and are at most `max_gap` apart.
pub fn join(pieces: [Segment], max_gap: Size = 0) -> Segments {
  var list = List<Segment>()
  ascending = pieces.sorted_by(each => (each.position, each.from))
  for at, piece in ascending {
    invariant if list.last() is some(last) {
      last.position == ascending[at - 1].position and last.from <= ascending[at - 1].from
    }

    if edit list.last() is some(last)
        and last.position == piece.position
        and piece.from <= last.to + max_gap {
      last.to = max(last.to, piece.to)
    } else {
      list.push(piece)
    }
  }

  Segments { list }
}

// Whether every point of `part` is on one of the segments.
pub fn Segments.covers(self, part: Segment) -> Bool {
  claim if part.from <= part.to { result == @has_line(part.position, part.from, part.to) }

  after = @list.partition_point(each => (each.position, each.from) <= (part.position, part.from))
  after > 0 and @list[after - 1].position == part.position and part.to <= @list[after - 1].to
}

// Those whose position is strictly between `low` and `high`.
pub fn Segments.between(self, low: Int, high: Int) -> [Segment] {
  claim are_in_order_and_apart(result)
  claim every each in result { @list.has(each) and low < each.position < high }
  claim every each in @list {
    if low < each.position < high { result.has(each) }
  }

  rest = @list[@list.partition_point(each => each.position <= low)..]
  rest[..rest.partition_point(each => each.position < high)]
}

pub fn Segments.positions(self) -> List<Int> { @list.map(each => each.position) }
