// The lines that cut one axis into rows, or into columns.

pub type Edges { pub readonly list: List<Int> }
  claim @list.size >= 2
  claim every i in 0..@list.size, j in i + 1..@list.size { @list[i] < @list[j] }

// Cuts `low..high` at each of the positions that is inside it.
pub fn Edges.between(low: Int, high: Int, positions: [Int]) -> Edges {
  require low < high
  claim result.runs(low, high)
  claim every position in positions {
    if low <= position <= high { result.list.has(position) }
  }

  claim every edge in result.list { edge == low or edge == high or positions.has(edge) }

  var list: List<Int> = [low]
  ascending = positions.sorted()
  for at, position in ascending {
    invariant every done in ascending[..at] {
      if low <= done < high { list.has(done) }
    }

    invariant list[list.size - 1] == low or ascending[..at].has(list[list.size - 1])

    if list[list.size - 1] < position < high { list.push(position) }
  }

  list.push(high)
  Edges { list }
}

pub fn Edges.interval_count(self) -> Size { @list.size - 1 }

pub spec fn Edges.runs(self, low: Int, high: Int) -> Bool {
  @list[0] == low and @list[@list.size - 1] == high
}

// Returns the number of the interval that has `position`. The last edge counts as the start of an
// interval past the end.
pub fn Edges.interval_at(self, position: Int) -> Size {
  require @list[0] <= position
  claim result < @list.size
  claim every at, edge in @list { (edge <= position) == (at <= result) }

  @list.partition_point(edge => edge <= position) - 1
}

pub fn Edges.has(self, position: Int) -> Bool {
  @list.get(@list.partition_point(edge => edge < position)) == position
}

// All but the first and the last.
pub fn Edges.inner(self) -> [Int] { @list[1..@list.size - 1] }

pub fn Edges.intervals(self) -> List<(Int, Int)> {
  List.filled_by(@interval_count(), at => (@list[at], @list[at + 1]))
}
