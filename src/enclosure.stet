// Finds the cells that a ruling encloses.
//
// The horizontal rules cut the frame into rows, and the vertical ones cut each row into strips.
// Strips that can be reached from each other without crossing a rule make up a region.

import graph
import ./edges { Edges }
import ./geometry { Rect }
import ./rulings { Ruling }
import ./segments { Segment, Segments }
import ./tiling { StripRow, Tiling }

// A region that isn't a rectangle is cut into several, along the lines of its corners.
pub fn enclosed_cells(ruling: Ruling, frame: Rect) -> Tiling {
  require frame.has_area()
  claim result.frame == frame
  claim every tile in result.tiles {
    not tile.after_break and tile.is_between_walls(frame, ruling.vertical)
  }

  claim every tile in result.tiles {
    tile.box.top == frame.top or ruling.horizontal.positions().has(tile.box.top)
  }

  rows = Edges.between(frame.top, frame.bottom, ruling.horizontal.positions())
  var strip_rows = List<StripRow>(), strip_count = 0
  for row in 0..rows.interval_count() {
    invariant every at, strips in strip_rows {
      strips.has_only_walls(rows.list[at], rows.list[at + 1], frame, ruling.vertical)
    }

    walls = ruling.vertical.list.filter_map(rule => {
      if rule.from <= rows.list[row] and rows.list[row + 1] <= rule.to {
        rule.position
      } else {
        none
      }
    })

    edges = Edges.between(frame.left, frame.right, walls)
    strip_rows.push(StripRow {
      edges,
      regions: List.filled_by(edges.interval_count(), at => strip_count + at),
    })

    strip_count += edges.interval_count()
  }

  var connected = graph.UnionFind.new()
  for row in 1..strip_rows.size {
    connect(strip_rows[row - 1], strip_rows[row], rows.list[row], ruling.horizontal, edit connected)
  }

  labels = connected.labels(strip_count)
  tiling.stack(
    frame,
    rows,
    strip_rows.map(strips => merge_strips(strips, labels, frame)),
    proof_only(ruling.vertical),
  )
}

// Connects the strips of two rows, which meet at `y`, wherever no rule closes the way between
// them.
fn connect(
  upper: StripRow,
  lower: StripRow,
  y: Int,
  rules: Segments,
  edit connected: graph.UnionFind,
) {
  var above = 0, below = 0
  while above < upper.regions.size and below < lower.regions.size {
    from = max(upper.edges.list[above], lower.edges.list[below])
    to = min(upper.edges.list[above + 1], lower.edges.list[below + 1])
    if not rules.covers(Segment { position: y, from, to }) {
      _ = connected.union(upper.regions[above], lower.regions[below])
    }

    if upper.edges.list[above + 1] == to { above += 1 }
    if lower.edges.list[below + 1] == to { below += 1 }
  }
}

// Drops each wall that has the same region on both sides, since it separates nothing.
fn merge_strips(strips: StripRow, labels: [Size], frame: Rect) -> StripRow {
  require frame.has_area()
  claim result.edges.runs(frame.left, frame.right)
  claim every x in result.edges.list {
    x == frame.left or x == frame.right or strips.edges.list.has(x)
  }

  var walls = List<Int>(), regions = List<Size>()
  for at, strip in strips.regions {
    if regions.last() == labels[strip] { continue }
    walls.push(strips.edges.list[at])
    regions.push(labels[strip])
  }

  StripRow { edges: Edges.between(frame.left, frame.right, walls), regions }
}
