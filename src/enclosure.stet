// Finds the cells that a ruling encloses.
//
// The horizontal rules cut the frame into bands, and the vertical ones cut each band into strips.
// Strips that can be reached from each other without crossing a rule make up a region.

import graph
import ./edges { Edges }
import ./geometry { Rect }
import ./rulings { Ruling }
import ./segments { Segment, Segments }
import ./tiling { Band, Tiling }

// A region that isn't a rectangle is cut into several, along the lines of its corners.
pub fn enclosed_cells(ruling: Ruling, frame: Rect) -> Tiling {
  require frame.has_area()
  claim result.frame == frame
  claim every tile in result.tiles {
    not tile.after_break and tile.is_between_walls(frame, ruling.vertical)
  }

  claim every tile in result.tiles {
    tile.box.top == frame.top or ruling.horizontal.positions().has(tile.box.top)
  }

  rows = Edges.between(frame.top, frame.bottom, ruling.horizontal.positions())
  var bands = List<Band>(), strip_count = 0
  for row in 0..rows.interval_count() {
    invariant every at, band in bands {
      band.has_only_walls(rows.list[at], rows.list[at + 1], frame, ruling.vertical)
    }

    walls = ruling.vertical.list.filter_map(rule => {
      if rule.from <= rows.list[row] and rows.list[row + 1] <= rule.to {
        rule.position
      } else {
        none
      }
    })

    edges = Edges.between(frame.left, frame.right, walls)
    bands.push(Band {
      edges,
      regions: List.filled_by(edges.interval_count(), at => strip_count + at),
    })

    strip_count += edges.interval_count()
  }

  var connected = graph.UnionFind.new()
  for row in 1..bands.size {
    connect(bands[row - 1], bands[row], rows.list[row], ruling.horizontal, edit connected)
  }

  labels = connected.labels(strip_count)
  tiling.stack(
    frame,
    rows,
    bands.map(band => merge_strips(band, labels, frame)),
    proof_only(ruling.vertical),
  )
}

// Connects the strips of two bands, which meet at `y`, wherever no rule closes the way between
// them.
fn connect(upper: Band, lower: Band, y: Int, rules: Segments, edit connected: graph.UnionFind) {
  var above = 0, below = 0
  while above < upper.regions.size and below < lower.regions.size {
    from = max(upper.edges.list[above], lower.edges.list[below])
    to = min(upper.edges.list[above + 1], lower.edges.list[below + 1])
    if not rules.covers(Segment { position: y, from, to }) {
      _ = connected.union(upper.regions[above], lower.regions[below])
    }

    if upper.edges.list[above + 1] == to { above += 1 }
    if lower.edges.list[below + 1] == to { below += 1 }
  }
}

// Drops each wall that has the same region on both sides, since it separates nothing.
fn merge_strips(band: Band, labels: [Size], frame: Rect) -> Band {
  require frame.has_area()
  claim result.edges.runs(frame.left, frame.right)
  claim every x in result.edges.list {
    x == frame.left or x == frame.right or band.edges.list.has(x)
  }

  var walls = List<Int>(), regions = List<Size>()
  for at, strip in band.regions {
    if regions.last() == labels[strip] { continue }
    walls.push(band.edges.list[at])
    regions.push(labels[strip])
  }

  Band { edges: Edges.between(frame.left, frame.right, walls), regions }
}
