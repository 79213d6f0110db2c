// A table's frame, cut into rectangles. Only this module can make one.

import ./edges { Edges }
import ./geometry { Point, Rect }

pub data Tile { box: Rect }

pub type Tiling { pub readonly frame: Rect, pub readonly tiles: List<Tile> }
  claim @frame.has_area()
  claim every tile in @tiles { tile.box.has_area() and @frame.contains(tile.box) }
  // There are no holes and no overlaps.
  claim every point: Point { tiles_at(@tiles, point) == Int(@frame.has(point)) }

pub spec fn tiles_at(tiles: [Tile], point: Point) -> Int {
  tiles.count(tile => tile.box.has(point))
}

// One row of the frame, cut into strips. Each strip belongs to a numbered region.
pub data Band { edges: Edges, regions: List<Size> }

// Makes a tile of each run of strips, one below the other, that have the same sides and region. So
// a region that is a rectangle becomes one tile.
pub fn stack(frame: Rect, rows: Edges, bands: [Band]) -> Tiling {
  proved require frame.has_area() and rows.runs(frame.top, frame.bottom)
  proved require bands.size == rows.interval_count()
  proved require every band in bands { band.edges.runs(frame.left, frame.right) }
  claim result.frame == frame

  var tiles = List<Tile>()
  var latest = Map<(Size, Int), Size>()  // The latest tile with a given region and left side.
  for row, band in bands {
    invariant every tile in tiles { tile.box.has_area() and frame.contains(tile.box) }
    invariant every point: Point {
      tiles_at(tiles, point) == Int(frame.has(point) and point.y < rows.list[row])
    }

    top = rows.list[row]
    bottom = rows.list[row + 1]
    for at in 0..band.edges.interval_count() {
      invariant every tile in tiles { tile.box.has_area() and frame.contains(tile.box) }
      invariant every point: Point {
        tiles_at(tiles, point) == Int(
          frame.has(point)
            and (point.y < top or (point.y < bottom and point.x < band.edges.list[at]))
        )
      }

      strip = Rect { left: band.edges.list[at], top, right: band.edges.list[at + 1], bottom }
      key = (band.regions[at], strip.left)
      if latest.get(key) is some(above) and is_right_above(tiles[above].box, strip) {
        tiles[above].box.bottom = bottom
      } else {
        latest[key] = tiles.size
        tiles.push(Tile { box: strip })
      }
    }
  }

  Tiling { frame, tiles }
}

fn is_right_above(upper: Rect, lower: Rect) -> Bool {
  upper.left == lower.left and upper.right == lower.right and upper.bottom == lower.top
}
