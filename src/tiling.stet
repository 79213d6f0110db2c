// A table's frame, cut into rectangles. Only this module can make one.

import ./edges { Edges }
import ./geometry { Point, Rect }
import ./page { Word }
import ./segments { Segments }

// `after_break` says that its left side is an unruled column break.
pub data Tile { box: Rect, after_break: Bool = false }

pub type Tiling { pub readonly frame: Rect, pub readonly tiles: List<Tile> }
  claim @frame.has_area()
  claim every tile in @tiles { tile.box.has_area() and @frame.contains(tile.box) }
  // There are no holes and no overlaps.
  claim every point: Point { tiles_at(@tiles, point) == Int(@frame.has(point)) }

pub spec fn tiles_at(tiles: [Tile], point: Point) -> Int {
  tiles.count(tile => tile.box.has(point))
}

// One row of the frame, cut into strips. Each strip belongs to a numbered region.
pub data StripRow { edges: Edges, regions: List<Size> }

// Whether a vertical line at `x`, from `top` to `bottom`, is on a side of the frame or on a rule.
pub spec fn is_wall(x: Int, top: Int, bottom: Int, frame: Rect, rules: Segments) -> Bool {
  x == frame.left or x == frame.right or rules.has_line(x, top, bottom)
}

pub spec fn StripRow.has_only_walls(
  self,
  top: Int,
  bottom: Int,
  frame: Rect,
  rules: Segments,
) -> Bool {
  every x in @edges.list { is_wall(x, top, bottom, frame, rules) }
}

pub spec fn Tile.is_between_walls(self, frame: Rect, rules: Segments) -> Bool {
  is_wall(@box.left, @box.top, @box.bottom, frame, rules)
    and is_wall(@box.right, @box.top, @box.bottom, frame, rules)
}

// Makes a tile of each run of strips, one below the other, that have the same sides and region. So
// a region that is a rectangle becomes one tile. `rules` are the table's vertical ones.
pub fn stack(
  frame: Rect,
  rows: Edges,
  strip_rows: [StripRow],
  rules: ProofOnly<Segments>,
) -> Tiling {
  proved require frame.has_area() and rows.runs(frame.top, frame.bottom)
  proved require strip_rows.size == rows.interval_count()
  proved require every strips in strip_rows { strips.edges.runs(frame.left, frame.right) }
  proved require every row, strips in strip_rows {
    strips.has_only_walls(rows.list[row], rows.list[row + 1], frame, rules)
  }

  claim result.frame == frame
  claim every tile in result.tiles { not tile.after_break and tile.is_between_walls(frame, rules) }
  claim every tile in result.tiles { rows.list.has(tile.box.top) }

  var tiles = List<Tile>()
  var latest = Map<(Size, Int), Size>()  // The latest tile with a given region and left side.
  for row, strips in strip_rows {
    invariant every tile in tiles { tile.box.has_area() and frame.contains(tile.box) }

    // The tiles so far cover the frame above this row once, and nothing else.
    invariant every point: Point {
      tiles_at(tiles, point) == Int(frame.has(point) and point.y < rows.list[row])
    }

    top = rows.list[row]
    bottom = rows.list[row + 1]
    for at in 0..strips.edges.interval_count() {
      // A tile that grows downward stays on one rule, since no two rules in a line touch.
      invariant every tile in tiles { tile.is_between_walls(frame, rules) }
      invariant every point: Point {
        tiles_at(tiles, point) == Int(
          frame.has(point)
            and (point.y < top or (point.y < bottom and point.x < strips.edges.list[at]))
        )
      }

      strip = Rect { left: strips.edges.list[at], top, right: strips.edges.list[at + 1], bottom }
      key = (strips.regions[at], strip.left)
      if latest.get(key) is some(above) and is_right_above(tiles[above].box, strip) {
        tiles[above].box.bottom = bottom
      } else {
        latest[key] = tiles.size
        tiles.push(Tile { box: strip })
      }
    }
  }

  Tiling { frame, tiles }
}

fn is_right_above(upper: Rect, lower: Rect) -> Bool {
  upper.left == lower.left and upper.right == lower.right and upper.bottom == lower.top
}

// Whether a vertical line at `x`, from `top` to `bottom`, passes through none of the words.
pub spec fn misses_all(x: Int, top: Int, bottom: Int, words: [Word]) -> Bool {
  every word in words {
    x <= word.box.left or word.box.right <= x or bottom <= word.box.top or word.box.bottom <= top
  }
}

pub spec fn breaks_miss_all(tiles: [Tile], words: [Word]) -> Bool {
  every tile in tiles {
    if tile.after_break {
      misses_all(tile.box.left, tile.box.top, tile.box.bottom, words)
    }
  }
}

// Whether each upright side of each tile is a wall, or else a break that cuts no word.
pub spec fn Tiling.has_only_walls_and_breaks(self, rules: Segments, words: [Word]) -> Bool {
  every tile in @tiles { tile.is_between_walls_or_breaks(@frame, rules, words) }
}

spec fn Tile.is_between_walls_or_breaks(self, frame: Rect, rules: Segments, words: [Word]) -> Bool {
  (@after_break or is_wall(@box.left, @box.top, @box.bottom, frame, rules))
    and (misses_all(@box.right, @box.top, @box.bottom, words)
      or is_wall(@box.right, @box.top, @box.bottom, frame, rules))
}

// Whether each top side is a part of one that was there before.
pub spec fn adds_no_tops(after: [Tile], before: [Tile]) -> Bool {
  every tile in after {
    any whole in before {
      whole.box.top == tile.box.top and whole.box.contains(tile.box)
    }
  }
}

// Cuts in two, at `x`, each tile that `is_chosen` picks, unless that would cut one of the words.
pub fn Tiling.split_at(self, x: Int, words: [Word], is_chosen: fn(Rect) -> Bool) -> Tiling {
  claim result.frame == @frame
  claim if breaks_miss_all(@tiles, words) { breaks_miss_all(result.tiles, words) }
  claim every rules: Segments {
    if @has_only_walls_and_breaks(rules, words) { result.has_only_walls_and_breaks(rules, words) }
  }

  claim adds_no_tops(result.tiles, @tiles)

  in_the_way = words.filter(word => word.box.left < x < word.box.right)
  var tiles = List<Tile>()
  for at, tile in @tiles {
    invariant every point: Point { tiles_at(tiles, point) == tiles_at(@tiles[..at], point) }

    box = tile.box
    if box.left < x < box.right
        and is_chosen(box)
        and not in_the_way.any(word => word.box.top < box.bottom and box.top < word.box.bottom) {
      tiles.push(Tile { ..tile, box: Rect { ..box, right: x } })
      tiles.push(Tile { box: Rect { ..box, left: x }, after_break: true })
    } else {
      tiles.push(tile)
    }
  }

  Tiling { frame: @frame, tiles }
}

// Whether the top side of `box` passes through `other`. Touching it doesn't count.
pub spec fn top_cuts(box: Rect, other: Rect) -> Bool {
  other.top < box.top < other.bottom and other.left < box.right and box.left < other.right
}

// Whether each top side is at a height where there was one before, or else cuts nothing.
pub spec fn new_tops_miss_all(
  after: [Tile],
  before: [Tile],
  words: [Word],
  nested: [Rect],
) -> Bool {
  every tile in after {
    top_misses_all(tile.box, words, nested) or any whole in before { whole.box.top == tile.box.top }
  }
}

spec fn top_misses_all(box: Rect, words: [Word], nested: [Rect]) -> Bool {
  (every word in words { not top_cuts(box, word.box) })
    and every frame in nested { not top_cuts(box, frame) }
}

// Cuts each tile at the horizontal `breaks` that run right across it. Those at one height are one
// break, which isn't made if any of it would cut a word or a nested table.
pub fn Tiling.split_along(self, breaks: Segments, words: [Word], nested: [Rect]) -> Tiling {
  claim result.frame == @frame
  claim if breaks_miss_all(@tiles, words) { breaks_miss_all(result.tiles, words) }
  claim every rules: Segments {
    if @has_only_walls_and_breaks(rules, words) { result.has_only_walls_and_breaks(rules, words) }
  }

  claim new_tops_miss_all(result.tiles, @tiles, words, nested)

  inside = words.filter_map(word => if word.box.overlaps(@frame) { word.box } else { none })
  blocked = blocked_heights(breaks, inside + nested)
  var tiles = List<Tile>()
  for at, tile in @tiles {
    invariant every point: Point { tiles_at(tiles, point) == tiles_at(@tiles[..at], point) }
    invariant every piece in tiles {
      any whole in @tiles { piece.is_row_of(whole, words, nested) }
    }

    var rest = tile
    lines = breaks.between(tile.box.top, tile.box.bottom)
    for next, line in lines {
      invariant every later in lines[next..] {
        rest.box.top < later.position
          or (rest.box.top == later.position and tile.box.left < later.from)
      }

      invariant rest.is_row_of(tile, words, nested) and rest.box.bottom == tile.box.bottom
      invariant every piece in tiles {
        any whole in @tiles { piece.is_row_of(whole, words, nested) }
      }

      invariant every point: Point {
        tiles_at(tiles, point) + Int(rest.box.has(point)) == tiles_at(@tiles[..at + 1], point)
      }

      if line.from <= tile.box.left
          and tile.box.right <= line.to
          and not blocked.has(line.position) {
        tiles.push(Tile { ..rest, box: Rect { ..rest.box, bottom: line.position } })
        rest.box.top = line.position
      }
    }

    tiles.push(rest)
  }

  Tiling { frame: @frame, tiles: tiles.sorted_by(tile => (tile.box.top, tile.box.left)) }
}

// Whether it is what is left of `whole` between two heights, and any new top cuts nothing.
spec fn Tile.is_row_of(self, whole: Tile, words: [Word], nested: [Rect]) -> Bool {
  @after_break == whole.after_break
    and @box.left == whole.box.left
    and @box.right == whole.box.right
    and whole.box.top <= @box.top < @box.bottom <= whole.box.bottom
    and (@box.top == whole.box.top or top_misses_all(@box, words, nested))
}

fn blocked_heights(breaks: Segments, obstacles: [Rect]) -> Set<Int> {
  claim every box in obstacles, line in breaks.list {
    if line.as_horizontal().overlaps(box) { result.has(line.position) }
  }

  var blocked = Set<Int>()
  for at, box in obstacles {
    invariant every done in obstacles[..at], line in breaks.list {
      if line.as_horizontal().overlaps(done) { blocked.has(line.position) }
    }

    cutting = breaks.between(box.top, box.bottom).filter(line => line.as_horizontal().overlaps(box))
    blocked.extend(cutting.map(line => line.position))
  }

  blocked
}
