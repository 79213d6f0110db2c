// Turns a page's rules into rulings: groups of rules that touch, with their slips straightened out.

import graph
import ./geometry { Rect, Side }
import ./segments { Segment, Segments, join }

// Rules that were nearly in line are exactly in line here, and those that nearly met do meet.
pub data Ruling {
  horizontal: Segments,
  vertical: Segments,
  drifting: List<Rect> = [],  // Rules that were joined to others further off than the tolerance.
}

// Makes a ruling of the rules as they are, whether or not they touch.
pub fn Ruling.exactly(rules: [Rect]) -> Ruling {
  Ruling { horizontal: horizontals(rules, 0), vertical: verticals(rules, 0) }
}

pub fn Ruling.rules(self) -> List<Rect> {
  @horizontal.list.map(rule => rule.as_horizontal())
    + @vertical.list.map(rule => rule.as_vertical())
}

// Whether one rule runs along the whole of that side of the box.
pub spec fn Ruling.has_side(self, box: Rect, side: Side) -> Bool {
  match side {
    :left => @vertical.has_line(box.left, box.top, box.bottom)
    :top => @horizontal.has_line(box.top, box.left, box.right)
    :right => @vertical.has_line(box.right, box.top, box.bottom)
    :bottom => @horizontal.has_line(box.bottom, box.left, box.right)
  }
}

// Whether all of a horizontal or vertical line is ruled.
pub fn Ruling.covers(self, line: Rect) -> Bool {
  if line.height() == 0 {
    @horizontal.covers(Segment.horizontal(line))
  } else {
    @vertical.covers(Segment.vertical(line))
  }
}

pub fn Ruling.unruled_sides(self, box: Rect) -> List<Side> {
  claim if box.has_area() {
    every side: Side { result.has(side) == not @has_side(box, side) }
  }

  Side.all.filter(side => not @covers(box.side(side)))
}

// Moves the ends that are near a side of the frame onto it, as if that side were ruled.
pub fn Ruling.snapped_to(self, frame: Rect, tolerance: Size) -> Ruling {
  Ruling {
    horizontal: snap_to_sides(@horizontal, frame.left, frame.right, tolerance),
    vertical: snap_to_sides(@vertical, frame.top, frame.bottom, tolerance),
    drifting: @drifting,
  }
}

fn snap_to_sides(rules: Segments, low: Int, high: Int, tolerance: Size) -> Segments {
  snapped = rules.list.map(rule => Segment {
    position: rule.position,
    from: if (rule.from - low).abs() <= tolerance and low < rule.to { low } else { rule.from },
    to: if (rule.to - high).abs() <= tolerance and rule.from < high { high } else { rule.to },
  })

  join(snapped)
}

// Each group is straightened alone, so that one table's rules never move another's.
pub fn find(rules: [Rect], tolerance: Size) -> List<Ruling> {
  touching_groups(rules, tolerance).map(group => straighten(group, tolerance))
}

// Groups the rules that are within `tolerance` of each other, directly or through other rules.
pub fn touching_groups(rules: [Rect], tolerance: Size) -> List<List<Rect>> {
  // Joining first leaves far fewer rules to compare, when each cell draws its own four sides.
  page = Ruling { horizontal: horizontals(rules, tolerance), vertical: verticals(rules, tolerance) }
  joined = page.rules().sorted_by(rule => rule.top)

  var touching = graph.UnionFind.new()
  for at, rule in joined {
    for later in at + 1..joined.size {
      if joined[later].top > rule.bottom + tolerance { break }
      if rule.is_near(joined[later], tolerance) { _ = touching.union(at, later) }
    }
  }

  var groups = Map<Size, List<Rect>>()
  for at, rule in joined { groups.get_or_insert(touching.find(at), []).push(rule) }
  groups.values()
}

// A rule with no length has no direction, so it is in neither this set nor the next.
fn horizontals(rules: [Rect], tolerance: Size) -> Segments {
  join(rules.filter(rule => rule.width() > 0).map(rule => Segment.horizontal(rule)), tolerance)
}

fn verticals(rules: [Rect], tolerance: Size) -> Segments {
  join(rules.filter(rule => rule.height() > 0).map(rule => Segment.vertical(rule)), tolerance)
}

pub fn straighten(group: [Rect], tolerance: Size) -> Ruling {
  horizontal = horizontals(group, tolerance)
  vertical = verticals(group, tolerance)
  rows = tracks(horizontal, tolerance)
  columns = tracks(vertical, tolerance)
  Ruling {
    horizontal: snap(horizontal, rows, columns, tolerance),
    vertical: snap(vertical, columns, rows, tolerance),
    drifting: drifting(rows, tolerance).map(rule => rule.as_horizontal())
      + drifting(columns, tolerance).map(rule => rule.as_vertical()),
  }
}

// Parallel rules, at positions from `low` to `high`, that count as one line. The line is where the
// longest of them is, so that an underline can't move the border beneath it.
data Track { low: Int, high: Int, longest: Segment }

fn tracks(rules: Segments, tolerance: Size) -> List<Track> {
  var found = List<Track>()
  for rule in rules.list {
    if edit found.last() is some(track) and rule.position <= track.high + tolerance {
      track.high = rule.position
      if rule.length() > track.longest.length() { track.longest = rule }
    } else {
      found.push(Track { low: rule.position, high: rule.position, longest: rule })
    }
  }

  found
}

fn drifting(all: [Track], tolerance: Size) -> List<Segment> {
  all.filter(track => track.high - track.low > tolerance).map(track => track.longest)
}

// Moves each rule onto its track's line, and its ends onto the crossing lines that they are near.
fn snap(rules: Segments, own: [Track], crossing: [Track], tolerance: Size) -> Segments {
  aligned = rules.list.map(rule => {
    track = own[own.partition_point(each => each.high < rule.position)]
    Segment { ..rule, position: track.longest.position }
  })

  // An end that is near two crossing lines reaches the farther one.
  snapped = join(aligned, tolerance).list.map(rule => {
    from = tracks_near(crossing, rule.from, tolerance).first()?.longest.position else rule.from
    to = tracks_near(crossing, rule.to, tolerance).last()?.longest.position else rule.to
    Segment { position: rule.position, from, to }
  })

  // A tick no longer than the tolerance shrinks to nothing.
  join(snapped.filter(rule => rule.length() > 0))
}

fn tracks_near(all: [Track], at: Int, tolerance: Size) -> [Track] {
  start = all.partition_point(track => track.high + tolerance < at)
  all[start..all.partition_point(track => track.low - tolerance <= at)]
}
