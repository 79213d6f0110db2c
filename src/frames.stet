// Decides which rulings are tables, and where each one's outer border is.

import ./geometry { Rect }
import ./page { Word }
import ./rulings { Ruling }
import ./segments { Segment, Segments }

// A table's outer border, which may be partly undrawn, and its rules.
pub data Outline {
  frame: Rect,
  ruling: Ruling,
  strays: List<Rect> = [],   // Rules that reach into the frame, but belong to no table.
  parted_at: Int? = none,    // The bottom of a table above, which this one may be the rest of.
  seams: List<Rect> = [],    // Where its top or its bottom was, before it took in more rows.
  grown_from: Rect? = none,  // Its frame before it took in any.
  wider: List<Rect> = [],    // The frames that it may reach to in order to do so, the widest last.
}

pub fn Outline.has_grown(self) -> Bool { @grown_from is not none }

// The frame without the rows that were taken in.
pub fn Outline.ruled_part(self) -> Rect { @grown_from else @frame }

// What encloses its cells. A seam keeps two rows apart even if nobody drew it.
pub fn Outline.borders(self) -> Ruling {
  across = @ruling.horizontal.list + @seams.map(line => Segment.horizontal(line))
  Ruling { ..@ruling, horizontal: segments.join(across) }
}

// The heights at which a ruled row can begin.
pub spec fn Outline.ruled_heights(self) -> [Int] {
  [@frame.top] + @borders().horizontal.positions()
}

// The frame is at the outermost rules. But many tables have no border on some sides, so it takes in
// what most of the rules run on past, if there are words there.
pub fn outline_of(ruling: Ruling, words: [Word], tolerance: Size) -> Outline? {
  // Two rules are more often a chart's axes, or part of the page's design.
  if ruling.horizontal.list.size + ruling.vertical.list.size < 3 { return none }

  xs = ruling.vertical.positions()
  ys = ruling.horizontal.positions()
  ruled = Rect {
    left: try xs.first(),
    top: try ys.first(),
    right: try xs.last(),
    bottom: try ys.last(),
  }

  reach = Rect {
    left: usual_start(ruling.horizontal, ruled.left),
    top: usual_start(ruling.vertical, ruled.top),
    right: usual_end(ruling.horizontal, ruled.right),
    bottom: usual_end(ruling.vertical, ruled.bottom),
  }

  var frame = ruled
  if has_words(Rect { ..reach, right: ruled.left }, words) { frame.left = reach.left }
  if has_words(Rect { ..reach, bottom: ruled.top }, words) { frame.top = reach.top }
  if has_words(Rect { ..reach, left: ruled.right }, words) { frame.right = reach.right }
  if has_words(Rect { ..reach, top: ruled.bottom }, words) { frame.bottom = reach.bottom }
  if not frame.has_area() { return none }

  Outline { frame, ruling: ruling.snapped_to(frame, tolerance), wider: wider_frames(frame, reach) }
}

// Moves one side of the frame out to `reach`, or both.
fn wider_frames(frame: Rect, reach: Rect) -> List<Rect> {
  moved = [
    Rect { ..frame, left: reach.left },
    Rect { ..frame, right: reach.right },
    Rect { ..frame, left: reach.left, right: reach.right },
  ]

  Set.of(moved).keys().filter(box => box != frame)
}

// A chart has a vertical rule near one end of its horizontal one, which is too long to be a tick.
pub fn are_axes(ruling: Ruling) -> Bool {
  across = ruling.horizontal.list.max_by(rule => rule.length()) else return false
  tenth = across.length() / 10
  ruling.vertical.list.any(rule => {
    rule.length() > tenth and min(rule.position - across.from, across.to - rule.position) <= tenth
  })
}

// Gives each rule to the smallest table that it reaches into, unless it is a mere dot.
pub fn add_strays(edit outlines: [Outline], rules: [Rect], tolerance: Size) {
  boxes = outlines.map(outline => outline.frame)
  smallest_first = List.filled_by(boxes.size, at => at).sorted_by(at => boxes[at].area())
  for rule in rules {
    if max(rule.width(), rule.height()) <= tolerance { continue }
    if smallest_first.first_where(at => boxes[at].overlaps(rule)) is some(at) {
      outlines[at].strays.push(rule)
    }
  }
}

// How far back more than half of the rules that meet `line` go.
fn usual_start(rules: Segments, line: Int) -> Int {
  starts = meeting(rules, line).map(rule => rule.from).sorted()
  starts.get(starts.size / 2) else line
}

// How far on more than half of the rules that meet `line` go.
fn usual_end(rules: Segments, line: Int) -> Int {
  ends = meeting(rules, line).map(rule => rule.to).sorted().reversed()
  ends.get(ends.size / 2) else line
}

fn meeting(rules: Segments, line: Int) -> List<Segment> {
  rules.list.filter(rule => rule.from <= line <= rule.to)
}

fn has_words(area: Rect, words: [Word]) -> Bool {
  area.has_area() and words.any(word => area.has(word.box.center()))
}
