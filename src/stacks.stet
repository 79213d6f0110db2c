// Finds the tables that have only horizontal rules, as many reports set them. Such rules enclose
// nothing, so the text between them has to show that they are a table.

import graph
import ./bands { Band, Contents, keeps_to_columns }
import ./frames { Outline }
import ./geometry { Rect }
import ./lanes { Extent }
import ./narrower { Attempt }
import ./rulings { Ruling }

// Consecutive bands, of which the first and the last show columns.
pub data Run {
  first: Size,
  last: Size,
  is_parted: Bool = false,  // Whether it may belong to the table before it.
}

// One band isn't enough, or a page in two columns would be a table between its two rules.
fn Run.is_table(self) -> Bool { @first < @last }

pub fn Run.positions(self) -> List<Int> { List.filled_by(@last - @first + 1, at => @first + at) }

// The rules of one table from the top down, or else one rule that is in none.
pub data Piece {
  rules: List<Rect>,
  parted_at: Int? = none,  // The bottom of a table above, which this one may be the rest of.
}

pub fn Piece.is_table(self) -> Bool { @rules.size > 1 }

// Puts each of the horizontal rules in one piece.
pub fn find(
  rules: [Rect],
  contents: Contents,
  tolerance: Size,
  edit attempt: Attempt,
) -> List<Piece> {
  all = equally_wide(rules, tolerance)
  widths = all.map(stack => longest_of(stack).width())
  var found = List.filled(all.size, List<Piece>())

  // The narrowest go first, since their tables can end wider ones.
  for number in List.filled_by(all.size, at => at).sorted_by(at => widths[at]) {
    stack = all[number]
    var between =
      List.filled_by(stack.size - 1, at => contents.band_between(stack[at], stack[at + 1]))
    mark_prose(edit between)
    attempt.mark_ends(edit between)

    found[number] = pieces_of(stack, between)
    for piece in found[number] {
      if piece.is_table() { attempt.add_stacked(piece.frame()) }
    }
  }

  found.flat_map(pieces => pieces)
}

fn pieces_of(stack: [Rect], between: [Band]) -> List<Piece> {
  var found = List<Piece>(), next = 0
  for run in tables_among(between) {
    parted_at = if run.is_parted { stack[next - 1].top } else { none }
    found += stack[next..run.first].map(rule => Piece { rules: [rule] })
    next = run.last + 2
    found.push(Piece { rules: stack[run.first..next], parted_at })
  }

  found + stack[next..].map(rule => Piece { rules: [rule] })
}

// A box beside prose makes it look like a row. So it's judged by the rows above and below it, but
// only those of the table that it would be in, since another table may have other columns.
fn mark_prose(edit between: [Band]) {
  loop {
    known = between.count(band => band.filling is :prose)
    for run in tables_among(between) {
      mark_prose_in_order(edit between, run.positions())
      mark_prose_in_order(edit between, run.positions().reversed())
    }

    // A band that new prose cuts off may now join another table, and has to be judged there.
    if between.count(band => band.filling is :prose) == known { break }
  }
}

// Judges each band by the latest one before it that has lanes of its own, in the same table.
fn mark_prose_in_order(edit between: [Band], order: [Int]) {
  var columns = List<Extent>()
  for at in order {
    edit band = between[at]
    if band.hides_prose(columns) { band.filling = :prose }
    match band.filling {
      :columns(parts) if parts.size > 1 and band.hidden_wrap is none => columns = parts
      :prose => columns = []
      else => {}
    }
  }
}

pub fn have_a_table(between: [Band]) -> Bool { not tables_among(between).is_empty() }

// Between two tables, narrow text may well be a caption, so it parts them. But it's taken for a row
// where parting would leave a band of columns in no table.
fn tables_among(between: [Band]) -> List<Run> {
  runs = unbroken_runs(between)
  var joined = List<Run>()
  for at, run in runs {
    may_join = at > 0 and keeps_to_columns(between[runs[at - 1].last..run.first + 1])
    if may_join and not (runs[at - 1].is_table() and run.is_table()) {
      joined[joined.size - 1].last = run.last
    } else {
      joined.push(Run { ..run, is_parted: may_join })
    }
  }

  joined.filter(run => run.is_table()).flat_map(run => part_at_captions(run, between))
}

// Works from the top down, and leaves two bands of columns on each side so that both are tables.
fn part_at_captions(whole: Run, between: [Band]) -> List<Run> {
  shown = whole.positions().filter(at => between[at].filling is :columns(_))
  var parts: List<Run> = [whole]
  for at in 1..shown.size - 1 {
    (above, below) = (shown[at - 1], shown[at])
    if parts[parts.size - 1].first < above and between[below - 1].is_caption_of(between[below]) {
      parts[parts.size - 1].last = above
      parts.push(Run { first: below, last: whole.last, is_parted: true })
    }
  }

  parts
}

fn unbroken_runs(between: [Band]) -> List<Run> {
  positions = List.filled_by(between.size, at => at)
  positions
    .split_where(at => between[at].filling is :wrapped(_) | :prose | :other_table)
    .filter_map(run => {
      shown = run.filter(at => between[at].filling is :columns(_))
      Run { first: try shown.first(), last: try shown.last() }
    })
}

// Groups the rules whose ends match, directly or through other rules, from the top down.
fn equally_wide(rules: [Rect], tolerance: Size) -> List<List<Rect>> {
  ascending = rules.sorted_by(rule => (rule.left, rule.right))
  alike = ascending.group_by(rule => (rule.left, rule.right)).values()
  var matching = graph.UnionFind.new()
  for at, these in alike {
    for later in at + 1..alike.size {
      other = alike[later][0]
      if other.left > these[0].left + tolerance { break }
      if ends_match(these[0], other, tolerance) { _ = matching.union(at, later) }
    }
  }

  var stacks = Map<Size, List<Rect>>()
  for at, these in alike { stacks.get_or_insert(matching.find(at), []).extend(these) }
  stacks.map((_, stack) => stack.sorted_by(rule => rule.top))
}

pub fn ends_match(a: Rect, b: Rect, tolerance: Size) -> Bool {
  (a.left - b.left).abs() <= tolerance and (a.right - b.right).abs() <= tolerance
}

fn longest_of(rules: [Rect]) -> Rect {
  rules.max_by(rule => rule.width()) else panic("a stack has rules")
}

// A table is as wide as its longest rule.
fn Piece.frame(self) -> Rect {
  Rect { ..longest_of(@rules), top: @rules[0].top, bottom: @rules[@rules.size - 1].top }
}

// `drifting` has all of the page's drifting rules.
pub fn Piece.outline(self, drifting: [Rect], tolerance: Size) -> Outline {
  frame = @frame()
  Outline {
    frame,
    ruling: ruling_across(frame, @rules, drifting, tolerance),
    parted_at: @parted_at,
  }
}

// Moves the rules' ends to the frame's sides.
pub fn ruling_across(frame: Rect, rules: [Rect], drifting: [Rect], tolerance: Size) -> Ruling {
  var ruling =
    Ruling.exactly(rules.map(rule => Rect { ..rule, left: frame.left, right: frame.right }))
  ruling.drifting = drifting.filter(piece => rules.any(rule => rule.is_near(piece, tolerance)))
    + rules.filter(rule => not ends_match(rule, frame, tolerance))

  ruling
}
