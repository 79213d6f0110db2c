// A narrower table ends a wider one, unless a row would then be lost.
//
// A band that only holds a narrower table is no row, so the wider table ends there. That can cut
// off a lone row, which is one band that shows columns and so is too little to be a table. A ruled
// table may still take it in, so it isn't known to be lost until all the tables have been found.
// They are therefore found in attempts. Each leaves alone the rows that it cuts off, except those
// that an earlier one lost, which it keeps in the wider table.

import ./bands { Band }
import ./frames { Outline }
import ./geometry { Rect }
import ./stacks { Run, ends_match }

// One attempt to find a page's tables.
pub type Attempt {
  given_min_gap: Int?,
  stacked: List<Rect> = [],  // The tables so far with only horizontal rules, from the top down.
  left_alone: List<Rect> = [],
  lost_before: Set<Rect> = Set(),
}

pub fn Attempt.first(given_min_gap: Int?) -> Attempt { Attempt { given_min_gap } }

// Returns the next attempt, or none if this one lost no row in finding these tables.
//
// A row that was lost is never left alone again, so each attempt can only lose new ones. A page has
// only so many bands, so in the end an attempt loses none.
pub fn Attempt.retry(self, outlines: [Outline], tolerance: Size) -> Attempt? {
  boxes = outlines.map(outline => outline.frame)
  lost = @left_alone.filter(row => {
    not boxes.any(box => box.top <= row.top < box.bottom and ends_match(box, row, tolerance))
  })

  if lost.is_empty() { return none }

  Attempt { given_min_gap: @given_min_gap, lost_before: @lost_before.union(Set.of(lost)) }
}

pub fn Attempt.leave_alone(edit self, row: Rect) { @left_alone.push(row) }

// Adds a table with only horizontal rules, which can then end wider ones.
pub fn Attempt.add_stacked(edit self, frame: Rect) {
  @stacked.insert(@stacked.partition_point(other => other.top <= frame.top), frame)
}

// Whether the band is no row, but just the space around a narrower table.
pub fn Attempt.is_around_narrower(self, band: Band) -> Bool {
  box = band.box
  held = bands.starting_within(box, @stacked).filter(frame => {
    frame.overlaps(box) and frame.bottom < box.bottom and frame.width() < box.width()
  })

  if held.is_empty() { return false }

  others = band.words.filter(word => not held.any(frame => frame.has(word.box.center())))
  not bands.stand_beside(others, held + band.tables)
    and not bands.show_columns(others, @given_min_gap)
}

// The rule for a wider table with only horizontal rules. Marks the bands at which it ends.
pub fn Attempt.mark_ends(edit self, edit between: [Band]) {
  var ends = between.map(band => @is_around_narrower(band))
  if not ends.has(true) { return }

  shown = List.filled_by(between.size, at => at).filter(at => between[at].filling is :columns(_))
  for at, row in shown {
    if ends[row] { continue }

    // These would make a table of the row and the next one below, or the next one above.
    links = [at + 1, at - 1]
      .filter_map(next => shown.get(next))
      .map(other => Run { first: min(row, other), last: max(row, other) })
      .filter(run => stacks.have_a_table(between[run.first..=run.last]))
    is_cut_off = not links.is_empty() and links.all(run => ends[run.first..=run.last].has(true))
    if not is_cut_off { continue }

    if @lost_before.has(between[row].box) {
      for kept in links[0].positions() { ends[kept] = false }
    } else {
      @leave_alone(between[row].box)
    }
  }

  for at, edit band in between {
    if ends[at] { band.filling = :other_table }
  }
}

pub type Verdict = grows | ends | ends_leaving(lone_row: Rect)

// The rule for a ruled table that could take in the band. `row_beyond` finds the band that it could
// take in after that one, unless that is in a table already.
pub fn Attempt.judge_growth(self, band: Band, row_beyond: fn() -> Band?) -> Verdict {
  if not @is_around_narrower(band) { return :grows }

  beyond = row_beyond() else return :ends
  if @is_around_narrower(beyond) { return :ends }
  if @lost_before.has(beyond.box) { :grows } else { :ends_leaving(beyond.box) }
}
