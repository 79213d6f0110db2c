// Says what lies in a band, which is the space between a horizontal rule and the next of its width.

import ./enclosure
import ./frames { Outline }
import ./gaps
import ./geometry { Rect }
import ./grid { Grid }
import ./headers
import ./lanes { Extent }
import ./page { Word }
import ./text

pub type Filling =
  // Its words have a lane, or most of its lines have a wide gap. The lanes divide it into `parts`.
  | columns(parts: List<Extent>)
  // One line with no gap, or nothing, which can be a row but doesn't show a table.
  | one_line
  // Prose, or one cell's text on several lines. `reach` includes a gap's width on each side.
  | wrapped(reach: Extent)
  // Text on several lines, beside a ruled table, that runs across the columns of the rows near it.
  | prose
  // A table with vertical rules, or a narrower one without, which isn't nested in a row.
  | other_table

pub data Band {
  box: Rect,
  words: List<Word>,  // Without those of the ruled tables in it.
  tables: List<Rect>,
  filling: Filling,
  // The reach of its words, if they would be wrapped text but for a ruled table beside them.
  hidden_wrap: Extent? = none,
}

// A table with vertical rules. Its cells are only worked out if it has a spare rule in it.
data Ruled { frame: Rect, cells: Grid? }

// What a page has that can fill a band, or be around one.
pub type Contents { words_by_height: List<Word>, ruled: List<Ruled>, given_min_gap: Int? }

// `spare` has the horizontal rules that the ruled tables left.
pub fn Contents.new(
  words: [Word],
  ruled_tables: [Outline],
  spare: [Rect],
  given_min_gap: Int?,
) -> Contents {
  top_down = spare.sorted_by(rule => rule.top)
  ruled = ruled_tables.map(outline => {
    frame = outline.frame
    if starting_within(frame, top_down).any(rule => frame.contains(rule)) {
      Ruled { frame, cells: Grid.of(enclosure.enclosed_cells(outline.ruling, frame)) }
    } else {
      Ruled { frame, cells: none }
    }
  })

  Contents { words_by_height: words.sorted_by(word => word.box.center().y), ruled, given_min_gap }
}

// Those of the rules or frames that start below the box's top and above its bottom.
pub fn starting_within(box: Rect, top_down: [Rect]) -> [Rect] {
  below_top = top_down[top_down.partition_point(rule => rule.top <= box.top)..]
  below_top[..below_top.partition_point(rule => rule.top < box.bottom)]
}

// Whether both rules are in one cell. A rule on the line between two cells is in neither.
fn Ruled.surrounds(self, upper: Rect, lower: Rect) -> Bool {
  cells = @cells else return false
  if not @frame.has(upper.top_left()) { return false }

  cell = cells.box_of(cells.cell_at(upper.top_left()))
  [upper, lower].all(rule => cell.contains(rule) and cell.top < rule.top < cell.bottom)
}

// The band is as wide as the upper rule.
pub fn Contents.band_between(self, upper: Rect, lower: Rect) -> Band {
  box = Rect { ..upper, bottom: lower.top }
  inner = @ruled.filter_map(each => {
    if each.frame.overlaps(box) and not each.surrounds(upper, lower) { each.frame } else { none }
  })

  if not inner.all(frame => box.contains(frame)) {
    return Band { box, words: [], tables: inner, filling: :other_table }
  }

  words = @words_in(box).filter(word => not inner.any(frame => frame.has(word.box.center())))
  filling = filling_of(words, inner, @given_min_gap)
  if inner.is_empty() or filling is not :columns(_) | :one_line {
    return Band { box, words, tables: inner, filling }
  }

  hidden_wrap = if filling_of(words, [], @given_min_gap) is :wrapped(reach) { reach } else { none }
  Band { box, words, tables: inner, filling, hidden_wrap }
}

// What the lanes of the words in a box divide them into.
pub fn Contents.columns_in(self, box: Rect) -> List<Extent> {
  words = @words_in(box)
  lanes.divide(words, gaps.min_gap_for(words, @given_min_gap))
}

fn Contents.words_in(self, box: Rect) -> List<Word> {
  first = @words_by_height.partition_point(word => word.box.center().y < box.top)
  end = @words_by_height.partition_point(word => word.box.center().y < box.bottom)
  @words_by_height[first..end].filter(word => box.has(word.box.center()))
}

pub fn show_columns(words: [Word], given_min_gap: Int?) -> Bool {
  filling_of(words, [], given_min_gap) is :columns(_)
}

fn filling_of(own: [Word], inner: [Rect], given_min_gap: Int?) -> Filling {
  if not inner.is_empty() and not stand_beside(own, inner) { return :other_table }
  if own.is_empty() { return :one_line }

  min_gap = gaps.min_gap_for(own, given_min_gap)

  // A nested table takes up room as one word would.
  words = own + inner.map(frame => Word { id: 0, text: "", box: frame })
  parts = lanes.divide(words, min_gap)
  [whole] = parts else return :columns(parts)

  // One line that spans the columns closes every lane, but the others may still show them.
  lines = text.lines(words)
  with_gaps = lines.count(line => gaps.phrase_extents(line.map(word => word.box), min_gap).size > 1)
  if 2 * with_gaps > lines.size { return :columns(parts) }
  if lines.size == 1 { return :one_line }

  :wrapped(Extent { left: whole.left - min_gap, right: whole.right + min_gap })
}

// A row's text stands beside a nested table, while a caption is above or below its table.
pub fn stand_beside(words: [Word], tables: [Rect]) -> Bool {
  tables.any(frame => words.any(word => is_level(word.box, frame)))
}

fn is_level(a: Rect, b: Rect) -> Bool { a.top < b.bottom and b.top < a.bottom }

// Whether it looks like the space above a table: tall, with a line of text at most, and over
// headings.
pub fn Band.is_caption_of(self, below: Band) -> Bool {
  @filling is :one_line
    and @hidden_wrap is none
    and 2 * @box.height() > 3 * below.box.height()
    and below.has_only_labels()
}

// Whether it has lanes, and a label in every part between them.
fn Band.has_only_labels(self) -> Bool {
  :columns(parts) = @filling else return false
  piles = @words.group_by(word => parts.partition_point(part => part.right <= word.box.left))
  parts.size > 1 and piles.count((_, pile) => headers.is_label(text.joined(pile))) == parts.size
}

// Whether each wrapped text between the first band and the last could be in one of their columns.
pub fn keeps_to_columns(bands: [Band]) -> Bool {
  (:columns(above), :columns(below)) = (bands[0].filling, bands[bands.size - 1].filling)
    else panic("the first and the last show columns")
  if above.size == 1 and below.size == 1 { return false }  // With no lane, even prose would fit.

  bands.all(band => match band.filling {
    :columns(_) | :one_line => true
    :wrapped(reach) => is_in_one(reach, above) and is_in_one(reach, below)
    :prose | :other_table => false
  })
}

// Whether only a ruled table makes it look like a row, since its text doesn't keep to one column.
pub fn Band.hides_prose(self, columns: [Extent]) -> Bool {
  @hidden_wrap is some(reach) and not is_in_one(reach, columns)
}

fn is_in_one(reach: Extent, parts: [Extent]) -> Bool {
  parts.count(part => part.overlaps(reach)) <= 1
}
