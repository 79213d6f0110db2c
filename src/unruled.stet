// Splits a table's ruled cells into the columns that their text falls in.

import ./bands
import ./doubts { Doubt }
import ./gaps { Break }
import ./geometry { Point, Rect }
import ./grid { Grid }
import ./lanes { Extent }
import ./page { Word }
import ./pairing { Pairing }
import ./placement
import ./segments { Segments }
import ./text
import ./tiling { breaks_miss_all }

data FilledCell {
  number: Size,
  box: Rect,
  lines: List<List<Rect>>,      // The boxes of each line of text, from left to right.
  has_table: Bool = false,      // If so, the nested table's frame counts as a line.
  follows_rules: Bool = false,  // Whether it is split on each drawn line, whatever the gaps.
}

// The ruled cells that have the same left and right sides, from the top down.
data RuledColumn { cells: List<FilledCell>, min_gap: Int, paired: Pairing? }

// A break, the ruled cells that have room for it, and all that it runs through.
data Cut { place: Break, free_cells: Set<Size>, through: List<Rect> }

// A cell that was left whole where its column breaks.
pub data CrossedGap { cell: Size, place: Break }

pub type Plan { cuts: List<Cut>, guesses: List<Doubt> }

// Looks for gaps among the table's own words, and the frames of the tables that are nested in it.
// Its `leaders` aren't among the words. Its rows outside `ruled_part` were taken in.
pub fn plan(
  ruled: Grid,
  ruled_part: Rect,
  words: [Word],
  leaders: [Rect],
  nested: [Rect],
  given_min_gap: Int?,
) -> Plan {
  var found = Plan { cuts: [], guesses: [] }, known = ruled.columns.list
  leaders_by_cell = leaders.group_by(box => ruled.cell_at(box.center()))
  for column in ruled_columns(ruled, ruled_part, words, nested, given_min_gap) {
    headings = column.spanning_headings()
    rest = column.cells.filter(cell => not headings.has(cell.number))
    lines = rest.flat_map(cell => cell.lines)
    dots = rest.flat_map(cell => leaders_by_cell.get(cell.number) else [])
    followed = if column.cells.any(cell => cell.follows_rules) { ruled.columns.inner() } else { [] }
    settled = column.amid_text(followed)
    breaks = gaps.find(
      lines,
      dots,
      column.min_gap,
      known,
      drawn: ruled.columns.list,
      paired: column.paired,
      settled: settled,
    )

    // Rule 4 in NOTES.md: a ruled table with no clear gap keeps the cells that were drawn.
    is_as_drawn = ruled_part == ruled.frame()
      and found.cuts.is_empty()
      and breaks.clear.is_empty()
      and settled.is_empty()
    clear = Map.of(breaks.clear, place => (place.x, place))
    xs = if is_as_drawn { [] } else { Set.of(clear.keys() + followed).keys().sorted() }
    for x in xs {
      (is_clear, is_drawn) = (clear.has(x), ruled.columns.has(x))
      place = clear.get(x) else Break { x, bare_x: x, min_gap: column.min_gap }
      cut = column.cut_at(place, is_drawn, cell => {
        (is_drawn and cell.follows_rules) or (is_clear and not headings.has(cell.number))
      })

      found.cuts.push(cut)
      gaps.insert_in_order(edit known, x)
    }

    for cell in column.cells.filter(each => headings.has(each.number)) {
      if breaks.clear.any(place => not (cell.follows_rules and ruled.columns.has(place.x))) {
        found.guesses.push(Doubt(:spanning_heading, cell.box))
      }
    }

    top = column.cells[0].box.top
    bottom = column.cells[column.cells.size - 1].box.bottom
    for x in breaks.unclear {
      found.guesses.push(Doubt(:unclear_gap, Rect { left: x, top, right: x, bottom }))
    }
  }

  found
}

// Those of the `drawn` lines that have text on both sides, in a cell that follows them.
fn RuledColumn.amid_text(self, drawn: [Int]) -> List<Int> {
  reaches = @cells.filter_map(cell => {
    if not cell.follows_rules { return none }

    boxes = cell.lines.flat_map(line => line)
    Extent {
      left: try boxes.map(box => box.left).min(),
      right: try boxes.map(box => box.right).max(),
    }
  })

  drawn.filter(x => reaches.any(reach => reach.crosses(x)))
}

fn RuledColumn.cut_at(
  self,
  place: Break,
  is_drawn: Bool,
  runs_through: fn(FilledCell) -> Bool,
) -> Cut {
  kept_whole = if is_drawn {
    none
  } else {
    @heading_across(place.x) else @heading_across(place.bare_x)
  }

  var cut = Cut { place, free_cells: Set(), through: [] }
  for cell in @cells {
    if not runs_through(cell) { continue }
    cut.through.push(cell.box)
    if cell.has_room_at(place) and kept_whole != cell.number { _ = cut.free_cells.add(cell.number) }
  }

  cut
}

// `piles` has each cell's words.
fn filled_cells(layout: Grid, piles: [List<Word>], nested: [Rect]) -> List<FilledCell> {
  var cells = List.filled_by(piles.size, number => FilledCell {
    number,
    box: layout.box_of(number),
    lines: text.lines(piles[number]).map(line => line.map(word => word.box)),
  })

  for frame in nested {
    edit cell = cells[layout.cell_at(frame.top_left())]
    cell.lines.push([frame])
    cell.has_table = true
  }

  cells
}

// The narrowest come first, so that a cell which spans several can follow their breaks.
fn ruled_columns(
  ruled: Grid,
  ruled_part: Rect,
  words: [Word],
  nested: [Rect],
  given_min_gap: Int?,
) -> List<RuledColumn> {
  piles = placement.by_cell(words, ruled)
  var cells = filled_cells(ruled, piles, nested)
  drawn = ruled.columns.inner()
  for edit cell in cells {
    if drawn.is_empty() or cell.box.width() < ruled.frame().width() { continue }
    is_taken_in = not ruled_part.contains(cell.box)
    cell.follows_rules = is_taken_in or cell.is_in_columns(piles[cell.number], drawn, given_min_gap)
  }

  columns = cells.group_by(cell => (cell.box.left, cell.box.right)).map((_, group) => {
    cell_words = group.map(cell => piles[cell.number])
    min_gap = gaps.min_gap_for(cell_words.flat_map(pile => pile), given_min_gap)
    is_first = group[0].box.left == ruled.frame().left
    RuledColumn { cells: group, min_gap, paired: pairing.find(cell_words, min_gap, is_first) }
  })

  columns.sorted_by(column => column.cells[0].box.width())
}

// Whether its `words` show columns, and nothing in it lies across any of the `drawn` lines.
fn FilledCell.is_in_columns(self, words: [Word], drawn: [Int], given_min_gap: Int?) -> Bool {
  min_gap = gaps.min_gap_for(words, given_min_gap)
  bands.show_columns(words, given_min_gap)
    and @lines.all(line => gaps.has_room_at_each(line, drawn, min_gap))
}

// The cells above the first wide space whose text is centered, or starts at the left. A heading is
// often too short to reach across the gaps below it, and would otherwise name one column by chance.
fn RuledColumn.spanning_headings(self) -> Set<Size> {
  // Headings that pair off have space between them, even if no two of them share a line.
  spaced = [@cells.find_where(cell => cell.has_wide_space(@min_gap)), @paired?.heading_cell]
  first_spaced = spaced.filter_map(at => at).min() else return Set()
  margin = @cells[first_spaced..].flat_map(cell => cell.lines).map(line => line[0].left).min()
    else panic("a cell with a space has a line")
  headings = @cells[..first_spaced].filter(cell => {
    line = cell.lines.first() else return false
    phrase = gaps.phrase_extents(line, @min_gap)[0]
    is_centered = (phrase.left + phrase.right - cell.box.left - cell.box.right).abs() < 2 * @min_gap
    not cell.has_table and (is_centered or phrase.left < margin + @min_gap)
  })

  Set.of(headings.map(cell => cell.number))
}

// The cell that has the paired headings, if one of them lies across `x`. Its lines may each leave
// room there, but a break would part the figures from some of its words.
fn RuledColumn.heading_across(self, x: Int) -> Size? {
  paired = try @paired
  pair = try pairing.pair_across(paired.pairs, x)
  if pair.heading.crosses(x) { @cells[paired.heading_cell].number } else { none }
}

fn FilledCell.has_wide_space(self, min_gap: Int) -> Bool {
  @lines.any(line => gaps.phrase_extents(line, min_gap).size > 1)
}

// Text that lies across a gap still does if leaders have moved the break past its end.
fn FilledCell.has_room_at(self, place: Break) -> Bool {
  Break { x, bare_x, min_gap } = place
  @lines.all(line => {
    gaps.has_room(line, x, min_gap) and (bare_x == x or gaps.has_room(line, bare_x, min_gap))
  })
}

// A break avoids all of the page's words, since one from another cell can reach into this one.
pub fn Plan.apply(self, ruled: Grid, page_words: [Word]) -> Grid {
  claim result.cells.frame == ruled.cells.frame
  claim if breaks_miss_all(ruled.cells.tiles, page_words) {
    breaks_miss_all(result.cells.tiles, page_words)
  }

  claim every rules: Segments {
    if ruled.cells.has_only_walls_and_breaks(rules, page_words) {
      result.cells.has_only_walls_and_breaks(rules, page_words)
    }
  }

  claim tiling.adds_no_tops(result.cells.tiles, ruled.cells.tiles)

  var cells = copy ruled.cells
  for cut in @cuts {
    cells = cells.split_at(
      cut.place.x,
      page_words,
      box => cut.free_cells.has(ruled.cell_at(box.top_left())),
    )
  }

  Grid.of(cells)
}

pub fn Plan.crossed_gaps(self, split: Grid) -> List<CrossedGap> {
  @cuts.flat_map(cut => cut.whole_cells(split).map(cell => CrossedGap { cell, place: cut.place }))
}

// The cells of `split` that the break had to pass over, from the top down.
fn Cut.whole_cells(self, split: Grid) -> List<Size> {
  var found = List<Size>()
  for box in @through {
    var y = box.top
    while y < box.bottom {
      cell = split.cell_at(Point { x: @place.x, y })
      if split.box_of(cell).left != @place.x { found.push(cell) }
      y = split.box_of(cell).bottom
    }
  }

  found
}

// Plans the same breaks again, for the cells that they had to pass over and that have since been
// cut into rows. `before` and `after` are the table without and with those rows.
pub fn Plan.for_new_rows(self, before: Grid, after: Grid, words: [Word], nested: [Rect]) -> Plan {
  cells = filled_cells(after, placement.by_cell(words, after), nested)
  cuts = @cuts.filter_map(cut => {
    free = cut.whole_cells(after).filter(number => {
      cell = cells[number]
      is_new = cell.box != before.box_of(before.cell_at(cell.box.top_left()))
      is_new and cell.has_room_at(cut.place)
    })

    if free.is_empty() { none } else { Cut { ..cut, free_cells: Set.of(free) } }
  })

  Plan { cuts, guesses: [] }
}

// Explains each cell that a break had to pass over, and what the plan had to guess.
pub fn Plan.doubts(self, split: Grid) -> List<Doubt> {
  missing = @crossed_gaps(split)
    .map(gap => Rect { ..split.box_of(gap.cell), left: gap.place.x, right: gap.place.x })
  missing.map(line => Doubt(:crossed_gap, line)) + @guesses
}
