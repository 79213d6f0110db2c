// Splits a table's ruled cells into the columns that their text falls in.

import ./bands
import ./doubts { Doubt }
import ./edges { Edges }
import ./gaps { Break, Breaks, ColumnText, Guides }
import ./geometry { Point, Rect }
import ./grid { Grid }
import ./lanes { Extent }
import ./page { Word }
import ./pairing { Pairing }
import ./placement
import ./segments { Segments }
import ./text
import ./tiling { breaks_miss_all }

data FilledCell {
  number: Size,
  box: Rect,
  lines: List<List<Rect>>,      // The boxes of each line of text, from left to right.
  has_table: Bool = false,      // If so, the nested table's frame counts as a line.
  follows_rules: Bool = false,  // Whether it is split on each drawn line, whatever the gaps.
}

// The ruled cells that have the same left and right sides, from the top down.
data RuledColumn {
  cells: List<FilledCell>,
  min_gap: Int,
  paired: Pairing?,
  settled: List<Int>,  // The drawn lines that have text on both sides, in a cell that follows them.
}

// Where a ruled column breaks, and the numbers of its cells that are headings over those breaks.
data Division { column: read RuledColumn, headings: Set<Size>, breaks: Breaks }

// A break, the ruled cells that have room for it, and all that it runs through.
data Cut { place: Break, free_cells: Set<Size>, through: List<Rect> }

// A cell that was left whole where its column breaks.
pub data CrossedGap { cell: Size, place: Break }

pub type Plan { cuts: List<Cut>, guesses: List<Doubt> }

// Looks for gaps among the table's own words, and the frames of the tables that are nested in it.
// Its `leaders` aren't among the words. Its rows outside `ruled_part` were taken in.
pub fn plan(
  ruled: Grid,
  ruled_part: Rect,
  words: [Word],
  leaders: [Rect],
  nested: [Rect],
  given_min_gap: Int?,
) -> Plan {
  columns = ruled_columns(ruled, ruled_part, words, nested, given_min_gap)
  divisions = find_breaks(columns, ruled, leaders)
  guesses = divisions.flat_map(each => each.guesses(ruled.columns))

  // Rule 4 in NOTES.md: a table that is all ruled, and has no clear gap, keeps the cells that were
  // drawn. That outranks splitting a wide cell on the drawn lines.
  if ruled_part == ruled.frame() and not divisions.any(each => each.has_clear_gap()) {
    return Plan { cuts: [], guesses }
  }

  Plan { cuts: divisions.flat_map(each => each.cuts(ruled.columns)), guesses }
}

// Each column's breaks can continue those of the columns before it.
fn find_breaks(columns: [RuledColumn], ruled: Grid, leaders: [Rect]) -> List<Division> {
  leaders_by_cell = leaders.group_by(box => ruled.cell_at(box.center()))
  var found = List<Division>(), known = copy ruled.columns.list
  for column in columns {
    headings = column.spanning_headings()
    rest = column.cells.filter(cell => not headings.has(cell.number))
    contents = ColumnText {
      lines: rest.flat_map(cell => cell.lines),
      leaders: rest.flat_map(cell => leaders_by_cell.get(cell.number) else []),
      min_gap: column.min_gap,
      paired: column.paired,
    }

    guides = Guides { known, drawn: ruled.columns.list, settled: column.settled }
    breaks = gaps.find(contents, guides)
    for place in breaks.clear { gaps.insert_in_order(edit known, place.x) }
    found.push(Division { column, headings, breaks })
  }

  found
}

fn Division.has_clear_gap(self) -> Bool {
  not (@breaks.clear.is_empty() and @column.settled.is_empty())
}

// Chooses the cells that each break runs through, from left to right.
fn Division.cuts(self, drawn: Edges) -> List<Cut> {
  at_gaps =
    @breaks.clear.map(place => @column.cut_at(place, drawn, cell => not @spans(cell, place, drawn)))
  if not @column.cells.any(cell => cell.follows_rules) { return at_gaps }

  // A drawn line that is no clear gap still splits the cells that follow the rules.
  clear = Set.of(@breaks.clear.map(place => place.x))
  on_rules = drawn.inner().filter(x => not clear.has(x)).map(x => {
    place = Break { x, bare_x: x, min_gap: @column.min_gap }
    @column.cut_at(place, drawn, cell => cell.follows_rules)
  })

  (at_gaps + on_rules).sorted_by(cut => cut.place.x)
}

// Whether the cell is a heading over the columns on both sides of the break.
fn Division.spans(self, cell: FilledCell, place: Break, drawn: Edges) -> Bool {
  @headings.has(cell.number) and not (cell.follows_rules and drawn.has(place.x))
}

// The doubts about the headings that span a break, and about the gaps that got none.
fn Division.guesses(self, drawn: Edges) -> List<Doubt> {
  cells = @column.cells
  spanning = cells
    .filter(cell => @headings.has(cell.number))
    .filter(cell => @breaks.clear.any(place => @spans(cell, place, drawn)))
  whole = Rect { ..cells[0].box, bottom: cells[cells.size - 1].box.bottom }
  spanning.map(cell => Doubt(:spanning_heading, cell.box))
    + @breaks.unclear.map(x => Doubt(:unclear_gap, Rect { ..whole, left: x, right: x }))
}

fn settled_lines(cells: [FilledCell], drawn: [Int]) -> List<Int> {
  reaches = cells.filter_map(cell => {
    if not cell.follows_rules { return none }

    boxes = cell.lines.flat_map(line => line)
    Extent {
      left: try boxes.map(box => box.left).min(),
      right: try boxes.map(box => box.right).max(),
    }
  })

  if reaches.is_empty() { return [] }

  drawn.filter(x => reaches.any(reach => reach.crosses(x)))
}

fn RuledColumn.cut_at(
  self,
  place: Break,
  drawn: Edges,
  runs_through: fn(FilledCell) -> Bool,
) -> Cut {
  kept_whole = if drawn.has(place.x) {
    none
  } else {
    @heading_across(place.x) else @heading_across(place.bare_x)
  }

  var cut = Cut { place, free_cells: Set(), through: [] }
  for cell in @cells {
    if not runs_through(cell) { continue }
    cut.through.push(cell.box)
    if cell.has_room_at(place) and kept_whole != cell.number { _ = cut.free_cells.add(cell.number) }
  }

  cut
}

// `piles` has each cell's words.
fn filled_cells(layout: Grid, piles: [List<Word>], nested: [Rect]) -> List<FilledCell> {
  var cells = List.filled_by(piles.size, number => FilledCell {
    number,
    box: layout.box_of(number),
    lines: text.lines(piles[number]).map(line => line.map(word => word.box)),
  })

  for frame in nested {
    edit cell = cells[layout.cell_at(frame.top_left())]
    cell.lines.push([frame])
    cell.has_table = true
  }

  cells
}

// The narrowest come first, so that a cell which spans several can follow their breaks.
fn ruled_columns(
  ruled: Grid,
  ruled_part: Rect,
  words: [Word],
  nested: [Rect],
  given_min_gap: Int?,
) -> List<RuledColumn> {
  piles = placement.by_cell(words, ruled)
  var cells = filled_cells(ruled, piles, nested)
  drawn = ruled.columns.inner()
  for edit cell in cells {
    if drawn.is_empty() or cell.box.width() < ruled.frame().width() { continue }
    is_taken_in = not ruled_part.contains(cell.box)
    cell.follows_rules = is_taken_in or cell.is_in_columns(piles[cell.number], drawn, given_min_gap)
  }

  columns = cells.group_by(cell => (cell.box.left, cell.box.right)).map((_, group) => {
    cell_words = group.map(cell => piles[cell.number])
    min_gap = gaps.min_gap_for(cell_words.flat_map(pile => pile), given_min_gap)
    is_first = group[0].box.left == ruled.frame().left
    paired = pairing.find(cell_words, min_gap, is_first)
    RuledColumn { cells: group, min_gap, paired, settled: settled_lines(group, drawn) }
  })

  columns.sorted_by(column => column.cells[0].box.width())
}

// Whether its `words` show columns, and nothing in it lies across any of the `drawn` lines.
fn FilledCell.is_in_columns(self, words: [Word], drawn: [Int], given_min_gap: Int?) -> Bool {
  min_gap = gaps.min_gap_for(words, given_min_gap)
  bands.show_columns(words, given_min_gap)
    and @lines.all(line => gaps.has_room_at_each(line, drawn, min_gap))
}

// The cells above the first wide space whose text is centered, or starts at the left. A heading is
// often too short to reach across the gaps below it, and would otherwise name one column by chance.
fn RuledColumn.spanning_headings(self) -> Set<Size> {
  // Headings that pair off have space between them, even if no two of them share a line.
  spaced = [@cells.find_where(cell => cell.has_wide_space(@min_gap)), @paired?.heading_cell]
  first_spaced = spaced.filter_map(at => at).min() else return Set()
  margin = @cells[first_spaced..].flat_map(cell => cell.lines).map(line => line[0].left).min()
    else panic("a cell with a space has a line")
  headings = @cells[..first_spaced].filter(cell => {
    line = cell.lines.first() else return false
    phrase = gaps.phrase_extents(line, @min_gap)[0]
    is_centered = (phrase.left + phrase.right - cell.box.left - cell.box.right).abs() < 2 * @min_gap
    not cell.has_table and (is_centered or phrase.left < margin + @min_gap)
  })

  Set.of(headings.map(cell => cell.number))
}

// The cell that has the paired headings, if one of them lies across `x`. Its lines may each leave
// room there, but a break would part the figures from some of its words.
fn RuledColumn.heading_across(self, x: Int) -> Size? {
  paired = try @paired
  pair = try pairing.pair_across(paired.pairs, x)
  if pair.heading.crosses(x) { @cells[paired.heading_cell].number } else { none }
}

fn FilledCell.has_wide_space(self, min_gap: Int) -> Bool {
  @lines.any(line => gaps.phrase_extents(line, min_gap).size > 1)
}

// Text that lies across a gap still does if leaders have moved the break past its end.
fn FilledCell.has_room_at(self, place: Break) -> Bool {
  Break { x, bare_x, min_gap } = place
  @lines.all(line => {
    gaps.has_room(line, x, min_gap) and (bare_x == x or gaps.has_room(line, bare_x, min_gap))
  })
}

// A break avoids all of the page's words, since one from another cell can reach into this one.
pub fn Plan.apply(self, ruled: Grid, page_words: [Word]) -> Grid {
  claim result.cells.frame == ruled.cells.frame
  claim if breaks_miss_all(ruled.cells.tiles, page_words) {
    breaks_miss_all(result.cells.tiles, page_words)
  }

  claim every rules: Segments {
    if ruled.cells.has_only_walls_and_breaks(rules, page_words) {
      result.cells.has_only_walls_and_breaks(rules, page_words)
    }
  }

  claim tiling.adds_no_tops(result.cells.tiles, ruled.cells.tiles)

  var cells = copy ruled.cells
  for cut in @cuts {
    cells = cells.split_at(
      cut.place.x,
      page_words,
      box => cut.free_cells.has(ruled.cell_at(box.top_left())),
    )
  }

  Grid.of(cells)
}

pub fn Plan.crossed_gaps(self, split: Grid) -> List<CrossedGap> {
  @cuts.flat_map(cut => cut.whole_cells(split).map(cell => CrossedGap { cell, place: cut.place }))
}

// The cells of `split` that the break had to pass over, from the top down.
fn Cut.whole_cells(self, split: Grid) -> List<Size> {
  var found = List<Size>()
  for box in @through {
    var y = box.top
    while y < box.bottom {
      cell = split.cell_at(Point { x: @place.x, y })
      if split.box_of(cell).left != @place.x { found.push(cell) }
      y = split.box_of(cell).bottom
    }
  }

  found
}

// Plans the same breaks again, for the cells that they had to pass over and that have since been
// cut into rows. `before` and `after` are the table without and with those rows.
pub fn Plan.for_new_rows(self, before: Grid, after: Grid, words: [Word], nested: [Rect]) -> Plan {
  cells = filled_cells(after, placement.by_cell(words, after), nested)
  cuts = @cuts.filter_map(cut => {
    free = cut.whole_cells(after).filter(number => {
      cell = cells[number]
      is_new = cell.box != before.box_of(before.cell_at(cell.box.top_left()))
      is_new and cell.has_room_at(cut.place)
    })

    if free.is_empty() { none } else { Cut { ..cut, free_cells: Set.of(free) } }
  })

  Plan { cuts, guesses: [] }
}

// Explains each cell that a break had to pass over, and what the plan had to guess.
pub fn Plan.doubts(self, split: Grid) -> List<Doubt> {
  missing = @crossed_gaps(split)
    .map(gap => Rect { ..split.box_of(gap.cell), left: gap.place.x, right: gap.place.x })
  missing.map(line => Doubt(:crossed_gap, line)) + @guesses
}
