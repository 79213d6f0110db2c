// Rebuilds a page's tables, by putting the other modules' steps in order.

import ./bands { Contents }
import ./doubtful_words
import ./doubts { Doubt }
import ./enclosure
import ./frames { Outline }
import ./geometry { Rect }
import ./grid { Grid }
import ./growth { Ground }
import ./headers
import ./leaders { Leaders }
import ./lone_rows { LoneRows }
import ./nesting { Nesting }
import ./page { Page, Word }
import ./placement { total_count }
import ./report { Cell, CellId, Column, Report, Row, Table }
import ./rows
import ./rulings { Ruling }
import ./settings { Settings }
import ./stacks
import ./text
import ./tiling
import ./unruled

// A table whose cells are settled, but not yet filled.
data Draft {
  ruling: Ruling,
  layout: Grid,
  nesting: Nesting,
  doubts: List<Doubt>,
  row_doubts: List<doubts.Kind?>,
  parted_at: Int?,
}

spec fn Draft.row_breaks_miss_all(self, ruled: [Int], words: [Word], outlines: [Outline]) -> Bool {
  every tile in @layout.cells.tiles {
    if not ruled.has(tile.box.top) {
      (every word in words { not tiling.top_cuts(tile.box, word.box) })
        and every id in @nesting.children {
          id < outlines.size and not tiling.top_cuts(tile.box, outlines[id].frame)
        }
    }
  }
}

// Whether the table has the draft's cells, and no nested tables but the draft's.
spec fn Draft.shapes(self, filled: Table) -> Bool {
  filled.cells.size == @layout.cells.tiles.size and every at, cell in filled.cells {
    cell.box == @layout.cells.tiles[at].box
      and every id in cell.nested_tables { @nesting.children.has(id) }
  }
}

pub fn rebuild(input: Page, settings: Settings = Settings {}) -> Report {
  claim every word: Word { result.appearances(word) == input.words.count_of(word) }
  claim result.places_by_center()
  claim every each in result.tables { each.texts_spell_words() }
  claim every each in result.tables { each.covers_its_grid() }
  claim every each in result.tables { each.grid_fills_its_box() and each.boxes_match_spans() }
  claim every each in result.tables {
    each.marks_every_break() and each.breaks_miss_all(input.words)
  }

  // No header path has a leader in it.
  claim if leaders.find(input.words) returns dots {
    (every word in input.words { dots.has(word) == leaders.is_leader(word, input.words) })
      and every each in result.tables { each.paths_leave_out(dots) }
  }

  // Right of the first column, a figure is never inferred to be a heading without a doubt.
  claim if settings.header_rows is none and leaders.find(input.words) returns dots {
    every each in result.tables { each.doubts_figures_in_headers(dots) }
  }

  // An outline has its table's rules, once they have been joined and straightened.
  claim if find_outlines(input, leaders.find(input.words), settings) returns found {
    result.tables.size == found.size
      and every id, each in result.tables { each.marks_unruled_sides(found[id].ruling) }
  }

  claim if find_outlines(input, leaders.find(input.words), settings) returns found {
    every id, each in result.tables {
      each.row_breaks_miss_all(found[id].ruled_heights(), input.words, result.tables)
    }
  }

  dots = leaders.find(input.words)
  outlines = find_outlines(input, dots, settings)
  piles = placement.by_frame(input.words, outlines.map(outline => outline.frame))
  ruled =
    outlines.map(outline => Grid.of(enclosure.enclosed_cells(outline.borders(), outline.frame)))
  nestings = nesting.find(ruled)
  var drafts = List<Draft>()
  for id in 0..outlines.size {
    invariant every at, draft in drafts {
      draft.ruling == outlines[at].ruling and draft.layout.frame() == outlines[at].frame
    }

    invariant every draft in drafts {
      tiling.breaks_miss_all(draft.layout.cells.tiles, input.words)
        and draft.layout.cells.has_only_walls_and_breaks(draft.ruling.vertical, input.words)
    }

    invariant every at, draft in drafts {
      draft.row_breaks_miss_all(outlines[at].ruled_heights(), input.words, outlines)
    }

    drafts.push(
      draft_table(id, outlines, ruled[id], nestings[id], piles[id], input.words, dots, settings)
    )
  }

  var tables = List<Table>()
  for id in 0..drafts.size {
    invariant every each in tables {
      each.marks_every_break() and each.breaks_miss_all(input.words)
    }

    invariant every at, each in tables {
      each.box == outlines[at].frame and each.places_by_center()
    }

    invariant every at, each in tables { each.marks_unruled_sides(outlines[at].ruling) }
    invariant every at, each in tables { drafts[at].shapes(each) }
    invariant every word: Word {
      tables.sum(each => each.appearances(word)) == total_count(piles[..id], word)
    }

    tables.push(fill_table(id, drafts, piles[id], dots, settings))
  }

  prove every id, each in tables {
    each.row_breaks_miss_all(outlines[id].ruled_heights(), input.words, tables)
  } by {
    filling_keeps_row_breaks(
      drafts[id],
      each,
      outlines[id].ruled_heights(),
      input.words,
      outlines,
      tables,
    )
  }

  unplaced_words = piles[drafts.size]
  doubtful = doubtful_words.find(tables, unplaced_words, settings.tolerance)
  Report { tables, unplaced_words, doubtful_words: doubtful }
}

// Returns the tables' outlines in reading order.
fn find_outlines(input: Page, dots: Leaders, settings: Settings) -> List<Outline> {
  words = dots.removed_from(input.words)
  var ruled_tables = List<Outline>(), axes = List<Rect>(), spare = List<Rect>()
  for group in rulings.touching_groups(input.rules, settings.tolerance) {
    ruling = rulings.straighten(group, settings.tolerance)
    match frames.outline_of(ruling, words, settings.tolerance) {
      some(outline) => ruled_tables.push(outline)
      none if frames.are_axes(ruling) => axes += ruling.rules()
      none => spare += group
    }
  }

  var (outlines, unused) = use_spare_rules(ruled_tables, spare, words, settings)
  outlines.sort_by(each => (each.frame.top, each.frame.left))
  frames.add_strays(edit outlines, axes + unused, settings.tolerance)
  outlines
}

// `spare` has the rules that the ruled tables left over. Returns
// all of the tables, and the rules that are still in none.
fn use_spare_rules(
  ruled_tables: [Outline],
  spare: [Rect],
  words: [Word],
  settings: Settings,
) -> (List<Outline>, List<Rect>) {
  tolerance = settings.tolerance

  // Without the vertical rules, a tick can't move the end of the rule that it's on.
  level = rulings.find(spare.filter(rule => rule.height() == 0), tolerance)
  drifting = level.flat_map(ruling => ruling.drifting)
  rules = level.flat_map(ruling => ruling.rules())
  upright = rulings.find(spare.filter(rule => rule.height() > 0), tolerance)

  contents = Contents(words, ruled_tables, rules, settings.min_gap)
  var lone = LoneRows()
  loop {
    pieces = stacks.find(rules, contents, tolerance, edit lone)
    var ground = Ground(contents, ruled_tables, pieces, tolerance)
    var (outlines, left_over) = ground.grow(ruled_tables, pieces, drifting, edit lone)
    var unused = upright.flat_map(ruling => ruling.rules())
    for piece in left_over {
      if piece.is_table() {
        outlines.push(piece.outline(drifting, tolerance))
      } else {
        unused += piece.rules
      }
    }

    if lone.end_attempt(outlines, tolerance) {
      ground.mark_partings(edit outlines)
      return (outlines, unused)
    }
  }
}

// Splits a table's ruled cells into columns, and then into rows. `pile` has the table's own words.
fn draft_table(
  id: Size,
  outlines: [Outline],
  ruled: Grid,
  relations: Nesting,
  pile: [Word],
  page_words: [Word],
  dots: Leaders,
  settings: Settings,
) -> Draft {
  proved require id < outlines.size
  proved require every tile in ruled.cells.tiles {
    not tile.after_break
      and tile.is_between_walls(ruled.frame(), outlines[id].ruling.vertical)
      and outlines[id].ruled_heights().has(tile.box.top)
  }

  claim result.ruling == outlines[id].ruling and result.layout.frame() == ruled.frame()
  claim tiling.breaks_miss_all(result.layout.cells.tiles, page_words)
  claim result.layout.cells.has_only_walls_and_breaks(result.ruling.vertical, page_words)
  claim result.row_breaks_miss_all(outlines[id].ruled_heights(), page_words, outlines)

  outline = outlines[id]
  nested = relations.children.map(child => outlines[child].frame)
  words = dots.removed_from(pile)
  plan = unruled.plan(
    ruled,
    outline.ruled_part(),
    words,
    dots.boxes_among(pile),
    nested,
    settings.min_gap,
  )
  in_columns = plan.apply(ruled, page_words)
  crossed = plan.crossed_gaps(in_columns)
  has_columns = in_columns.columns.interval_count() > 1
    or (not crossed.is_empty() and splits_but_for_leaders(plan, ruled, page_words, dots))
  row_plan = rows.plan(in_columns, words, crossed, has_columns, settings.rows)
  var layout = row_plan.apply(in_columns, page_words, nested)
  if not crossed.is_empty() and layout.rows != in_columns.rows {
    layout = plan.for_new_rows(in_columns, layout, words, nested).apply(layout, page_words)
  }

  prove tiling.new_tops_miss_all(layout.cells.tiles, ruled.cells.tiles, page_words, nested)

  Draft {
    ruling: outline.ruling,
    doubts: ruled_doubts(outline, ruled, relations, words) + plan.doubts(layout),
    row_doubts: row_plan.doubts(layout, words, plan.crossed_gaps(layout)),
    layout,
    nesting: relations,
    parted_at: outline.parted_at,
  }
}

fn splits_but_for_leaders(plan: unruled.Plan, ruled: Grid, words: [Word], dots: Leaders) -> Bool {
  others = words.filter(word => word.box.overlaps(ruled.frame()) and not dots.has(word))
  plan.apply(ruled, others).columns.interval_count() > 1
}

fn ruled_doubts(outline: Outline, layout: Grid, relations: Nesting, words: [Word]) -> List<Doubt> {
  var found = doubts.about_rules(outline.ruling, layout)
  found += outline.strays.map(rule => Doubt(:loose_rule, rule))
  if text.usual_height(words) is some(height) { found += doubts.about_slivers(layout, height) }
  found + relations.overlaps.map(area => Doubt(:overlapping_table, area))
}

fn fill_table(
  id: Size,
  drafts: [Draft],
  words: [Word],
  dots: Leaders,
  settings: Settings,
) -> Table {
  claim every word: Word { result.appearances(word) == words.count_of(word) }
  claim result.places_by_center()
  claim result.texts_spell_words()
  claim result.paths_leave_out(dots)
  claim if settings.header_rows is none { result.doubts_figures_in_headers(dots) }
  claim result.covers_its_grid()
  claim result.grid_fills_its_box() and result.boxes_match_spans()
  claim result.marks_unruled_sides(drafts[id].ruling)
  claim drafts[id].shapes(result)
  claim result.box == drafts[id].layout.frame()
  claim result.cells.size == drafts[id].layout.cells.tiles.size
  claim every at, tile in drafts[id].layout.cells.tiles {
    result.cells[at].box == tile.box and result.cells[at].after_break == tile.after_break
  }

  draft = drafts[id]
  layout = draft.layout
  piles = placement.by_cell(words, layout)
  texts = piles.map(pile => text.joined(pile))
  bare_piles = piles.map(pile => dots.removed_from(pile))
  bare_texts = List.filled_by(piles.size, at => {
    if bare_piles[at].size == piles[at].size { texts[at] } else { text.joined(bare_piles[at]) }
  })

  headings = headers.find(layout, bare_texts, settings.header_rows, settings.header_columns)
  nested = draft.nesting.children.group_by(child => cell_around(drafts, id, child))
  cells = List.filled_by(layout.spans.size, at => {
    box = layout.box_of(at)
    span = layout.spans[at]
    Cell {
      span,
      box,
      unruled_sides: draft.ruling.unruled_sides(box),
      after_break: layout.cells.tiles[at].after_break,
      text: texts[at],
      role: headings.role_of(span),
      column_path: headings.column_path(span, layout, bare_texts),
      row_path: headings.row_path(span, layout, bare_texts),
      words: piles[at],
      nested_tables: nested.get(at) else [],
    }
  })

  filled = Table {
    id,
    box: layout.frame(),
    parent: draft.nesting.parent.map(outer => CellId {
      table_id: outer,
      cell: cell_around(drafts, outer, id),
    }),
    header_rows: headings.rows,
    header_columns: headings.columns,
    rows: layout.rows.intervals().map(((top, bottom)) => Row { top, bottom }),
    columns: layout.columns.intervals().map(((left, right)) => Column { left, right }),
    cells,
    doubts: draft.doubts
      + doubts.about_unruled_rows(layout, bare_piles, draft.row_doubts)
      + headings.doubts
      + doubts.about_parting(draft.parted_at, layout.frame()),
  }

  proof bare_texts_leave_out(filled, bare_texts, dots)
  filled
}

proof fn bare_texts_leave_out(filled: Table, texts: [Text], dots: Leaders) {
  require texts.size == filled.cells.size
  require every at, written in texts {
    text.spells(written, filled.cells[at].words.filter(word => not dots.has(word)))
  }

  require every cell in filled.cells {
    headers.are_among(cell.column_path, texts) and headers.are_among(cell.row_path, texts)
  }

  claim filled.paths_leave_out(dots)
}

// The cell of table `outer` that table `inner` is nested in.
fn cell_around(drafts: [Draft], outer: Size, inner: Size) -> Size {
  drafts[outer].layout.cell_at(drafts[inner].layout.frame().top_left())
}

proof fn filling_keeps_row_breaks(
  draft: Draft,
  filled: Table,
  ruled: [Int],
  words: [Word],
  outlines: [Outline],
  tables: [Table],
) {
  require draft.shapes(filled), draft.row_breaks_miss_all(ruled, words, outlines)
  require tables.size == outlines.size, every at, each in tables { each.box == outlines[at].frame }
  claim filled.row_breaks_miss_all(ruled, words, tables)
}
