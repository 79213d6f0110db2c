// Rebuilds a page's tables, by putting the other modules' steps in order.

import ./doubtful_words
import ./drafting { Draft, draft_table }
import ./enclosure
import ./finishing { fill_table, filling_keeps_row_breaks }
import ./grid { Grid }
import ./leaders
import ./nesting
import ./outlining { find_outlines }
import ./page { Page, Word }
import ./placement { total_count }
import ./report { Report, Table }
import ./settings { Settings }
import ./tiling

pub fn rebuild(input: Page, settings: Settings = Settings {}) -> Report {
  claim every word: Word { result.appearances(word) == input.words.count_of(word) }
  claim result.places_by_center()
  claim every each in result.tables { each.texts_spell_words() }
  claim every each in result.tables { each.covers_its_grid() }
  claim every each in result.tables { each.grid_fills_its_box() and each.boxes_match_spans() }
  claim every each in result.tables {
    each.marks_every_break() and each.breaks_miss_all(input.words)
  }

  // No header path has a leader in it.
  claim if leaders.find(input.words) returns dots {
    (every word in input.words { dots.has(word) == leaders.is_leader(word, input.words) })
      and every each in result.tables { each.paths_leave_out(dots) }
  }

  // Right of the first column, a figure is never inferred to be a heading without a doubt.
  claim if settings.header_rows is none and leaders.find(input.words) returns dots {
    every each in result.tables { each.doubts_figures_in_headers(dots) }
  }

  // An outline has its table's rules, once they have been joined and straightened.
  claim if find_outlines(input, leaders.find(input.words), settings) returns found {
    result.tables.size == found.size
      and every id, each in result.tables { each.marks_unruled_sides(found[id].ruling) }
  }

  claim if find_outlines(input, leaders.find(input.words), settings) returns found {
    every id, each in result.tables {
      each.row_breaks_miss_all(found[id].ruled_heights(), input.words, result.tables)
    }
  }

  dots = leaders.find(input.words)
  outlines = find_outlines(input, dots, settings)
  piles = placement.by_frame(input.words, outlines.map(outline => outline.frame))
  ruled =
    outlines.map(outline => Grid.of(enclosure.enclosed_cells(outline.borders(), outline.frame)))
  nestings = nesting.find(ruled)
  var drafts = List<Draft>()
  for id in 0..outlines.size {
    invariant every at, draft in drafts {
      draft.ruling == outlines[at].ruling and draft.layout.frame() == outlines[at].frame
    }

    invariant every draft in drafts {
      tiling.breaks_miss_all(draft.layout.cells.tiles, input.words)
        and draft.layout.cells.has_only_walls_and_breaks(draft.ruling.vertical, input.words)
    }

    invariant every at, draft in drafts {
      draft.row_breaks_miss_all(outlines[at].ruled_heights(), input.words, outlines)
    }

    drafts.push(
      draft_table(id, outlines, ruled[id], nestings[id], piles[id], input.words, dots, settings)
    )
  }

  var tables = List<Table>()
  for id in 0..drafts.size {
    invariant every each in tables {
      each.marks_every_break() and each.breaks_miss_all(input.words)
    }

    invariant every at, each in tables {
      each.box == outlines[at].frame and each.places_by_center()
    }

    invariant every at, each in tables { each.marks_unruled_sides(outlines[at].ruling) }
    invariant every at, each in tables { drafts[at].shapes(each) }
    invariant every word: Word {
      tables.sum(each => each.appearances(word)) == total_count(piles[..id], word)
    }

    tables.push(fill_table(id, drafts, piles[id], dots, settings))
  }

  prove every id, each in tables {
    each.row_breaks_miss_all(outlines[id].ruled_heights(), input.words, tables)
  } by {
    filling_keeps_row_breaks(
      drafts[id],
      each,
      outlines[id].ruled_heights(),
      input.words,
      outlines,
      tables,
    )
  }

  unplaced_words = piles[drafts.size]
  doubtful = doubtful_words.find(tables, unplaced_words, settings.tolerance)
  Report { tables, unplaced_words, doubtful_words: doubtful }
}
