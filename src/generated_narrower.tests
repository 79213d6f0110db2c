// Compares random bands that hold narrower tables with the same pages where those are boxed, or
// have no rules at all.

import random
import ./geometry { Rect }
import ./page { Page, Word }
import ./random_bands { Band, any_bands, page_width, rule_some, set_bands, wide_tables }
import ./report { Row, Table }
import ./typesetting { across, line, typeset, uprights }

// `unruled` has the words of the narrower tables, which go in `frames`, but not their rules.
data Sheet { bands: List<Band>, unruled: Page, frames: List<Rect> }

fn any_sheet(seed: u64, has_verticals: Bool) -> Sheet {
  var rng = random.new(seed), y = 0
  var bands = any_bands([:empty, :empty, :empty, :one_line, :wrapped_label, :prose], edit rng)
  for edit band in bands {
    height = if band.kind is :empty { 100 } else { band.bottom - band.top }
    band = Band { ..band, top: y, bottom: y + height }
    y += height
  }

  if has_verticals { rule_some(edit bands, edit rng) }
  var unruled = set_bands(bands, edit rng), frames = List<Rect>()
  for band in bands.filter(each => each.kind is :empty) {
    // A ruled table stops at any rule across all of a band's columns, so there these start further
    // in.
    left = if has_verticals { 105 } else { [-2, 0, 50, 105][rng.below(4)] }
    top = band.top + 25
    var lines = [5, 25].map(down => line(top + down, [(left + 5, "Town"), (210, "Pop")]))
    if has_verticals or rng.below(2) == 0 { lines.push(line(top - 15, [(10, "Towns")])) }
    if rng.below(2) == 0 { lines.push(line(top + 55, [(10, "People")])) }
    for word in typeset(page_width, [], lines).words {
      unruled.words.push(Word { ..word, id: unruled.words.size })
    }

    frames.push(Rect { left, top, right: 230 + 4 * frames.size, bottom: top + 40 })
  }

  Sheet { bands, unruled, frames }
}

fn Sheet.drawn(self, is_boxed: Bool) -> Page {
  var input = copy @unruled
  for box in @frames {
    input.rules += across([box.top, box.center().y, box.bottom], box.left, box.right)
    if is_boxed {
      input.rules += uprights([box.left, box.right], box.top, box.bottom)
    }
  }

  input
}

// The bands that show columns, and are rows only while the narrower tables have no rules.
fn Sheet.rows_lost_in(self, tables: [Table]) -> List<Row> {
  (before, after) =
    (wide_tables(@unruled).flat_map(each => each.rows), tables.flat_map(each => each.rows))
  @bands
    .filter(band => band.shows_columns())
    .map(band => Row { top: band.top, bottom: band.bottom })
    .filter(row => before.has(row) and not after.has(row))
}

test "no row with text in several columns is lost where narrower tables end wider ones" (
  seed: u64,
  has_verticals: Bool,
) {
  sheet = any_sheet(seed, has_verticals)
  expect sheet.rows_lost_in(wide_tables(sheet.drawn(is_boxed: false))) == []
}

test "narrower tables end wider ones just as boxed ones do, if those lose no row" (
  seed: u64,
  has_verticals: Bool,
) {
  sheet = any_sheet(seed, has_verticals)
  boxed = wide_tables(sheet.drawn(is_boxed: true))
  if sheet.rows_lost_in(boxed).is_empty() {
    found = wide_tables(sheet.drawn(is_boxed: false))
    expect found.map(each => (each.box.top, each.box.bottom))
      == boxed.map(each => (each.box.top, each.box.bottom))
    expect found == boxed
  }
}
