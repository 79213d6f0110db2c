// Random pages of three columns, whose rules run across them with one band of text between each
// two.

import random { Rng }
import ./page { Page }
import ./rebuild
import ./report { Table }
import ./typesetting { Phrase, line, typeset }

pub const page_width = 300

pub type Kind =
  | headings    // Labels or years, in two columns or three.
  | figures     // The same, but one of them is a figure.
  | straddling  // Figures, with a word across the line between two columns.
  | empty
  | one_line       // One phrase, which may run across the columns.
  | wrapped_label  // Two lines in one column.
  | prose          // Two lines across the columns.

pub data Band { kind: Kind, top: Int, bottom: Int, is_ruled: Bool = false }

pub fn Band.shows_columns(self) -> Bool { @kind is :headings | :figures | :straddling }

// Over half of them show columns, and the others are of the given kinds.
pub fn any_bands(others: [Kind], edit rng: Rng) -> List<Band> {
  var bands = List<Band>()
  for _ in 0..rng.below(16) {
    kind: Kind = match rng.below(8) {
      0..=2 => :headings
      3 | 4 => :figures
      else => others[rng.below(others.size)]
    }

    // Some are just one and a half times as tall as others, and some a unit more.
    top = bands.last()?.bottom else 0
    bands.push(Band { kind, top, bottom: top + [40, 40, 60, 61, 100][rng.below(5)] })
  }

  bands
}

// Rules the columns of about one band in six, if no text is in the way.
pub fn rule_some(edit bands: List<Band>, edit rng: Rng) {
  for edit band in bands {
    band.is_ruled = band.kind is :headings | :figures and rng.below(4) == 0
  }
}

pub fn set_bands(bands: [Band], edit rng: Rng) -> Page {
  var lines = List<List<Phrase>>()
  for band in bands { lines.push(text_of(band, edit rng)) }
  var drawn = typeset(page_width, [0] + bands.map(band => band.bottom), lines)
  for band in bands.filter(each => each.is_ruled) {
    drawn.rules += typesetting.uprights([0, 100, 200, page_width], band.top, band.bottom)
  }

  drawn
}

fn text_of(band: Band, edit rng: Rng) -> List<Phrase> {
  top = band.top + 8
  match band.kind {
    :headings | :figures => {
      var cells = [10, 110, 210].map(left => Phrase { text: any_label(edit rng), left, top })
      if rng.below(3) == 0 { _ = cells.remove(rng.below(3)) }
      if band.kind is :figures { cells[rng.below(cells.size)].text = "{rng.below(1900)}" }
      cells
    }
    :straddling => line(top, [(80, "Altogether"), (210, "12")])
    :empty => []
    :one_line => line(top, [(10, "note ".repeat(1 + rng.below(9)))])
    :wrapped_label => {
      left = 10 + 100 * rng.below(3)
      line(top, [(left, any_label(edit rng))]) + line(top + 14, [(left, any_label(edit rng))])
    }
    :prose => line(top, [(10, "text ".repeat(10))]) + line(top + 14, [(10, "ends here")])
  }
}

fn any_label(edit rng: Rng) -> Str { ["Item", "Net cost", "Week 12", "2024"][rng.below(4)] }

// The tables that are as wide as such a page, which leaves out boxes and narrower tables.
pub fn wide_tables(input: Page) -> List<Table> {
  rebuild.rebuild(input).tables.filter(each => each.box.width() == page_width)
}
