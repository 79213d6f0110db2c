// Works out which tables are inside which.

import ./geometry { Rect }
import ./grid { Grid }

// One table's relations to the others, which are named by their positions in the list.
pub data Nesting {
  parent: Size? = none,  // The smallest table that has all of this one in one cell.
  children: List<Size> = [],
  // The areas shared with tables that are neither inside it nor around it.
  overlaps: List<Rect> = [],
}

pub fn find(layouts: [Grid]) -> List<Nesting> {
  require every at in 1..layouts.size { layouts[at - 1].frame().top <= layouts[at].frame().top }

  var found = List.filled(layouts.size, Nesting {})
  for a, first in layouts {
    for b in a + 1..layouts.size {
      second = layouts[b]
      if second.frame().top >= first.frame().bottom { break }
      if not first.frame().overlaps(second.frame()) { continue }

      if has_in_one_cell(first, second.frame()) {
        found[b].offer_parent(a, layouts)
      } else if has_in_one_cell(second, first.frame()) {
        found[a].offer_parent(b, layouts)
      } else {
        common = first.frame().intersection(second.frame())
        found[a].overlaps.push(common)
        found[b].overlaps.push(common)
      }
    }
  }

  for child in 0..found.size {
    if found[child].parent is some(parent) { found[parent].children.push(child) }
  }

  found
}

// An inner frame is strictly smaller, so no table can end up inside itself.
fn has_in_one_cell(outer: Grid, inner: Rect) -> Bool {
  outer.frame() != inner
    and outer.frame().contains(inner)
    and outer.box_of(outer.cell_at(inner.top_left())).contains(inner)
}

fn Nesting.offer_parent(edit self, outer: Size, layouts: [Grid]) {
  if @parent is some(best) and layouts[best].frame().area() <= layouts[outer].frame().area() {
    return
  }

  @parent = outer
}
