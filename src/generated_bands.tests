// Tests where tables begin and end, on random bands of text between rules.

import random
import ./geometry { Rect }
import ./random_bands { any_bands, page_width, set_bands }
import ./rebuild

test "only prose parts two tables without a doubt, which is the lower one's last" (seed: u64) {
  var rng = random.new(seed)
  bands = any_bands([:empty, :one_line, :wrapped_label, :wrapped_label, :prose], edit rng)
  tables = rebuild.rebuild(set_bands(bands, edit rng)).tables
  for at, lower in tables {
    var spaces = List<Rect>()
    if at > 0 {
      space = Rect {
        left: 0,
        top: tables[at - 1].box.bottom,
        right: page_width,
        bottom: lower.box.top,
      }

      between = bands.filter(band => space.top <= band.top < space.bottom)
      if not between.any(band => band.kind is :prose) { spaces.push(space) }
    }

    expect lower.doubts.count(doubt => doubt.kind is :parted_table) == spaces.size
    expect lower.doubts.last_items(spaces.size).map(doubt => doubt.box) == spaces
  }
}
