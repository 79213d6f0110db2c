// What the user can choose about how tables are rebuilt.

import ./rows

pub type Distance = Int where 0 <= it < 1 << 32

pub type GapWidth = Int where 1 <= it < 1 << 32

pub const default_tolerance = 3

pub data Settings {
  tolerance: Distance = default_tolerance,
  min_gap: GapWidth? = none,
  rows: rows.Mode = :auto,
  header_rows: Size? = none,
  header_columns: Size? = none,
}
