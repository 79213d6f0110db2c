fn across(y: Int, left: Int, right: Int) -> Rect { Rect { left, top: y, right, bottom: y } }

fn down(x: Int, top: Int, bottom: Int) -> Rect { Rect { left: x, top, right: x, bottom } }

// Each ruling's rules, with the horizontal ones first.
fn straightened(rules: [Rect], tolerance: Size = 3) -> List<List<Rect>> {
  find(rules, tolerance).map(ruling => ruling.rules())
}

test "pieces that are nearly in line join where the longest is" {
  pieces = [across(10, 0, 20), across(12, 23, 80), across(11, 79, 100)]
  expect straightened(pieces) == [[across(12, 0, 100)]]
  expect straightened(pieces, 0).size == 3
}

test "ends that fall short or run over are moved to the rule that they meet" {
  expect straightened([across(0, 3, 103), down(0, -2, 50), down(100, 3, 50)])
    == [[across(0, 0, 100), down(0, 0, 50), down(100, 0, 50)]]
}

test "pieces that stop on either side of a crossing rule join" {
  expect straightened([across(20, 0, 47), across(20, 53, 100), down(50, 0, 40)])
    == [[across(20, 0, 100), down(50, 0, 40)]]
}

test "rules that are too far apart stay apart, and don't move each other" {
  expect straightened([across(0, 0, 50), across(1, 54, 90)])
    == [[across(0, 0, 50)], [across(1, 54, 90)]]
  expect straightened([across(0, 0, 50), down(20, 4, 30)]).size == 2
}

test "dots and ticks are not rules" {
  expect straightened([across(5, 7, 7)]).is_empty()
  expect straightened([across(0, 0, 50), down(20, -1, 2)]) == [[across(0, 0, 50)]]
}
