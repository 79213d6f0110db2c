import ./page { Page }
import ./pictures { drawn }
import ./rebuild

fn texts_of(input: Page) -> List<List<Text>> {
  rebuild.rebuild(input).tables.map(each => each.cells.map(cell => cell.text))
}

const sections = `
  ------------
   Item   Cost
  ------------
   Inks
  ------------
   Red      12
  ------------
  `

test "horizontal rules around columns of text are a table with open sides" {
  expect texts_of(drawn(sections)) == [["Item", "Cost", "Inks", "", "Red", "12"]]
  expect rebuild.rebuild(drawn(sections)).tables[0].doubts.map(doubt => doubt.kind)
    == [:open_side, :open_side]
}

test "the rules' ends may differ by the tolerance, and no more" {
  var input = drawn(sections)
  input.rules.push(Rect { left: 1, top: 8, right: 95, bottom: 8 })
  expect texts_of(input) == texts_of(drawn(sections))

  input.rules.push(Rect { left: 1, top: 8, right: 96, bottom: 8 })
  expect texts_of(input).is_empty()
}

test "prose between two tables keeps them apart, and a caption is left out" {
  expect texts_of(drawn(`
    --------
    Table 1
    --------
     a    b
    --------
     1    2
    --------
    Two lines
    of prose
    --------
     c    d
    --------
     3    4
    --------
    `))
    == [["a", "b", "1", "2"], ["c", "d", "3", "4"]]
}

test "two rules around a page in two columns aren't a table" {
  expect texts_of(drawn(`
    ----------
    one  three
    two  four
    ----------
    `))
    .is_empty()
}

test "underlines in a ruled table aren't another table" {
  expect texts_of(drawn(`
    +--------+
    | ------ |
    | a    b |
    | ------ |
    | c    d |
    | ------ |
    +--------+
    `))
    == [["a\nc", "b\nd"]]
}
