// Adds to a ruled table the rows that its vertical rules don't run through.

import ./bands { Band, Contents }
import ./frames { Outline }
import ./geometry { Rect }
import ./narrower { Attempt }
import ./rulings { Ruling }
import ./stacks { Piece, ends_match }

type Direction = up | down

fn Direction.opposite(self) -> Direction {
  if self is :up { :down } else { :up }
}

fn Direction.edge_of(self, box: Rect) -> Rect {
  box.side(if self is :up { :top } else { :bottom })
}

// A spare rule and the number of its piece, or else the top or the bottom of a ruled table.
data Line { rule: Rect, piece: Size? }

// What the ruled tables can grow over. `lines` run from the top down.
pub type Ground {
  contents: read Contents,
  pieces: [Piece],
  is_taken: List<Bool>,  // Whether a ruled table has taken each piece.
  drifting: [Rect],      // All of the page's drifting rules.
  lines: List<Line>,
  pub readonly attempt: Attempt,
  tolerance: Size,
}

pub fn Ground.new(
  contents: Contents,
  pieces: [Piece],
  drifting: [Rect],
  take attempt: Attempt,
  tolerance: Size,
) -> Ground {
  var lines = List<Line>()
  for number, piece in pieces {
    lines += piece.rules.map(rule => Line { rule, piece: number })
  }

  lines.sort_by(line => line.rule.top)
  is_taken = List.filled(pieces.size, false)
  Ground { contents, pieces, is_taken, drifting, lines, attempt, tolerance }
}

fn Ground.add_edges(edit self, boxes: [Rect]) {
  for box in boxes {
    @lines += [box.side(:top), box.side(:bottom)].map(rule => Line { rule, piece: none })
  }

  @lines.sort_by(line => line.rule.top)
}

// Returns the ruled tables as they have grown.
pub fn Ground.grow(edit self, ruled_tables: [Outline]) -> List<Outline> {
  @add_edges(ruled_tables.map(outline => outline.frame))

  // The upper table goes first, so it wins a tie.
  var grown = ruled_tables.sorted_by(outline => (outline.frame.top, outline.frame.left))
  for edit outline in grown { @take_in_rows(edit outline) }

  // Reaching further comes last, or a table could take another's next rule, and lose that row.
  @add_edges(ruled_tables.flat_map(outline => outline.wider))
  for edit outline in grown {
    for frame in copy outline.wider {
      if outline.has_grown() { break }
      var reached = Outline { frame, ruling: outline.ruling.snapped_to(frame, @tolerance) }
      @take_in_rows(edit reached)
      if reached.has_grown() { outline = reached }
    }
  }

  grown
}

// The pieces that no ruled table has taken.
pub fn Ground.left_over(self) -> List<Piece> {
  List.filled_by(@pieces.size, at => at).filter(at => not @is_taken[at]).map(at => @pieces[at])
}

fn Ground.take_in_rows(edit self, edit outline: Outline) {
  for direction in Direction.all {
    loop {
      (row, number) = @next_row(outline, outline.frame, direction) else break
      verdict = @attempt.judge_growth(row, () => {
        if @pieces[number].is_table() { return none }

        (beyond, _) = try @next_row(outline, row.box, direction)
        beyond
      })

      match verdict {
        :grows => @take_in(edit outline, number)
        :ends => break
        :ends_leaving(lone_row) => {
          @attempt.leave_alone(lone_row)
          break
        }
      }
    }
  }
}

// The band next to the box, and the piece that has its far rule, if the table could take them in.
fn Ground.next_row(self, outline: Outline, box: Rect, direction: Direction) -> (Band, Size)? {
  line = try @next_line(box, direction)
  number = try line.piece
  if @is_taken[number] { return none }

  band = @band_to(line, box, direction)
  if @is_row_of(outline, band) { (band, number) } else { none }
}

// Notes where only wrapped text parts a table that has grown from another table.
pub fn Ground.mark_partings(self, edit outlines: [Outline]) {
  frames = outlines.map(outline => outline.frame)
  for at, frame in frames {
    if not outlines[at].has_grown() { continue }
    for direction in Direction.all {
      far = @past_wrapped_text(frame, direction) else continue
      facing = frames.map(box => direction.opposite().edge_of(box))
      other = facing.find_where(edge => edge.is_near(far, 0) and ends_match(edge, far, @tolerance))
        else continue

      (upper, lower) = if direction is :up { (other, at) } else { (at, other) }
      outlines[lower].parted_at = frames[upper].bottom
    }
  }
}

// The rule at which rows begin again, if what comes before it is wrapped text that keeps to one
// column.
fn Ground.past_wrapped_text(self, frame: Rect, direction: Direction) -> Rect? {
  var edge = direction.edge_of(frame)
  inward = direction.opposite()
  var passed: List<Band> = [@band_to(try @next_line(edge, inward), edge, inward)]
  if passed[0].filling is not :columns(_) { return none }

  loop {
    band = @band_to(try @next_line(edge, direction), edge, direction)
    if @attempt.is_around_narrower(band) { return none }

    passed.push(band)
    match band.filling {
      :columns(_) => break
      :one_line | :wrapped(_) => edge = direction.edge_of(band.box)
      :prose | :other_table => return none
    }
  }

  is_wrapped = passed.any(band => band.filling is :wrapped(_))
  if is_wrapped and bands.keeps_to_columns(passed) { edge } else { none }
}

// The nearest line above or below the box whose ends match its sides.
fn Ground.next_line(self, box: Rect, direction: Direction) -> Line? {
  match direction {
    :up => @lines[..@count_above(box.top)].last_where(
      line => ends_match(line.rule, box, @tolerance)
    )
    :down => @lines[@count_above(box.bottom + 1)..].first_where(
      line => ends_match(line.rule, box, @tolerance)
    )
  }
}

fn Ground.count_above(self, y: Int) -> Size { @lines.partition_point(line => line.rule.top < y) }

// The band between the box and a line, as wide as the box.
fn Ground.band_to(self, line: Line, box: Rect, direction: Direction) -> Band {
  rule = Rect { ..line.rule, left: box.left, right: box.right }
  match direction {
    :up => @contents.band_between(rule, box.side(:top))
    :down => @contents.band_between(box.side(:bottom), rule)
  }
}

fn Ground.is_row_of(self, outline: Outline, band: Band) -> Bool {
  :columns(parts) = band.filling else return false
  frame = outline.frame
  if band.hidden_wrap is not none and band.hides_prose(@contents.columns_in(frame)) { return false }

  // An underline doesn't count. But a rule across all the columns is the next one, and doesn't
  // match.
  others = @lines[@count_above(band.box.top + 1)..@count_above(band.box.bottom)]
  if others.any(
    line => line.rule.left < parts[0].right and parts[parts.size - 1].left < line.rule.right
  ) {
    return false
  }

  inner_lines = outline.ruling.vertical.positions().filter(x => frame.left < x < frame.right)
  boxes = band.words.map(word => word.box) + band.tables
  not boxes.any(box => {
    inner_lines.get(inner_lines.partition_point(x => x <= box.left)) is some(x) and x < box.right
  })
}

fn Ground.take_in(edit self, edit outline: Outline, number: Size) {
  @is_taken[number] = true
  piece = @pieces[number]
  outline.grown_from = outline.ruled_part()
  (top, bottom) = (piece.rules[0].top, piece.rules[piece.rules.size - 1].top)
  if top < outline.frame.top {
    outline.seams.push(outline.frame.side(:top))
    outline.frame.top = top
    outline.parted_at = piece.parted_at
  }

  if bottom > outline.frame.bottom {
    outline.seams.push(outline.frame.side(:bottom))
    outline.frame.bottom = bottom
  }

  added = stacks.ruling_across(outline.frame, piece.rules, @drifting, @tolerance)
  outline.ruling = Ruling {
    ..Ruling.exactly(outline.ruling.rules() + added.rules()),
    drifting: outline.ruling.drifting + added.drifting,
  }
}
