type Small = Int where 0 <= it <= 12
type Piece { position: Bool, from: Small, length: Small }

fn Piece.segment(self) -> Segment {
  Segment { position: Int(@position), from: @from, to: @from + @length + 1 }
}

test "pieces join across a gap, but only a small one" {
  pieces = [Segment { position: 5, from: 13, to: 20 }, Segment { position: 5, from: 0, to: 10 }]
  expect join(pieces, 3).list == [Segment { position: 5, from: 0, to: 20 }]
  expect join(pieces, 2).list == pieces.reversed()
}

test "a segment is covered when each unit of it is drawn" (pieces: List<Piece>, asked: Piece) {
  drawn = pieces.map(piece => piece.segment())
  part = asked.segment()
  is_drawn = every at in part.from..part.to {
    drawn.any(each => each.position == part.position and each.from <= at < each.to)
  }

  expect join(drawn).covers(part) == is_drawn
}
