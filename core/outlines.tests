test "only a required part gives an estimate a filler to try" {
  optional = List.filled_by(50, kind => Rule.one(kind).optional())
  kinds = List.filled_by(51, kind => kind)
  outline = Outline<Int>.of(Rule<Int>.sequence(optional + [Rule.one(50)]), kinds)
  expect outline.moves(0).size == 51
  expect outline.filler_moves(0).map(move => move.kind) == [50]
}
