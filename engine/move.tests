test "a spread says where it starts and what it drops" {
  move = Move.parse("3c4>12") else panic("that's a move")
  expect move == Move.spread(board.square_at(2, 3), :right, [1, 2])
  expect move.square() == 26 and move.direction() == :right and not move.is_placement()
  expect move.carried() == 3 and move.distance() == 2 and move.drops() == [1, 2]
}

test "a placement has only a square" {
  move = Move.place(63)
  expect move.is_placement() and move.square() == 63 and move.drops().is_empty()
  expect "{move}" == "h8" and Move.parse("h8") == move
}

test "a lift of one and a single drop are optional" {
  expect Move.parse(each("a2-", "1a2-", "a2-1", "1a2-1"))?.text() == "a2-"
  expect Move.parse(each("8a2+", "8a2+8"))?.text() == "8a2+"
}

test "every spread's name reads back" {
  square = each(0, 28, 63)
  for direction in Direction.all {
    for mask in 1..256 {
      move = with_mask(square, direction, u8(mask))
      expect Move.parse("{move}") == move
    }
  }
}

test "text that isn't a move is refused" {
  expect Move.parse(each("", "2a1", "a1^", "i1+", "0a1+", "9a1+", "a1+2", "3a1+11")) is none
  expect Move.parse(each("2a1+20", "2a1+1x", "é1+", "aé+", "a1é", "a1 ")) is none
}
