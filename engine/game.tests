import ./board { Board }

const notched = Rules {
  board: Board.parse("# . .\n. . .") catch _ { panic("that's a board") },
  pieces: 5,
  carry_limit: 3,
  height_limit: 3,
  overflow: :captured,
}

test "a new game has all its pieces in hand" {
  game = Game.new(notched)
  expect game.diagram() == "# . .\n. . ." and game.turn == :white
  expect game.empty_squares() == notched.board.squares
  for player in Player.all {
    expect (game.on_board(player), game.in_hand(player), game.captured(player)) == (0, 5, 0)
  }
}

test "a diagram sets up the towers, the bitboards and the hands" {
  game = Game.set_up(notched, "# wwb .\nbw . b", turn: :black, captured: [1, 0])
  expect game.diagram() == "#   wwb .\nbw  .   b" and game.turn == :black
  expect game.tower(board.square_at(1, 1)) == Tower.parse("wwb")
  expect (game.tops(:white), game.tops(:black), game.empty_squares()) == (0x00_01, 0x02_04, 0x04_02)
  expect (game.on_board(:white), game.in_hand(:white), game.captured(:white)) == (3, 1, 1)
  expect (game.on_board(:black), game.in_hand(:black), game.captured(:black)) == (3, 2, 0)
}

test "a diagram that breaks the rules is refused" {
  misshapen = each("", ". . .", "# . .\n. .", "w . .\n. . .", "# . .\n. # .")
  expect Game.set_up(notched, misshapen) fails :wrong_shape
  expect Game.set_up(notched, "# . .\n. x .") fails :not_a_tower("x")
  expect Game.set_up(notched, "# . .\n. wbwb .") fails :too_tall(1)
  expect Game.set_up(notched, "# bbb bbb\n. . .") fails :too_many_pieces(:black)
  expect Game.set_up(notched, "# w .\n. . .", captured: [5, 0]) fails :too_many_pieces(:white)
}
