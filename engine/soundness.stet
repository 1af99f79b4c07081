// What's true of every game between its moves. A move breaks it partway through, and `unmake` has
// only a hash to check an Undo by, so it's a condition of the claims and not a claim on the type.
part of game

pub spec fn Game.is_sound(self) -> Bool {
  @has_every_piece()
    and are_within_limits(@towers, @rules)
    and @has_true_bitboards()
    and @sides == road.sides_of(@rules.board)
    and @room.is_under(@rules)
    and (not @is_known_open or @is_open())
}

// Each player's pieces on the board, in hand and captured add up to the starting number.
pub spec fn Game.has_every_piece(self) -> Bool {
  every player in Player.all {
    @on_board(player) + @in_hand(player) + @captured(player) == @rules.pieces
  }
}

// No tower is too tall, or off the board.
spec fn are_within_limits(towers: [Tower; 64], rules: Rules) -> Bool {
  opaque

  every square, stack in towers {
    stack.height() <= if rules.board.has(square) { rules.height_limit } else { 0 }
  }
}

spec fn Game.has_true_bitboards(self) -> Bool {
  are_bitboards_of(@towers, @rules.board.squares, @empty, @white_tops)
}

spec fn are_bitboards_of(
  towers: [Tower; 64],
  squares: Squares,
  empty: Squares,
  white: Squares,
) -> Bool {
  opaque

  every square, stack in towers {
    board.has(empty, square) == (board.has(squares, square) and stack.is_empty())
      and board.has(white, square) == (stack.word & 1 == 0)
  }
}

// The bitboards show who really tops each tower, and which squares are empty.
pub proof fn bitboards_are_true(game: Game, square: Square, player: Player) {
  require game.is_sound()

  spec stack = game.tower(square)
  claim board.has(game.tops(player), square) == (stack.top() == player)
  claim board.has(game.empty_squares(), square)
    == (game.rules.board.has(square) and stack.is_empty())
}
