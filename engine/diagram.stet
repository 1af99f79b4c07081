// Positions as text. A diagram is laid out like the drawing of its board, with a tower in place of
// any square's ".".
part of game

pub type SetupError = wrong_shape | not_a_tower(Text) | too_tall(Square) | too_many_pieces(Player)

pub SetupError is Shown {
  fn text(self) -> Text {
    match self {
      :wrong_shape => "the diagram doesn't have the board's rows, columns and holes"
      :not_a_tower(cell) => "'{cell}' isn't a tower of w and b, or . for an empty square"
      :too_tall(square) => "the tower on {board.square_name(square)} is over the height limit"
      :too_many_pieces(player) => "{player} has more pieces than the rules give"
    }
  }
}

// Starts a game from a diagram. `captured` says how many pieces white and then black have already
// lost, and each player's other pieces are in hand.
pub fn Game.set_up(
  rules: Rules,
  diagram: Str,
  turn: Player = :white,
  captured: [u32; 2] = [0, 0],
) -> Game fails SetupError {
  claim if succeeds {
    result.is_sound() and result.rules == rules and result.turn == turn
  }

  var game = Game { ..Game.new(rules), turn, captives: captured }
  grid = board.cells_of(diagram)
  if grid.size != rules.board.rows or grid.any(cells => cells.size != rules.board.columns) {
    fail :wrong_shape
  }

  for row, cells in grid {
    invariant game.has_true_bitboards() and are_within_limits(game.towers, rules)

    for column, cell in cells {
      invariant game.has_true_bitboards() and are_within_limits(game.towers, rules)

      square = board.square_at(column, row)
      if (cell == "#") == rules.board.has(square) { fail :wrong_shape }
      if cell == "#" { continue }
      stack = Tower.parse(cell) else {
        // A tower that no word can hold is over every height limit.
        if cell.bytes.all(letter => letter is 'w' | 'b') { fail :too_tall(square) }
        fail :not_a_tower(cell)
      }

      if stack.height() > rules.height_limit { fail :too_tall(square) }
      game.set_tower(square, stack)
    }
  }

  for player in Player.all {
    left = Int(rules.pieces) - game.on_board(player) - game.captured(player)
    game.hands[Int(player)] = u32.of(left) else fail :too_many_pieces(player)
  }

  game.restart_history()
  game
}

// Draws the board as `set_up` reads it, with the columns lined up.
pub fn Game.diagram(self) -> Text {
  width = 1 + max(1, @towers.map(each => each.height()).max() else panic("there are 64 towers"))
  var lines = List<Text>()
  for row in reverse 0..@rules.board.rows {
    var line = ""
    for column in 0..@rules.board.columns {
      square = board.square_at(column, row)
      cell = if @rules.board.has(square) { @tower(square).text() } else { "#" }
      line.add(cell.pad_end(width))
    }

    lines.push(line.trim_end())
  }

  lines.join("\n")
}
