import towers { Board, Game, Move, Player, Rules, Undo }

// Rules for a single row of squares, which most examples only change a little.
pub fn row_rules(columns: towers.Side) -> Rules {
  Rules {
    board: Board.rectangle(columns, 1),
    pieces: 10,
    carry_limit: 4,
    height_limit: 4,
    overflow: :captured,
  }
}

pub fn move_named(name: Str) -> Move { Move.parse(name) else panic("{name} isn't a move") }

pub fn play(edit game: Game, name: Str) -> Undo { game.make(move_named(name)) }

// The diagram on one line, with a slash between rows.
pub fn sketch(game: Game) -> Text {
  game.diagram().lines().map(line => line.words().list().join(" ")).join(" / ")
}

// The player's pieces on the board, in hand and captured.
pub fn counts(game: Game, player: Player) -> (Int, Int, Int) {
  (game.on_board(player), game.in_hand(player), game.captured(player))
}
