import towers { Answer, Board, Game, Goal, Move, Overflow, Player, Rules, Solution, Undo }

// Rules for a single row of squares, which most examples only change a little.
pub fn row_rules(columns: towers.Side) -> Rules {
  Rules {
    board: Board.rectangle(columns, 1),
    pieces: 10,
    carry_limit: 4,
    height_limit: 4,
    overflow: :captured,
  }
}

pub fn rules_of(
  columns: towers.Side,
  rows: towers.Side,
  pieces: u32,
  carry_limit: towers.CarryLimit,
  height_limit: towers.HeightLimit,
  overflow: Overflow,
  goal: Goal,
) -> Rules {
  Rules { board: Board.rectangle(columns, rows), pieces, carry_limit, height_limit, overflow, goal }
}

pub fn move_named(name: Str) -> Move { Move.parse(name) else panic("{name} isn't a move") }

pub fn play(edit game: Game, name: Str) -> Undo { game.make(move_named(name)) }

// The diagram on one line, with a slash between rows.
pub fn sketch(game: Game) -> Text {
  game.diagram().lines().map(line => line.words().list().join(" ")).join(" / ")
}

// The player's pieces on the board, in hand and captured.
pub fn counts(game: Game, player: Player) -> (Int, Int, Int) {
  (game.on_board(player), game.in_hand(player), game.captured(player))
}

// The moves that aren't open, each with its verdict.
pub fn settled(answer: Answer) -> List<Text> {
  answer.moves.filter(each => each.verdict != :open).map(each => "{each.move}: {each.verdict}")
}

// The position's verdict and its best move.
pub fn summary(answer: Answer) -> Text {
  if answer.best is some(move) { "{answer.verdict} by {move}" } else { "{answer.verdict}" }
}

// The positions in all, those that white wins, those that black wins, and the draws.
pub fn totals(solution: Solution) -> (Int, Int, Int, Int) {
  (
    solution.position_count(),
    solution.win_count(:white),
    solution.win_count(:black),
    solution.draw_count(),
  )
}
