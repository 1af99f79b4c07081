// What the tests, and the programs that the scripts build, have in common.
import towers { Answer, Board, Game, Goal, Move, Overflow, Player, Rules, Solution, Undo, Verdict }

pub fn rules_of(
  board: Board,
  pieces: u32,
  carry_limit: towers.CarryLimit,
  height_limit: towers.HeightLimit,
  overflow: Overflow,
  goal: Goal,
) -> Rules {
  Rules { board, pieces, carry_limit, height_limit, overflow, goal }
}

// Rules for a single row of squares, which most examples only change a little.
pub fn row_rules(columns: towers.Side) -> Rules {
  rules_of(Board.rectangle(columns, 1), 10, 4, 4, :captured, :last_move)
}

pub const tiny = rules_of(Board.rectangle(2, 1), 1, 1, 1, :captured, :last_move)
pub const roads = rules_of(Board.rectangle(3, 3), 10, 4, 4, :captured, :road)

pub const notched = rules_of(
  board_of("# . . / . . .") catch _ { panic("that's a board") },
  5,
  3,
  3,
  :captured,
  :last_move,
)

// A sketch is a diagram on one line, with a slash between rows.
pub fn sketch(game: Game) -> Text {
  game.diagram().lines().map(line => line.words().list().join(" ")).join(" / ")
}

fn diagram_of(text: Str) -> Text { text.replace("/", "\n") }

// The board under a sketch's towers.
pub fn board_of(text: Str) -> Board {
  rows = diagram_of(text).lines().map(row => {
    row.words().map(cell => if cell == "#" { "#" } else { "." }).join(" ")
  })

  Board.parse(rows.join("\n"))
}

// Sets up a sketch, on the board that it shows.
pub fn game_of(
  text: Str,
  pieces: u32,
  carry_limit: towers.CarryLimit,
  height_limit: towers.HeightLimit,
  overflow: Overflow,
  goal: Goal,
  turn: Player = :white,
  captured: [u32; 2] = [0, 0],
) -> Game {
  rules = rules_of(board_of(text), pieces, carry_limit, height_limit, overflow, goal)
  Game.set_up(rules, diagram_of(text), turn, captured)
}

pub data NotAMove { name: Text }

pub fn move_named(name: Str) -> Move { Move.parse(name) else fail NotAMove { name } }

pub fn play(edit game: Game, name: Str) -> Undo { game.make(move_named(name)) }

// The player's pieces on the board, in hand and captured.
pub fn counts(game: Game, player: Player) -> (Int, Int, Int) {
  (game.on_board(player), game.in_hand(player), game.captured(player))
}

pub fn verdicts(answer: Answer) -> List<Verdict> { answer.moves.map(each => each.verdict) }

// The moves that aren't open, each with its verdict.
pub fn settled(answer: Answer) -> List<Text> {
  answer.moves.filter(each => each.verdict != :open).map(each => "{each.move}: {each.verdict}")
}

// The position's verdict and its best move.
pub fn summary(answer: Answer) -> Text {
  if answer.best is some(move) { "{answer.verdict} by {move}" } else { "{answer.verdict}" }
}

// The positions in all, those that white wins, those that black wins, and the draws.
pub fn totals(solution: Solution) -> (Int, Int, Int, Int) {
  (
    solution.position_count(),
    solution.win_count(:white),
    solution.win_count(:black),
    solution.draw_count(),
  )
}

// The best of a few runs, which a busy machine seldom spoils.
pub fn time_of(work: fn()) -> Duration {
  var best = 24h
  for _ in 0..3 {
    start = Clock.monotonic()
    work()
    best = min(best, Clock.monotonic() - start)
  }

  best
}
