// Compares `forced_win` with answers that are found another way, deeper and on larger boards than
// an unoptimized test can manage. test/audit.sh builds and runs it.
import towers { Board, ForcedWin, Game, Goal, Overflow, Rules }
import ./solved

// How many answers were compared, by the length of the win. Those with no win are at 0.
type Tally { by_plies: [Int; 16] = [0; 16] }

// A win is also found with no ply to spare, and isn't found with one too few.
fn Tally.compare(edit self, game: Game, max_plies: u8, expected: ForcedWin?) {
  check_search(game, max_plies, expected)
  if expected is some(win) {
    check_search(game, win.plies, win)
    check_search(game, win.plies - 1, none)
  }

  @by_plies[expected?.plies else 0] += 1
}

fn check_search(game: Game, max_plies: u8, expected: ForcedWin?) {
  found = game.forced_win(max_plies)
  if found != expected {
    rules = game.rules
    Console.print(game.diagram())
    Console.print(
      "{game.turn} to move, captured {game.captured(:white)} and {game.captured(:black)}"
    )
    Console.print("{rules.pieces} pieces, carry {rules.carry_limit}, height {rules.height_limit}")
    Console.print("{rules.overflow} overflow, {rules.goal}, within {max_plies} plies")
    panic("the search gave {describe(found)}, and not {describe(expected)}")
  }
}

fn describe(win: ForcedWin?) -> Text {
  if win is some(found) { "{found.move} in {found.plies}" } else { "no win" }
}

// A comparison that met no wins of some length would say nothing about those.
fn Tally.report(self, title: Str, max_plies: u8, fewest: Int) {
  counts = @by_plies[..=max_plies]
  Console.print("{title}: {counts}")
  if counts.any(count => count < fewest) { panic("each length needs {fewest} positions") }
}

// A drawing has a slash between its rows.
fn small_game(
  drawing: Str,
  pieces: u32,
  carry_limit: Int,
  height_limit: Int,
  overflow: Overflow,
  goal: Goal,
) -> Game {
  board = Board.parse(drawing.replace("/", "\n"))
  Game.new(Rules { board, pieces, carry_limit, height_limit, overflow, goal })
}

const solved_plies = 9

fn compare_solved_games(effort: Int) {
  games = [
    small_game(". . ./. . .", 3, 3, 3, :captured, :last_move),
    small_game(". . ./. . ./. . .", 3, 2, 2, :captured, :last_move),
    small_game(". . . ./. # . ./. . . .", 2, 2, 3, :returned, :last_move),
    small_game(". . . . .", 4, 3, 2, :captured, :captures(3)),
    small_game(". . ./. . .", 4, 2, 2, :captured, :captures(2)),
    small_game(". . ./. . ./. . .", 3, 2, 1, :captured, :captures(2)),
    small_game(". . ./. # ./. . .", 3, 3, 2, :captured, :captures(1)),
    small_game(". . . .", 5, 3, 3, :returned, :road),
    small_game(". . ./. . ./. . .", 3, 3, 3, :returned, :road),
    small_game("# . ./. . ./. . #", 4, 2, 2, :captured, :road),
    small_game(". . . ./. . . ./. . . .", 3, 1, 1, :returned, :road),
  ]

  var tally = Tally {}
  for start in games {
    for index, (game, win) in solved.solve(start, solved_plies) {
      // Wins of an even length are rare, so none of those is passed over.
      is_even = win is some(found) and found.plies % 2 == 0
      if is_even or index % max_effort < effort { tally.compare(game, solved_plies, win) }
    }
  }

  tally.report("Solved games", solved_plies, 200)
}

// This much effort compares every position of the solved games.
const max_effort = 20

fn main() {
  [argument] = Env.args() else panic("give an effort from 1 to {max_effort}")
  effort = argument.to_int() else panic("that isn't a number")
  compare_solved_games(effort)
}
