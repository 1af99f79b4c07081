// What wins.stet and verdicts.stet share. Both compare the package with answers that are found
// another way, deeper and on larger boards than an unoptimized test can manage.
import towers { Game }
import /tests/helpers { game_of }

pub const deepest = 9

// This much effort compares every position of the solved games.
pub const max_effort = 20

// The program's one argument, which says how much to compare.
pub fn effort_asked_for() -> Int {
  [argument] = Env.args() else panic("give an effort up to {max_effort}")
  argument.to_int() else panic("that isn't a number")
}

// How many answers were compared, by the length of the win. Those with no win are at 0.
pub data Tally { by_plies: [Int; deepest + 1] = [0; deepest + 1] }

pub fn Tally.add(edit self, plies: Int) { @by_plies[plies] += 1 }

// A comparison that met no wins of some length would say nothing about those.
pub fn Tally.report(self, title: Str, lengths: [Int], fewest: Int) {
  Console.print("{title}: {@by_plies}")
  if lengths.any(plies => @by_plies[plies] < fewest) {
    panic("that needs {fewest} wins of each of the lengths {lengths}")
  }
}

pub fn show(game: Game) {
  rules = game.rules
  Console.print(game.diagram())
  Console.print("{game.turn} to move, captured {game.captured(:white)} and {game.captured(:black)}")
  Console.print("{rules.pieces} pieces, carry {rules.carry_limit}, height {rules.height_limit}")
  Console.print("{rules.overflow} overflow, {rules.goal}")
}

pub fn small_games() -> List<Game> {
  [
    game_of(". . ./. . .", 3, 3, 3, :captured, :last_move),
    game_of(". . ./. . ./. . .", 3, 2, 2, :captured, :last_move),
    game_of(". . . ./. # . ./. . . .", 2, 2, 3, :returned, :last_move),
    game_of(". . . . .", 4, 3, 2, :captured, :captures(3)),
    game_of(". . ./. . .", 4, 2, 2, :captured, :captures(2)),
    game_of(". . ./. . ./. . .", 3, 2, 1, :captured, :captures(2)),
    game_of(". . ./. # ./. . .", 3, 3, 2, :captured, :captures(1)),
    game_of(". . . .", 5, 3, 3, :returned, :road),
    game_of(". . ./. . ./. . .", 3, 3, 3, :returned, :road),
    game_of("# . ./. . ./. . #", 4, 2, 2, :captured, :road),
    game_of(". . . ./. . . ./. . . .", 3, 1, 1, :returned, :road),

    // Few road games have a longer win of an even length than two plies, and these do.
    game_of(". # ./. . ./. # .", 5, 1, 3, :returned, :road, captured: [0, 3]),
    game_of("# ./# ./. .", 5, 1, 3, :returned, :road, captured: [0, 1]),
    game_of(". . ./# # .", 5, 1, 3, :returned, :road),
  ]
}
