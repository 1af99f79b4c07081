// Compares searching, judging and solving with answers that are found another way, deeper and on
// larger boards than an unoptimized test can manage. test/audit.sh and test/verdicts.sh run it.
import random
import towers { ForcedWin, Game, MoveVerdict, Verdict }
import /tests/helpers { game_of }
import /tests/plain_judge { plain_verdicts }
import /tests/plain_mirrors { shared_name }
import /tests/plain_search { plain_forced_win, plain_winning_line }
import /tests/plain_solver
import /tests/random_games { GoalKind, random_play }

const deepest = 9

// How many answers were compared, by the length of the win. Those with no win are at 0.
type Tally { by_plies: [Int; deepest + 1] = [0; deepest + 1] }

// A win is also found with no ply to spare, and isn't found with one too few.
fn Tally.compare(edit self, game: Game, max_plies: u8, expected: ForcedWin?) {
  check_search(game, max_plies, expected)
  if expected is some(win) {
    check_search(game, win.plies, win)
    check_search(game, win.plies - 1, none)
  }

  @by_plies[expected?.plies else 0] += 1
}

fn Tally.compare_with_plain(edit self, game: Game, max_plies: u8) {
  win = plain_forced_win(game, max_plies)
  @compare(game, max_plies, win)
  if win is none { return }

  line = game.winning_line(max_plies) else []
  expected = plain_winning_line(game, max_plies) else panic("it found a win")
  if line != expected {
    show_search(game, max_plies)
    panic("the line was {line}, and not {expected}")
  }
}

fn check_search(game: Game, max_plies: u8, expected: ForcedWin?) {
  found = game.forced_win(max_plies)
  if found != expected {
    show_search(game, max_plies)
    panic("the search gave {describe(found)}, and not {describe(expected)}")
  }
}

fn show_search(game: Game, max_plies: u8) {
  rules = game.rules
  Console.print(game.diagram())
  Console.print("{game.turn} to move, captured {game.captured(:white)} and {game.captured(:black)}")
  Console.print("{rules.pieces} pieces, carry {rules.carry_limit}, height {rules.height_limit}")
  Console.print("{rules.overflow} overflow, {rules.goal}, within {max_plies} plies")
}

fn describe(win: ForcedWin?) -> Text {
  if win is some(found) { "{found.move} in {found.plies}" } else { "no win" }
}

// A comparison that met no wins of some length would say nothing about those.
fn Tally.report(self, title: Str, lengths: [Int], fewest: Int) {
  Console.print("{title}: {@by_plies}")
  if lengths.any(plies => @by_plies[plies] < fewest) {
    panic("that needs {fewest} wins of each of the lengths {lengths}")
  }
}

fn small_games() -> List<Game> {
  [
    game_of(". . ./. . .", 3, 3, 3, :captured, :last_move),
    game_of(". . ./. . ./. . .", 3, 2, 2, :captured, :last_move),
    game_of(". . . ./. # . ./. . . .", 2, 2, 3, :returned, :last_move),
    game_of(". . . . .", 4, 3, 2, :captured, :captures(3)),
    game_of(". . ./. . .", 4, 2, 2, :captured, :captures(2)),
    game_of(". . ./. . ./. . .", 3, 2, 1, :captured, :captures(2)),
    game_of(". . ./. # ./. . .", 3, 3, 2, :captured, :captures(1)),
    game_of(". . . .", 5, 3, 3, :returned, :road),
    game_of(". . ./. . ./. . .", 3, 3, 3, :returned, :road),
    game_of("# . ./. . ./. . #", 4, 2, 2, :captured, :road),
    game_of(". . . ./. . . ./. . . .", 3, 1, 1, :returned, :road),

    // Few road games have a longer win of an even length than two plies, and these do.
    game_of(". # ./. . ./. # .", 5, 1, 3, :returned, :road, captured: [0, 3]),
    game_of("# ./# ./. .", 5, 1, 3, :returned, :road, captured: [0, 1]),
    game_of(". . ./# # .", 5, 1, 3, :returned, :road),
  ]
}

fn compare_solved_games(effort: Int) {
  var roads = Tally {}, others = Tally {}
  for start in small_games() {
    edit tally = if start.rules.goal is :road { roads } else { others }
    for index, (game, win) in plain_solver.solve(start, deepest) {
      // Wins of an even length are rare, so none of those is passed over.
      is_even = win is some(found) and found.plies % 2 == 0
      if is_even or index % max_effort < effort { tally.compare(game, deepest, win) }
    }
  }

  roads.report("Solved road games", [1, 2, 3, 4, 5, 6, 7, 9], 50)
  others.report("Other solved games", [1, 2, 3, 4, 5, 6, 7, 8, 9], 200)
}

// Each setting is a board's columns and rows, a depth, and how many games the plain search can
// manage there for a unit of effort.
const deep_settings = [
  (3, 3, u8(9), 150),
  (4, 4, 7, 200),
  (6, 3, 7, 200),
  (5, 5, 7, 80),
  (6, 6, 5, 400),
  (8, 8, 5, 100),
  (8, 8, 3, 4000),
]

fn compare_deep_searches(edit rng: random.Rng, effort: Int) {
  for (columns, rows, max_plies, games) in deep_settings {
    var tally = Tally {}
    for kind in GoalKind.all {
      for _ in 0..games * effort {
        positions = random_play(edit rng, columns, rows, kind)
        game = rng.choice(positions.last_items(max_plies + 1)) else continue
        tally.compare_with_plain(game, max_plies)
      }
    }

    tally.report("{columns} by {rows}, to {max_plies} plies", [Int(max_plies)], 3)
  }
}

// Whether the player to move has only moves that lose at once, which is how an even win ends.
fn is_trapped(game: Game) -> Bool {
  var tried = copy game
  game.moves().all(move => {
    undo = tried.make(move) catch _ { panic("{move} was listed") }
    has_lost = tried.winner() == game.turn.opponent()
    tried.unmake(undo)
    has_lost
  })
}

const even_plies = 6

// Plays on until a player is trapped, and searches from the other player's turns before that.
fn compare_even_wins(edit rng: random.Rng, kind: GoalKind, effort: Int) {
  var tally = Tally {}
  for _ in 0..500_000 * effort {
    positions = random_play(edit rng, 2 + rng.below(4), 2 + rng.below(3), kind)
    if positions.last() is some(last) and is_trapped(last) {
      for back in 2..=min(even_plies, positions.size) by 2 {
        game = positions[positions.size - back]
        tally.compare_with_plain(game, even_plies)
      }
    }
  }

  tally.report("Before a trap, {kind}", [2], 20)
}

fn check_verdicts(game: Game, max_plies: u8, found: [MoveVerdict], expected: [MoveVerdict]) {
  if found != expected {
    show_search(game, max_plies)
    panic("the verdicts were {found}, and not {expected}")
  }
}

// The plies of a win or a loss, and 0 for any other verdict.
fn plies_of(verdict: Verdict) -> Int {
  if verdict is :win(plies) | :loss(plies) { plies } else { 0 }
}

fn Tally.compare_judgment(edit self, game: Game, max_plies: u8, expected: [MoveVerdict]) {
  check_verdicts(game, max_plies, game.judge(max_plies).answer.moves, expected)
  for each in expected { @by_plies[plies_of(each.verdict)] += 1 }
}

// Every position is looked up in the solution. Judging has to see as much of that as its depth can.
fn compare_solutions(effort: Int) {
  var tally = Tally {}
  for start in small_games() {
    positions = plain_solver.solve_fully(start)
    solution = start.solve(positions.size)
    if solution.position_count() != positions.size { panic("some positions weren't counted") }
    compare_mirrored_solution(start, positions)
    for index, position in positions {
      check_verdicts(position.game, 0, solution.answer(position.game).moves, position.moves)
      if index % (judged_one_in * max_effort) >= effort { continue }

      within = position.moves.map(each => {
        if 1 <= plies_of(each.verdict) <= deepest {
          each
        } else {
          MoveVerdict { ..each, verdict: :open }
        }
      })

      tally.compare_judgment(position.game, deepest, within)
    }
  }

  tally.report("Judged moves of solved games", [1, 2, 3, 4, 5, 6, 7, 8, 9], 200)
}

// Counting mirror images once changes the count, and no verdict.
fn compare_mirrored_solution(start: Game, positions: [plain_solver.Solved]) {
  count = Set.of(positions.map(position => shared_name(position.game))).size
  solution = start.solve(count, count_mirrors_once: true)
  if solution.position_count() != count { panic("positions that aren't images counted as one") }
  for position in positions {
    check_verdicts(position.game, 0, solution.answer(position.game).moves, position.moves)
  }
}

// Even at the greatest effort, judging every position this deep would take an hour.
const judged_one_in = 16

// These are like `deep_settings`, for the plain judge.
const judged_settings = [
  (3, 3, u8(7), 100),
  (4, 4, 5, 100),
  (5, 5, 5, 40),
  (6, 6, 4, 80),
  (8, 8, 3, 100),
]

fn compare_deep_judgments(edit rng: random.Rng, effort: Int) {
  for (columns, rows, max_plies, games) in judged_settings {
    var tally = Tally {}
    for kind in GoalKind.all {
      for _ in 0..games * effort {
        positions = random_play(edit rng, columns, rows, kind)
        game = rng.choice(positions.last_items(max_plies + 1)) else continue
        tally.compare_judgment(game, max_plies, plain_verdicts(game, max_plies))
      }
    }

    tally.report("Judged moves, {columns} by {rows}", [Int(max_plies) - 1, Int(max_plies)], 3)
  }
}

// This much effort compares every position of the solved games.
const max_effort = 20

fn main() {
  [subject, argument] =
    Env.args() else panic("give wins or verdicts, and an effort up to {max_effort}")
  effort = argument.to_int() else panic("that isn't a number")
  var rng = random.new(1)
  if subject == "wins" {
    compare_solved_games(effort)
    compare_deep_searches(edit rng, effort)
    for kind in [GoalKind.road, :captures] { compare_even_wins(edit rng, kind, effort) }
  } else if subject == "verdicts" {
    compare_solutions(effort)
    compare_deep_judgments(edit rng, effort)
  } else {
    panic("the audit is of wins or verdicts")
  }
}
