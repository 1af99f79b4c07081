// Compares judging and solving with the plain judge and the plain solver. test/deep_verdicts.sh
// runs it.
import random
import towers { Game, MoveVerdict, Solution, Verdict }
import /tests/plain_judge { plain_verdicts }
import /tests/plain_mirrors { shared_name }
import /tests/plain_solver { Solved, solve_fully }
import /tests/random_games { GoalKind, random_play }
import ./comparing { Tally, deepest, effort_asked_for, max_effort, show, small_games }

fn check_verdicts(game: Game, source: Str, found: [MoveVerdict], expected: [MoveVerdict]) {
  if found != expected {
    show(game)
    panic("{source} gave {found}, and not {expected}")
  }
}

fn check_solution(solution: Solution, position: Solved) {
  found = solution.answer(position.game).moves
  check_verdicts(position.game, "the solution", found, position.moves)
}

// The plies of a win or a loss, and 0 for any other verdict.
fn plies_of(verdict: Verdict) -> Int {
  if verdict is :win(plies) | :loss(plies) { plies } else { 0 }
}

fn compare_judgment(edit tally: Tally, game: Game, max_plies: u8, expected: [MoveVerdict]) {
  found = game.judge(max_plies).answer.moves
  check_verdicts(game, "judging to {max_plies} plies", found, expected)
  for each in expected { tally.add(plies_of(each.verdict)) }
}

// Every position is looked up in the solution. Judging has to see as much of that as its depth can.
fn compare_solutions(effort: Int) {
  var tally = Tally {}
  for start in small_games() {
    positions = solve_fully(start)
    solution = start.solve(positions.size)
    if solution.position_count() != positions.size { panic("some positions weren't counted") }
    compare_mirrored_solution(start, positions)
    for index, position in positions {
      check_solution(solution, position)
      if index % (judged_one_in * max_effort) >= effort { continue }

      within = position.moves.map(each => {
        if 1 <= plies_of(each.verdict) <= deepest {
          each
        } else {
          MoveVerdict { ..each, verdict: :open }
        }
      })

      compare_judgment(edit tally, position.game, deepest, within)
    }
  }

  tally.report("Judged moves of solved games", [1, 2, 3, 4, 5, 6, 7, 8, 9], 200)
}

// Counting mirror images once changes the count, and no verdict.
fn compare_mirrored_solution(start: Game, positions: [Solved]) {
  count = Set.of(positions.map(position => shared_name(position.game))).size
  solution = start.solve(count, count_mirrors_once: true)
  if solution.position_count() != count { panic("positions that aren't images counted as one") }
  for position in positions { check_solution(solution, position) }
}

// Even at the greatest effort, judging every position this deep would take an hour.
const judged_one_in = 16

// Each setting is a board's columns and rows, a depth, and how many games the plain judge can
// manage there for a unit of effort.
const judged_settings = [
  (3, 3, u8(7), 100),
  (4, 4, 5, 100),
  (5, 5, 5, 40),
  (6, 6, 4, 80),
  (8, 8, 3, 100),
]

fn compare_deep_judgments(edit rng: random.Rng, effort: Int) {
  for (columns, rows, max_plies, games) in judged_settings {
    var tally = Tally {}
    for kind in GoalKind.all {
      for _ in 0..games * effort {
        positions = random_play(edit rng, columns, rows, kind)
        game = rng.choice(positions.last_items(max_plies + 1)) else continue
        compare_judgment(edit tally, game, max_plies, plain_verdicts(game, max_plies))
      }
    }

    tally.report("Judged moves, {columns} by {rows}", [Int(max_plies) - 1, Int(max_plies)], 3)
  }
}

fn main() {
  effort = effort_asked_for()
  var rng = random.new(1)
  compare_solutions(effort)
  compare_deep_judgments(edit rng, effort)
}
