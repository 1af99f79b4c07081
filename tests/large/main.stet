// Judging and solving at sizes that need an optimized build. test/large.sh builds and runs this.
import random
import towers { Answer, Board, Game, Goal, Rules, Solution, TooManyPositions, Verdict }
import /tests/helpers { play, rules_of, settled, summary, time_of, tiny, totals, verdicts }
import /tests/random_games { GoalKind, play_on, random_play }

fn check<T: Equal + Shown>(found: T, expected: T) {
  Console.print("{found}")
  if found != expected { panic("that should have been: {expected}") }
}

fn check_listed(answer: Answer, line: Str) {
  if not settled(answer).has(line) { panic("{settled(answer)} should have had {line}") }
}

fn solve_captures() {
  var game = Game.new(rules_of(Board.rectangle(3, 3), 3, 2, 2, :captured, :captures(2)))
  solution = game.solve(1_000_000)
  check(totals(solution), (174_352, 86_201, 86_203, 1948))

  edge_row: List<Verdict> = [:loss(22), :draw, :loss(22)]
  check(verdicts(solution.answer(game)), edge_row + [:draw, :win(27), :draw] + edge_row)

  _ = play(edit game, "b2")
  check("{game.turn}: {solution.answer(game).verdict}", "black: loss in 26")
}

// Returned pieces aren't lost, so the goal plays no part.
fn solve_a_goal_out_of_reach() {
  captures =
    Game.new(rules_of(Board.rectangle(3, 3), 3, 2, 2, :returned, :captures(2))).solve(1_000_000)
  last_move =
    Game.new(rules_of(Board.rectangle(3, 3), 3, 2, 2, :returned, :last_move)).solve(1_000_000)
  check("{captures.draw_count()} of {captures.position_count()} draw", "106270 of 109702 draw")
  check(totals(last_move), totals(captures))
}

// This takes about four seconds, and the rest of the time is for a slow or busy machine.
const slowest_solution = 30s

fn solve_roads() {
  game = Game.new(rules_of(Board.rectangle(3, 3), 4, 2, 2, :returned, :road))
  start = Clock.monotonic()
  solution = game.solve(924_506)
  if Clock.monotonic() - start > slowest_solution { panic("solving took too long") }

  check(totals(solution), (924_506, 405_313, 405_313, 113_880))
  check(verdicts(solution.answer(game)), List.filled(9, Verdict.draw))

  _ = game.solve(924_505) catch TooManyPositions { limit: 924_505 } { return }
  panic("solving went over its limit")
}

// Too long for 16 bits, and for a solver that goes over every position for each ply.
fn solve_a_long_win() {
  game = Game.new(Rules { ..tiny, pieces: 50_000 })
  check(verdicts(game.solve(1_000_000).answer(game)), List.filled(2, Verdict.win(100_001)))
}

fn refusal(solution: Solution, game: Game) -> Text {
  _ = solution.answer(game) catch reason { return reason.name }
  "covered"
}

fn opened(rules: Rules, name: Str) -> Game {
  var game = Game.new(rules)
  _ = play(edit game, name)
  game
}

fn solve_a_mirrored_opening() {
  rules = rules_of(Board.rectangle(3, 3), 3, 2, 2, :captured, :captures(2))
  solution = opened(rules, "a1").solve(1_000_000, count_mirrors_once: true)
  check(totals(solution), (23_633, 11_681, 11_682, 270))

  reply = solution.answer(opened(rules, "c3"))
  check(reply.moves.size, 8)
  check(settled(reply), [
    "a1: loss in 26", "b1: draw", "c1: loss in 26",
    "a2: draw", "b2: win in 21", "c2: loss in 12",
    "a3: loss in 26", "b3: loss in 12",
  ])

  check(refusal(solution, Game.new(rules)), "other_position")
  check(refusal(solution, opened(rules, "b2")), "other_position")
  check(refusal(opened(rules, "a1").solve(1_000_000), opened(rules, "c3")), "other_position")
}

fn solve_a_mirrored_puzzle() {
  rules = rules_of(Board.rectangle(3, 3), 4, 2, 2, :captured, :road)
  puzzle = Game.set_up(rules, "b bw wb\n. . .\n. . w", captured: [1, 1])
  solution = puzzle.solve(1_000_000, count_mirrors_once: true)
  check(totals(solution), (14_460, 7230, 7230, 0))

  flipped = solution.answer(Game.set_up(rules, "wb bw b\n. . .\nw . .", captured: [1, 1]))
  check("{flipped.moves.size} moves from {flipped.moves[0].move}", "9 moves from a1+")
  check(summary(flipped), "win in 3 by 2b3>")
  check_listed(flipped, "2b3<: win in 7")
  check_listed(flipped, "b3-: loss in 1")

  turned = solution.answer(Game.set_up(rules, ". . b\n. . bw\nw . wb", captured: [1, 1]))
  check(summary(turned), "win in 3 by 2c2+")
  check_listed(turned, "2c2-: win in 7")
  check_listed(turned, "c2<: loss in 1")
}

// The option makes this about seven times as fast, so a busy machine won't reverse the two.
fn solve_mirrored_roads() {
  game = Game.new(rules_of(Board.rectangle(3, 3), 4, 3, 3, :captured, :road))
  start = Clock.monotonic()
  solution = game.solve(500_000, count_mirrors_once: true)
  time = Clock.monotonic() - start
  check(totals(solution), (499_594, 248_951, 248_947, 1696))
  check(verdicts(solution.answer(game)), List.filled(9, Verdict.win(13)))

  restart = Clock.monotonic()
  apart = game.solve(3_841_544)
  if Clock.monotonic() - restart <= time { panic("counting mirror images once saved no time") }
  check(totals(apart), (3_841_544, 1_914_359, 1_914_349, 12_836))

  _ = game.solve(499_593, count_mirrors_once: true) catch TooManyPositions { limit: 499_593 } {
    return
  }

  panic("solving went over its limit")
}

fn judge_five_plies(edit rng: random.Rng) {
  var game = Game.new(rules_of(Board.rectangle(5, 5), 21, 5, 5, :returned, :road)), slowest = 0s
  for _ in 0..100 {
    slowest = max(slowest, time_of(() => { _ = game.judge(5) }))
    play_on(edit game, edit rng)
  }

  Console.print("Five plies of a 5 by 5 road game: at most {slowest.ms()} ms")
  if slowest > 1s { panic("judging took too long") }
}

// The largest board, with a tower of 63 on every square. The tops are like a chessboard's colors.
fn tallest_game(goal: Goal) -> Game {
  (white, black) = ("{"wb".repeat(31)}w ", "{"bw".repeat(31)}b ")
  two_rows = "{(white + black).repeat(4)}\n{(black + white).repeat(4)}\n"
  Game.set_up(rules_of(Board.rectangle(8, 8), 64 * 63, 8, 63, :captured, goal), two_rows.repeat(4))
}

const timed_steps = 1_000_000

// How many times as long a step may take in one game as in another.
const widest_ratio = 40

fn time_steps(edit rng: random.Rng) {
  var games = [Goal.last_move, :road, :captures(9), :captures(1000)].map(tallest_game)
  for side in [2, 3, 5, 8] {
    for kind in GoalKind.all {
      for _ in 0..4 {
        games.push(rng.choice(random_play(edit rng, side, side, kind)) else continue)
      }
    }
  }

  times = games
    .filter(game => game.judge(255, timed_steps).depth < 255)
    .map(game => time_of(() => { _ = game.judge(255, timed_steps) }))
    .sorted()
  [quickest, .., slowest] = times else panic("few of these games end so soon")
  Console.print("A million steps, in {times.size} games: {quickest.ms()} to {slowest.ms()} ms")
  if slowest > quickest * widest_ratio { panic("the steps aren't in proportion to the time") }
}

fn main() {
  solve_captures()
  solve_a_goal_out_of_reach()
  solve_roads()
  solve_a_long_win()
  solve_a_mirrored_opening()
  solve_a_mirrored_puzzle()
  solve_mirrored_roads()

  var rng = random.new(1)
  judge_five_plies(edit rng)
  time_steps(edit rng)
}
