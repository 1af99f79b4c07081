import random
import towers { Board, Game, Player, Rules, TooManyPositions }
import ./helpers { play, rules_of, settled, summary, tiny, totals, verdicts }
import ./plain_solver { solve_fully }
import ./random_games { played_game, random_game }

test "solving fails if there are more positions than the limit" {
  limit = each(0, 1, 6)
  expect Game.new(tiny).solve(limit) fails TooManyPositions { limit }
}

test "a limit can be exact or generous" {
  solution = Game.new(tiny).solve(each(7, 1_000_000_000, Int.max_value()))
  expect totals(solution) == (7, 7, 0, 0)

  answer = solution.answer(Game.new(tiny))
  expect settled(answer) == ["a1: win in 3", "b1: win in 3"] and summary(answer) == "win in 3 by a1"
}

test "a solution covers a position that's set up, but only if play can reach it" {
  solution = Game.new(tiny).solve(7)
  expect settled(solution.answer(Game.set_up(tiny, "w b"))) == ["a1>: win in 1"]
  expect solution.answer(Game.set_up(tiny, "w b", :black)) fails :other_position
  expect solution.answer(Game.set_up(tiny, ". .", captured: [0, 1])) fails :other_position
}

test "a solution refuses a game with any other rule" {
  rules = each(
    Rules { ..tiny, board: Board.rectangle(1, 2) },
    Rules { ..tiny, board: Board.parse(". . #") },
    Rules { ..tiny, pieces: 2 },
    Rules { ..tiny, carry_limit: 2 },
    Rules { ..tiny, height_limit: 2 },
    Rules { ..tiny, overflow: :returned },
    Rules { ..tiny, goal: :captures(5) },
  )
  expect Game.new(tiny).solve(7).answer(Game.new(rules)) fails :other_rules
}

// The words that a call fails with.
fn complaint(call: fn() fails TooManyPositions | towers.NotCovered | towers.SetupError) -> Text? {
  call() catch failure { return "{failure}" }
  none
}

test "setting up, solving and looking up say in words why they fail" {
  expect complaint(() => { _ = Game.set_up(tiny, "ww .") })
    == "the tower on a1 is over the height limit"
  expect complaint(() => { _ = Game.set_up(tiny, "w w") })
    == "white has more pieces than the rules give"
  expect complaint(() => { _ = Game.new(tiny).solve(6) })
    == "play can reach more positions than the limit of 6"

  solution = Game.new(tiny).solve(7)
  expect complaint(() => { _ = solution.answer(Game.set_up(tiny, "w b", :black)) })
    == "play can't reach that position from the one that was solved"
  expect complaint(() => { _ = solution.answer(Game.new(Rules { ..tiny, pieces: 2 })) })
    == "the solution is for a game with other rules"
}

test "a game that's over is one position" {
  over = Game.set_up(Rules { ..tiny, goal: :captures(1) }, ". w", each(Player.all), [0, 1])
  solution = over.solve(1)
  expect totals(solution) == (1, 1, 0, 0) and solution.answer(over) == over.judge(0).answer
}

test "where overflow goes can turn a draw into a loss" {
  endless = Game.new(rules_of(Board.rectangle(2, 2), 2, 2, 2, :returned, :last_move))
  drawn = endless.solve(1000)
  expect totals(drawn) == (429, 82, 82, 265)
  expect verdicts(drawn.answer(endless)) == List.filled(4, :draw)
  expect summary(drawn.answer(endless)) == "draw by a1" and drawn.answer(endless).winner() is none
  expect verdicts(endless.judge(9).answer) == List.filled(4, :open)

  finite = Game.new(Rules { ..endless.rules, overflow: :captured })
  lost = finite.solve(1000)
  expect totals(lost) == (629, 312, 317, 0)
  expect verdicts(lost.answer(finite)) == List.filled(4, :loss(8))
  expect lost.answer(finite).winner() == :black

  expect drawn.answer(finite) fails :other_rules
  expect lost.answer(endless) fails :other_rules
}

// The players have to take turns to capture a piece and to place one, until black has none.
test "a win can be longer than any depth" {
  var game = Game.new(Rules { ..tiny, pieces: 300 })
  solution = game.solve(10_000)
  expect summary(solution.answer(game)) == "win in 601 by a1"
  _ = play(edit game, "b1")
  expect summary(solution.answer(game)) == "loss in 600 by a1"
}

const affordable = 400

test "a solution agrees with the plain solver on every position" (seed: u64) {
  set_time_limit(120s)
  var rng = random.new(seed)
  for start in [
    random_game(edit rng, 2).0,
    played_game(edit rng, 1 + rng.below(3), 1 + rng.below(2)),
  ] {
    solution = start.solve(affordable) catch _ { continue }
    positions = solve_fully(start)
    var wins = [0, 0]
    for each in positions {
      answer = solution.answer(each.game)
      expect answer.moves == each.moves and answer.verdict == each.verdict
      if answer.winner() is some(winner) { wins[Int(winner)] += 1 }
    }

    draws = positions.count(each => each.verdict == :draw)
    expect totals(solution) == (positions.size, wins[0], wins[1], draws)
    expect totals(start.solve(positions.size)) == totals(solution)
    expect start.solve(positions.size - 1) fails TooManyPositions { .. }
  }
}
