import random
import towers { Board, ForcedWin, Game, Judgment }
import ./helpers { play, rules_of, settled, summary }
import ./plain_judge { plain_verdicts }
import ./random_games { played_game, random_game }

fn buried_road() -> Game {
  Game.set_up(rules_of(Board.rectangle(3, 3), 6, 3, 3, :captured, :road), ". . .\nwww b .\n. . b")
}

fn risky_road() -> Game {
  rules = rules_of(Board.rectangle(3, 3), 4, 2, 2, :captured, :road)
  Game.set_up(rules, "b bw wb\n. . .\n. . w", captured: [1, 1])
}

test "every win within the depth is found, and the quickest is the best" {
  deep = buried_road().judge(5)
  expect deep.depth == 5 and deep.answer.moves.size == 18
  expect summary(deep.answer) == "win in 1 by 2a2>11" and deep.answer.winner() == :white
  expect settled(deep.answer) == [
    "2a2+: win in 5",
    "3a2+: win in 3",
    "2a2>: win in 3",
    "2a2>11: win in 1",
    "2a2-: win in 5",
    "3a2-: win in 3",
  ]

  expect settled(buried_road().judge(2).answer) == ["2a2>11: win in 1"]
}

test "losses are found too, and an open move is better" {
  deep = risky_road().judge(4).answer
  expect deep.moves.size == 9 and summary(deep) == "win in 3 by 2b3<"
  expect settled(deep) == ["b3-: loss in 1", "2b3-11: loss in 2", "2b3<: win in 3"]

  shallow = risky_road().judge(2).answer
  expect settled(shallow) == ["b3-: loss in 1", "2b3-11: loss in 2"]
  expect summary(shallow) == "open by c1+" and shallow.winner() is none
}

test "a puzzle's verdicts take a fixed number of steps at each depth" {
  expect [u8(1), 2, 3, 4, 7].map(plies => risky_road().judge(plies).steps)
    == [17, 75, 452, 1291, 19_326]

  answer = risky_road().judge(7).answer
  expect answer.moves.size == 9
    and settled(answer) == [
      "c1+: loss in 6",
      "c1<: loss in 6",
      "2b3>: win in 7",
      "b3-: loss in 1",
      "2b3-11: loss in 2",
      "2b3<: win in 3",
    ]
}

test "a game to the last move is judged in a fixed number of steps" {
  game = Game.new(rules_of(Board.rectangle(3, 2), 2, 2, 2, :captured, :last_move))
  (nine, ten) = (game.judge(9), game.judge(10))
  expect (nine.steps, ten.steps) == (64_281, 88_524)
  expect nine.answer.moves.size == 6 and settled(nine.answer) == ["b1: win in 9", "b2: win in 9"]
  expect settled(ten.answer) == [
    "a1: loss in 10", "b1: win in 9", "c1: loss in 10",
    "a2: loss in 10", "b2: win in 9", "c2: loss in 10",
  ]
}

test "a game of captures is judged in a fixed number of steps" {
  judgment = Game.new(rules_of(Board.rectangle(3, 3), 3, 2, 2, :captured, :captures(2))).judge(7)
  expect judgment.steps == 46_385
  expect judgment.answer.moves.size == 9 and settled(judgment.answer).is_empty()
}

test "a game that's over has its winner, 0 plies and no moves" {
  var game = risky_road()
  _ = play(edit game, "b3-")
  answer = game.judge(each(u8(0), 4, 255), max_steps: each(0, 100)).answer
  expect answer.winner() == :black and summary(answer) == "win in 0" and answer.moves.is_empty()
}

test "at depth 0 every move is open" {
  answer = buried_road().judge(0).answer
  expect answer.moves.size == 18 and settled(answer).is_empty() and summary(answer) == "open by a1"
}

fn expect_plain_verdicts(game: Game, max_plies: u8) {
  answer = game.judge(max_plies).answer
  expect answer.moves == plain_verdicts(game, max_plies)

  win = if answer.verdict is :win(plies) and answer.best is some(move) {
    ForcedWin { move, plies: u8(plies) }
  } else {
    none
  }

  expect win == game.forced_win(max_plies)
}

// Each setting is the longest side of the board, and a depth that trying every move can manage.
test "judging agrees with trying every move, and with the forced win" (seed: u64) {
  set_time_limit(120s)
  var rng = random.new(seed)
  for (max_side, max_plies) in [(2, u8(5)), (3, 3), (4, 2), (8, 1)] {
    expect_plain_verdicts(random_game(edit rng, max_side).0, max_plies)
  }

  for (columns, rows, max_plies) in [(2, 2, u8(8)), (3, 2, 6), (3, 3, 4), (4, 4, 3)] {
    expect_plain_verdicts(played_game(edit rng, columns, rows), max_plies)
  }
}

test "a limit on the work stops a search that would never end" {
  set_time_limit(120s)
  game = Game.new(rules_of(Board.rectangle(8, 8), 50, 8, 12, :returned, :road))
  judgment = game.judge(255, max_steps: 1_000_000)
  expect judgment.answer.moves.size == 64 and settled(judgment.answer).is_empty()
  expect 2 <= judgment.depth <= 10 and judgment.steps <= 1_000_000
  expect game.judge(255, max_steps: 1_000_000) == judgment

  idle = game.judge(255, max_steps: 0)
  expect (idle.depth, idle.steps) == (0, 0) and idle.answer == judgment.answer
}

test "once every move is settled, greater depths take no work" {
  game = Game.new(rules_of(Board.rectangle(2, 1), 1, 1, 1, :captured, :last_move))
  steps = game.judge(3).steps
  deepest = game.judge(255, max_steps: steps)
  expect (deepest.depth, deepest.steps) == (255, steps)
  expect settled(deepest.answer) == ["a1: win in 3", "b1: win in 3"]
}

// A limit finishes just the depths that take no more steps than that on their own.
fn expect_finished_depth(game: Game, by_depth: [Judgment], max_steps: Int) {
  expected = by_depth.last_where(each => each.steps <= max_steps) else panic("depth 0 is free")
  judgment = game.judge(u8(by_depth.size - 1), max_steps)
  expect judgment.depth == expected.depth and judgment.answer == expected.answer
  expect expected.steps <= judgment.steps <= max_steps
}

test "the work can run out at any step" {
  set_time_limit(120s)
  game = each(buried_road(), risky_road())
  by_depth = List.filled_by(4, plies => game.judge(u8(plies)))
  for max_steps in 0..=by_depth[3].steps { expect_finished_depth(game, by_depth, max_steps) }
}

test "when the work runs out, the answer is that of the last depth to finish" (seed: u64) {
  set_time_limit(120s)
  var rng = random.new(seed)
  for (columns, rows, max_plies) in [(2, 2, 9), (3, 3, 4)] {
    game = played_game(edit rng, columns, rows)
    by_depth = List.filled_by(max_plies + 1, plies => game.judge(u8(plies)))
    needed = by_depth[rng.below(by_depth.size)].steps
    for max_steps in [needed, max(needed - 1, 0), rng.below(needed + 1), Int.max_value()] {
      expect_finished_depth(game, by_depth, max_steps)
    }
  }
}
