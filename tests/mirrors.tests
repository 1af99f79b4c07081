// Solving with mirror images counted once. The larger examples are in large/main.stet.
import random
import towers { Board, Game, Rules, TooManyPositions }
import ./helpers { play, rules_of, settled, summary, tiny, totals }
import ./plain_mirrors { plain_images, shared_name }
import ./plain_solver { solve_fully }
import ./random_games { played_game, random_game }

test "mirror images count once toward the limit, but only if that's asked for" {
  game = Game.new(tiny)
  solution = game.solve(4, count_mirrors_once: true)
  expect totals(solution) == (4, 4, 0, 0)
  expect settled(solution.answer(game)) == ["a1: win in 3", "b1: win in 3"]
  expect summary(solution.answer(game)) == "win in 3 by a1"

  limit = each(0, 3)
  expect game.solve(limit, count_mirrors_once: true) fails TooManyPositions { limit }
  expect game.solve(4) fails TooManyPositions { limit: 4 }
  expect game.solve(7, count_mirrors_once: false).position_count() == 7
}

test "a square board's turns and diagonal flips count once too" {
  game = Game.new(rules_of(Board.rectangle(2, 2), 2, 2, 2, :returned, :last_move))
  solution = game.solve(1000, count_mirrors_once: true)
  expect totals(solution) == (74, 13, 13, 48)
  expect settled(solution.answer(game)) == ["a1: draw", "b1: draw", "a2: draw", "b2: draw"]
}

test "moves that mirror each other are all listed, and the first is the best" {
  game = Game.new(rules_of(Board.rectangle(3, 2), 2, 2, 2, :captured, :last_move))
  solution = game.solve(1000, count_mirrors_once: true)
  expect totals(solution) == (613, 304, 303, 6)
  expect summary(solution.answer(game)) == "win in 9 by b1"
  expect settled(solution.answer(game)) == [
    "a1: loss in 10", "b1: win in 9", "c1: loss in 10",
    "a2: loss in 10", "b2: win in 9", "c2: loss in 10",
  ]

  expect game.solve(10_000).position_count() == 2269
}

test "a solution covers the images of what play can reach, and no more" {
  var game = Game.new(tiny)
  _ = play(edit game, "a1")
  solution = game.solve(3, count_mirrors_once: true)
  expect settled(solution.answer(Game.set_up(tiny, "w b"))) == ["a1>: win in 1"]
  expect settled(solution.answer(Game.set_up(tiny, "b w"))) == ["b1<: win in 1"]

  expect solution.answer(Game.new(tiny)) fails :other_position
  expect solution.answer(Game.set_up(tiny, "b w", :black)) fails :other_position
  expect solution.answer(Game.set_up(tiny, ". b")) fails :other_position
  expect solution.answer(Game.new(Rules {
    ..tiny,
    board: Board.rectangle(1, 2),
  })) fails :other_rules
}

// The flip puts both towers on squares, but only the one on a1 can move.
test "a flip that would move a hole isn't a mirror image" {
  lost = each(u32(0), 1)
  rules = Rules { ..tiny, board: Board.parse(". . # ."), pieces: 1 + lost }
  position = Game.set_up(rules, "w . # b", captured: [lost, lost])
  flipped = Game.set_up(rules, "b . # w", captured: [lost, lost])
  alone = position.solve(100, count_mirrors_once: true)
  expect alone.position_count() == 2 and settled(alone.answer(position)) == ["a1>: win in 1"]
  expect alone.answer(flipped) fails :other_position

  // From the empty board, play reaches both, and they have their own verdicts.
  start = Game.set_up(rules, ". . # .", captured: [lost, lost])
  solution = start.solve(100, count_mirrors_once: true)
  expect summary(solution.answer(position)) == "win in 1 by a1>"
  expect summary(solution.answer(flipped)) == "loss in 0"
  expect totals(solution) == totals(start.solve(100))
}

const affordable = 200

// Those of a few random games that have no more positions than that.
fn small_games(edit rng: random.Rng) -> List<Game> {
  games = [random_game(edit rng, 3).0, played_game(edit rng, 1 + rng.below(3), 1 + rng.below(2))]
  games.filter(game => {
    _ = game.solve(affordable) catch _ { return false }
    true
  })
}

test "each image has the answer that it would have without the option" (seed: u64) {
  set_time_limit(120s)
  var rng = random.new(seed)
  for start in small_games(edit rng) {
    solution = start.solve(affordable, count_mirrors_once: true)
    image = rng.choice(plain_images(start)) else panic("it's its own image")
    apart = image.solve(affordable)
    for each in solve_fully(image) {
      answer = solution.answer(each.game)
      expect answer.moves == each.moves and answer == apart.answer(each.game)
    }
  }
}

// Solving from a later position leaves some of the earlier game's positions out.
test "a solution counts and covers just what play can reach, up to mirror images" (seed: u64) {
  set_time_limit(120s)
  var rng = random.new(seed)
  for earlier in small_games(edit rng) {
    positions = solve_fully(earlier)
    start = positions[rng.below(1 + rng.below(positions.size))].game
    solution = start.solve(affordable, count_mirrors_once: true)
    winners = Map.of(solve_fully(start), each => {
      (shared_name(each.game), solution.answer(each.game).winner())
    })

    white = winners.count((_, winner) => winner == :white)
    black = winners.count((_, winner) => winner == :black)
    expect totals(solution) == (winners.size, white, black, winners.size - white - black)
    expect totals(start.solve(winners.size, count_mirrors_once: true)) == totals(solution)
    expect start.solve(winners.size - 1, count_mirrors_once: true) fails TooManyPositions { .. }

    for each in positions {
      if winners.has(shared_name(each.game)) {
        expect solution.answer(each.game).moves == each.moves
      } else {
        expect solution.answer(each.game) fails :other_position
      }
    }
  }
}
