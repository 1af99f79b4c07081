// The ends of the ranges, which random games seldom reach.
import random
import towers { Board, Game, Rules, Undo }
import ./helpers { counts, play, row_rules }
import ./random_games { random_move }

test "a search can go to its full depth in a game that never ends" {
  rules = Rules { ..row_rules(5), board: Board.parse(". . # . ."), pieces: 1 }
  expect Game.set_up(rules, "w . # b .").forced_win(255) is none
}

test "judging can go to its full depth in a game that never ends" {
  rules = Rules { ..row_rules(5), board: Board.parse(". . # . ."), pieces: 1 }
  judgment = Game.set_up(rules, "w . # b .").judge(255)
  expect judgment.depth == 255 and judgment.answer.verdict == :open
}

test "pieces return to the largest hand" {
  rules = Rules { ..row_rules(2), pieces: 0xffff_ffff, height_limit: 1, overflow: :returned }
  var game = Game.set_up(rules, "w b")
  _ = play(edit game, "a1>")
  expect counts(game, :black) == (0, 0xffff_ffff, 0)
}

test "with no pieces, white has lost" {
  expect Game.new(Rules { ..row_rules(1), pieces: 0 }).winner() == :black
}

test "a long game on the largest board unwinds to its start" {
  set_time_limit(120s)
  rules = Rules {
    board: Board.rectangle(8, 8),
    pieces: 500,
    carry_limit: 8,
    height_limit: 9,
    overflow: :returned,
  }

  var game = Game.new(rules), undos = List<Undo>(), rng = random.new(7)
  for _ in 0..5000 { undos.push(game.make(random_move(game, edit rng))) }
  for undo in reverse undos { game.unmake(undo) }
  expect game.is_same_position(Game.new(rules))
}
