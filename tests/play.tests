import towers { Board, Game, Rules }
import ./helpers { counts, play, row_rules, sketch }

test "a placement takes a piece from the hand, and passes the turn" {
  var game = Game.new(row_rules(3))
  _ = play(edit game, "b1")
  expect sketch(game) == ". w ." and game.turn == :black and game.tops(:white) == 0b010
  expect counts(game, :white) == (1, 9, 0) and counts(game, :black) == (0, 10, 0)
}

test "a spread drops its lowest pieces first, and uncovers what was buried" {
  var game = Game.set_up(row_rules(4), "bwbw b . .")
  _ = play(edit game, "3a1>21")
  expect sketch(game) == "b bwb w ."
  expect game.tops(:white) == 0b0100 and game.tops(:black) == 0b0011
}

test "overflow comes off the bottom, and is captured whoever owns it" {
  var game = Game.set_up(row_rules(3), "wbw bwwb wbbb")
  _ = play(edit game, "3a1>21")
  expect sketch(game) == ". wbwb bbbw"
  expect counts(game, :white) == (3, 5, 2) and counts(game, :black) == (5, 4, 1)
}

test "returned overflow goes to its owner's hand" {
  var game = Game.set_up(Rules { ..row_rules(3), overflow: :returned }, "wbw bwwb wbbb")
  _ = play(edit game, "3a1>21")
  expect sketch(game) == ". wbwb bbbw"
  expect counts(game, :white) == (3, 7, 0) and counts(game, :black) == (5, 5, 0)
}

test "eight pieces can land on a tower that fills its word" {
  rules = Rules { ..row_rules(2), pieces: 100, carry_limit: 8, height_limit: 63 }
  start = Game.set_up(rules, "bwbwbbww bbw{"b".repeat(60)}")
  var game = copy start
  undo = play(edit game, "8a1>")
  expect sketch(game) == ". {"b".repeat(55)}bwbwbbww"
  expect game.captured(:white) == 1 and game.captured(:black) == 7
  game.unmake(undo)
  expect game.is_same_position(start)
}

test "a spread can overflow on all seven squares, and be taken back" {
  rules = Rules { ..row_rules(8), pieces: 100, carry_limit: 8, height_limit: 8 }
  start = Game.set_up(rules, "bwbbwwbw {"wbbwbwwb bwwbwbbw ".repeat(3)} wwbwbwbb")
  var game = copy start
  undo = play(edit game, each("8a1>2111111", "8a1>1111112"))
  expect game.captured(:white) + game.captured(:black) == 8
  game.unmake(undo)
  expect game.is_same_position(start)
}

test "an illegal move says why, and changes nothing" {
  rules = Rules { ..row_rules(5), board: Board.parse(". . . # ."), pieces: 4, carry_limit: 2 }
  start = Game.set_up(rules, "bww b w # .", captured: [1, 0])
  var game = copy start
  expect play(edit game, each("d1", "a2", "a1<", "a1+", "c1>", "d1<")) fails :off_board
  expect play(edit game, "e1") fails :hand_is_empty
  expect play(edit game, "b1>") fails :not_own_tower
  expect play(edit game, "3a1>") fails :over_carry_limit
  expect play(edit game, "2c1<") fails :tower_too_short
  expect game.is_same_position(start)

  _ = play(edit game, "a1>")
  expect play(edit game, "b1") fails :square_is_taken
}

test "two orders of moves can reach the same position" {
  var game = Game.new(row_rules(3)), other = Game.new(row_rules(3))
  for name in ["a1", "b1", "c1"] { _ = play(edit game, name) }
  for name in ["c1", "b1"] { _ = play(edit other, name) }
  expect not game.is_same_position(other)
  _ = play(edit other, "a1")
  expect game.is_same_position(other)
}
