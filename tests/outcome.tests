import towers { Board, Game, Rules }
import ./helpers { play, row_rules }

const roads = Rules { ..row_rules(3), board: Board.rectangle(3, 3), goal: :road }

test "a player who can't move has lost" {
  var game = Game.set_up(Rules { ..row_rules(3), pieces: 1 }, "w b .")
  expect game.winner() is none
  _ = play(edit game, "a1>")
  expect game.winner() == :white and game.move_count() == 0
}

test "a tower with nowhere to go isn't a move" {
  rules = Rules { ..row_rules(4), board: Board.parse(". # . ."), pieces: 1 }
  expect Game.set_up(rules, "w # b .").winner() == :black
}

test "a road can bend, but not cut a corner or run under another top" {
  expect Game.set_up(roads, "w w .\n. w w\n. . .").winner() == :white
  expect Game.set_up(roads, "b . .\nb wb .\n. b .").winner() == :black
  expect Game.set_up(roads, "w . .\n. w .\n. . w").winner() is none
  expect Game.set_up(roads, "w wb w\n. . .\n. . .").winner() is none
}

test "a road doesn't wrap around the edge of a wide board" {
  wide = Rules { ..roads, board: Board.rectangle(8, 3) }
  diagram = "w . . . . . . .\nw . . . . . . .\n. . . . . . . w"
  expect Game.set_up(wide, diagram).winner() is none
}

test "on a single row, a road has to run its length" {
  rules = Rules { ..row_rules(3), goal: :road }
  expect Game.set_up(rules, "w w .").winner() is none
  expect Game.set_up(rules, "w w w").winner() == :white
}

test "a won game has no moves until the winning one is taken back" {
  var game = Game.set_up(roads, "w w .\n. . .\nb b .")
  undo = play(edit game, "c3")
  expect game.winner() == :white and game.moves().count() == 0 and game.move_count() == 0
  expect play(edit game, "c1") fails :game_is_over
  game.unmake(undo)
  expect game.winner() is none and game.move_count() > 0
}

test "uncovering the opponent's road loses, unless the move makes a road too" {
  start = Game.set_up(roads, ". . .\nb bw b\nw . w")
  var careless = copy start, double = copy start
  _ = play(edit careless, "b2+")
  _ = play(edit double, "b2-")
  expect careless.winner() == :black and double.winner() == :white
}

test "captures count against a piece's owner, whoever made the move" {
  start = Game.set_up(Rules { ..row_rules(3), height_limit: 2, goal: :captures(1) }, "bw w wb")
  var left = copy start, right = copy start
  _ = play(edit left, "b1<")
  _ = play(edit right, "b1>")
  expect left.winner() == :white and right.winner() == :black
}
