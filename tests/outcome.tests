import towers { Board, Game, Player, Rules }
import ./helpers { game_of, move_named, play, roads, row_rules, rules_of, summary }

test "a player who can't move has lost" {
  var game = Game.set_up(Rules { ..row_rules(3), pieces: 1 }, "w b .")
  expect game.winner() is none
  _ = play(edit game, "a1>")
  expect game.winner() == :white and game.move_count() == 0
}

test "a tower with nowhere to go isn't a move" {
  rules = Rules { ..row_rules(4), board: Board.parse(". # . ."), pieces: 1 }
  expect Game.set_up(rules, "w # b .").winner() == :black
}

test "a road can bend, but not cut a corner or run under another top" {
  expect Game.set_up(roads, "w w .\n. w w\n. . .").winner() == :white
  expect Game.set_up(roads, "b . .\nb wb .\n. b .").winner() == :black
  expect Game.set_up(roads, "w . .\n. w .\n. . w").winner() is none
  expect Game.set_up(roads, "w wb w\n. . .\n. . .").winner() is none
}

test "a road doesn't wrap around the edge of a wide board" {
  wide = Rules { ..roads, board: Board.rectangle(8, 3) }
  diagram = "w . . . . . . .\nw . . . . . . .\n. . . . . . . w"
  expect Game.set_up(wide, diagram).winner() is none
}

test "on a single row, a road has to run its length" {
  rules = Rules { ..row_rules(3), goal: :road }
  expect Game.set_up(rules, "w w .").winner() is none
  expect Game.set_up(rules, "w w w").winner() == :white
}

test "a won game has no moves until the winning one is taken back" {
  var game = Game.set_up(roads, "w w .\n. . .\nb b .")
  undo = play(edit game, "c3")
  expect game.winner() == :white and game.moves().count() == 0 and game.move_count() == 0
  expect play(edit game, "c1") fails :game_is_over
  game.unmake(undo)
  expect game.winner() is none and game.move_count() > 0
}

test "uncovering the opponent's road loses, unless the move makes a road too" {
  start = Game.set_up(roads, ". . .\nb bw b\nw . w")
  var careless = copy start, double = copy start
  _ = play(edit careless, "b2+")
  _ = play(edit double, "b2-")
  expect careless.winner() == :black and double.winner() == :white
}

test "captures count against a piece's owner, whoever made the move" {
  start = Game.set_up(Rules { ..row_rules(3), height_limit: 2, goal: :captures(1) }, "bw w wb")
  var left = copy start, right = copy start
  _ = play(edit left, "b1<")
  _ = play(edit right, "b1>")
  expect left.winner() == :white and right.winner() == :black
}

test "where both roads are set up, the player who isn't to move has won" {
  rules = rules_of(Board.rectangle(3, 3), 6, 3, 3, :captured, :road)
  turn = each(Player.all)
  expect Game.set_up(rules, "w w w\n. . .\nb b b", turn).winner() == turn.opponent()
}

test "a goal of captures can be set up as reached, even where overflow is returned" {
  game = Game.set_up(
    rules_of(Board.rectangle(3, 1), 3, 3, 3, :returned, :captures(2)),
    "w b .",
    captured: [0, 2],
  )
  expect game.winner() == :white and game.moves().list().is_empty()
  expect game.refusal(move_named("c1"))?.text() == "a player has already reached the goal"

  judgment = game.judge(3)
  expect (summary(judgment.answer), judgment.depth, judgment.steps) == ("win in 0", 3, 0)
}

test "a player who has lost by having no move is still told what's wrong with each" {
  game = Game.set_up(
    rules_of(Board.rectangle(3, 1), 1, 1, 1, :captured, :last_move),
    "b . .",
    captured: [1, 0],
  )
  expect game.winner() == :black
  for (name, reason) in [
    ("b1", "the player has no pieces in hand"),
    ("a1>", "only the owner of a tower's top piece can spread it"),
    ("d1", "that goes over an edge or into a hole"),
  ] {
    expect game.refusal(move_named(name))?.text() == reason
  }
}

test "a road can't end on a side that's all holes" {
  game = game_of(". . # / w w #", 6, 3, 3, :captured, :road)
  expect game.winner() is none
  expect game.moves().map(move => move.text()) == ["a2", "b2", "a1+", "a1>", "b1+", "b1<"]
  expect game.forced_win(3) == towers.ForcedWin { move: move_named("a2"), plies: 1 }
}
