import random
import /tests/helpers { notched }

test "a new game has all its pieces in hand" {
  game = Game.new(notched)
  expect game.diagram() == "# . .\n. . ." and game.turn == :white
  expect game.empty_squares() == notched.board.squares
  for player in Player.all {
    expect (game.on_board(player), game.in_hand(player), game.captured(player)) == (0, 5, 0)
  }
}

test "a diagram sets up the towers, the bitboards and the hands" {
  game = Game.set_up(notched, "# wwb .\nbw . b", turn: :black, captured: [1, 0])
  expect game.diagram() == "#   wwb .\nbw  .   b" and game.turn == :black
  expect game.tower(board.square_at(1, 1)) == Tower.parse("wwb")
  expect (game.tops(:white), game.tops(:black), game.empty_squares()) == (0x00_01, 0x02_04, 0x04_02)
  expect (game.on_board(:white), game.in_hand(:white), game.captured(:white)) == (3, 1, 1)
  expect (game.on_board(:black), game.in_hand(:black), game.captured(:black)) == (3, 2, 0)
}

test "a diagram that breaks the rules is refused" {
  misshapen = each("", ". . .", "# . .\n. .", "w . .\n. . .", "# . .\n. # .")
  expect Game.set_up(notched, misshapen) fails :wrong_shape
  expect Game.set_up(notched, "# . .\n. x .") fails :not_a_tower("x")
  expect Game.set_up(notched, "# . .\n. wbwb .") fails :too_tall(1)
  expect Game.set_up(notched, "# bbb bbb\n. . .") fails :too_many_pieces(:black)
  expect Game.set_up(notched, "# w .\n. . .", captured: [5, 0]) fails :too_many_pieces(:white)
}

test "a tower that's too tall for a word is too tall" {
  rules = Rules { ..notched, pieces: 100, height_limit: 63 }
  expect Game.set_up(rules, "# . .\n. {"w".repeat(64)} .") fails :too_tall(1)
}

test "a tower of any size is set up, or refused for what's really wrong with it" (seed: u64) {
  var rng = random.new(seed)
  height = 1 + rng.below([8, 128][rng.below(2)])
  rules = Rules { ..notched, pieces: u32(rng.below(height + 1)), height_limit: 1 + rng.below(63) }
  var letters: List<Text> = List.filled_by(height, _ => ["w", "b"][rng.below(2)])
  is_misspelled = rng.below(4) == 0
  if is_misspelled {
    letters.insert(rng.below(letters.size), ["W", ".", "#", "é"][rng.below(4)])
  }

  cell = letters.join("")
  diagram = "# . .\n. {cell} ."
  if is_misspelled {
    expect Game.set_up(rules, diagram) fails :not_a_tower(cell)
  } else if letters.size > rules.height_limit {
    expect Game.set_up(rules, diagram) fails :too_tall(1)
  } else if cell.count("w") > rules.pieces {
    expect Game.set_up(rules, diagram) fails :too_many_pieces(:white)
  } else if cell.count("b") > rules.pieces {
    expect Game.set_up(rules, diagram) fails :too_many_pieces(:black)
  } else {
    expect Game.set_up(rules, diagram).tower(1).text() == cell
  }
}
