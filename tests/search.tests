import random
import towers { Game, Player, Rules }
import ./helpers { game_of, roads, row_rules }
import ./plain_model { Model }
import ./plain_search { plain_forced_win, plain_winning_line }
import ./random_games { move_for, played_game, random_game, random_move }

fn line_of(game: Game, max_plies: u8) -> Text? {
  (try game.winning_line(max_plies)).map(move => move.text()).join(" ")
}

test "a buried piece can be part of a win" {
  expect line_of(Game.set_up(roads, ". . .\nwww b b\n. . ."), 5) == "2a2>11"
  expect line_of(Game.set_up(roads, ". . .\nwbw b b\n. . ."), 1) is none
}

test "a win can come from leaving the opponent only moves that lose" {
  rules = Rules { ..row_rules(3), pieces: 3, height_limit: 2, goal: :captures(2) }
  game = Game.set_up(rules, "wb . w", turn: :black, captured: [1, 1])
  expect game.forced_win(1) is none
  expect line_of(game, 9) == "2a1> c1<"
}

test "there's no win in no moves, or in a game that's over" {
  expect Game.set_up(roads, "w w .\n. . .\n. . .").forced_win(0) is none
  expect Game.set_up(roads, "w w w\n. . .\n. . .", each(Player.all)).forced_win(255) is none
}

// The first move of a win within three plies, on which the plain search has to agree.
fn quick_win(game: Game) -> Text? {
  expect game.forced_win(3) == plain_forced_win(game, 3)
  (try game.forced_win(3)).move.text()
}

test "a move can threaten a road by returning a piece to an empty hand" {
  expect quick_win(game_of(". b w w/w . b w/w b . ./w . b w", 7, 1, 1, :returned, :road)) == "c4>"
}

// Random games seldom reach these, and each is missed if one part of the outlook is left out.
test "a threat can be any pair of moves that makes a road" {
  // The piece that's placed or moved then steps again.
  expect quick_win(game_of("bw wb w/. . ./b # b", 7, 1, 2, :returned, :road)) == "b2"
  expect quick_win(game_of("w . . ./. . w b/w . b w", 4, 2, 1, :returned, :road)) == "c2<"

  // A top piece rides on the opponent's to a square that's further off.
  expect quick_win(game_of("wwb . bw/. . ./w . b", 8, 2, 51, :captured, :road)) == "a2"

  // A long spread is one end of the road, or the other.
  expect quick_win(game_of(". b bb ./bw . . #/bb w . ./# . w #", 6, 8, 2, :returned, :road, :black))
    == "2a2+11"
  expect quick_win(game_of("b bb . w/. ww . b/bw . w #/w b . #", 17, 3, 3, :captured, :road))
    == "2b3>11"

  // The pieces that the first move leaves behind finish it.
  wide = ". bbbbwb b bwb b b . b/w . wwb . bw w . ww/b w w bw b bbww . b/b b w wb w w wb b"
  expect quick_win(game_of(wide, 30, 2, 20, :returned, :road, :black)) == "2b4>"
}

test "a placement can take the last square that the defender could wait on" {
  expect quick_win(game_of("bwbwb wb #/wb . bw/# w #", 14, 1, 17, :captured, :road)) == "b2"
}

// The definition of a forced win, on the model.
fn can_force(model: Model, attacker: Player, plies: Int) -> Bool {
  if model.winner() is some(winner) { return winner == attacker }
  if plies == 0 { return false }
  if model.turn == attacker {
    model.actions().any(action => can_force(model.after(action), attacker, plies - 1))
  } else {
    model.actions().all(action => can_force(model.after(action), attacker, plies - 1))
  }
}

fn expect_same_win(game: Game, model: Model, max_plies: u8) {
  quickest = List.filled_by(max_plies + 1, n => n).find_where(n => can_force(model, model.turn, n))
  win = game.forced_win(max_plies) else {
    expect quickest is none or model.winner() is not none
    return
  }

  expect quickest == Int(win.plies)
  action =
    model.actions().first_where(each => move_for(each) == win.move) else panic("it's illegal")
  expect can_force(model.after(action), model.turn, win.plies - 1)

  line = game.winning_line(max_plies) else panic("there's a win")
  var played = copy game
  for move in line { _ = played.make(move) }
  expect line.size == win.plies and played.winner() == game.turn
}

// Each setting is the longest side of the board, and a depth that the model can manage there.
test "the search finds just the wins that the model can force" (seed: u64) {
  set_time_limit(120s)
  var rng = random.new(seed)
  for (max_side, max_plies) in [(2, u8(6)), (3, 3), (4, 2), (6, 1)] {
    (game, model) = random_game(edit rng, max_side)
    expect_same_win(game, model, max_plies)
  }
}

// Tries every move, with none of the search's shortcuts. It's far quicker than the model.
fn plain_win(edit game: Game, attacker: Player, plies: Int) -> Bool {
  if game.winner() is some(winner) { return winner == attacker }
  if plies == 0 { return false }

  is_attacking = game.turn == attacker
  for move in game.moves() {
    undo = game.make(move)
    wins = plain_win(edit game, attacker, plies - 1)
    game.unmake(undo)
    if wins == is_attacking { return wins }
  }

  not is_attacking
}

test "the shortcuts lose no win, at any point in a game" (seed: u64) {
  set_time_limit(120s)
  var rng = random.new(seed)
  for (max_side, max_plies) in [(3, u8(4)), (4, 3), (8, 1)] {
    var (game, _) = random_game(edit rng, max_side)
    for _ in 0..10 {
      if game.winner() is not none { break }
      attacker = game.turn
      win = game.forced_win(max_plies)
      if win is some(found) { expect plain_win(edit game, attacker, found.plies) }
      too_few = if win is some(found) { found.plies - 1 } else { max_plies }
      expect not plain_win(edit game, attacker, too_few)
      _ = game.make(random_move(game, edit rng))
    }
  }
}

test "the search picks the plain search's move and line" (seed: u64) {
  set_time_limit(120s)
  var rng = random.new(seed)
  for (max_side, max_plies) in [(2, u8(7)), (3, 4), (4, 3), (8, 1)] {
    (game, _) = random_game(edit rng, max_side)
    expect game.forced_win(max_plies) == plain_forced_win(game, max_plies)
    expect game.winning_line(max_plies) == plain_winning_line(game, max_plies)
  }
}

test "a win at once is the first listed move that wins, at any point in a game" (seed: u64) {
  set_time_limit(120s)
  var rng = random.new(seed)
  var (game, _) = random_game(edit rng, 8)
  for _ in 0..30 {
    expect game.forced_win(1) == plain_forced_win(game, 1)
    if game.winner() is not none { break }
    _ = game.make(random_move(game, edit rng))
  }
}

// Each setting is a board's columns and rows, and a depth that the plain search can manage there.
test "the search agrees with the plain one in the middle of a game" (seed: u64) {
  set_time_limit(120s)
  var rng = random.new(seed)
  for (columns, rows, max_plies) in [(3, 2, u8(7)), (3, 3, 5), (4, 4, 4), (5, 5, 3), (8, 3, 3)] {
    game = played_game(edit rng, columns, rows)
    expect game.forced_win(max_plies) == plain_forced_win(game, max_plies)
  }
}
