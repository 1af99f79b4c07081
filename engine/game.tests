import random
import /tests/plain_mirrors { plain_images }
import /tests/random_games { played_game, random_game, random_move }
import ./board { Board }

with Work = Unlimited {}

const notched = Rules {
  board: Board.parse("# . .\n. . .") catch _ { panic("that's a board") },
  pieces: 5,
  carry_limit: 3,
  height_limit: 3,
  overflow: :captured,
}

test "a new game has all its pieces in hand" {
  game = Game.new(notched)
  expect game.diagram() == "# . .\n. . ." and game.turn == :white
  expect game.empty_squares() == notched.board.squares
  for player in Player.all {
    expect (game.on_board(player), game.in_hand(player), game.captured(player)) == (0, 5, 0)
  }
}

test "a diagram sets up the towers, the bitboards and the hands" {
  game = Game.set_up(notched, "# wwb .\nbw . b", turn: :black, captured: [1, 0])
  expect game.diagram() == "#   wwb .\nbw  .   b" and game.turn == :black
  expect game.tower(board.square_at(1, 1)) == Tower.parse("wwb")
  expect (game.tops(:white), game.tops(:black), game.empty_squares()) == (0x00_01, 0x02_04, 0x04_02)
  expect (game.on_board(:white), game.in_hand(:white), game.captured(:white)) == (3, 1, 1)
  expect (game.on_board(:black), game.in_hand(:black), game.captured(:black)) == (3, 2, 0)
}

test "a diagram that breaks the rules is refused" {
  misshapen = each("", ". . .", "# . .\n. .", "w . .\n. . .", "# . .\n. # .")
  expect Game.set_up(notched, misshapen) fails :wrong_shape
  expect Game.set_up(notched, "# . .\n. x .") fails :not_a_tower("x")
  expect Game.set_up(notched, "# . .\n. wbwb .") fails :too_tall(1)
  expect Game.set_up(notched, "# bbb bbb\n. . .") fails :too_many_pieces(:black)
  expect Game.set_up(notched, "# w .\n. . .", captured: [5, 0]) fails :too_many_pieces(:white)
}

test "a tower that's too tall for a word is too tall" {
  rules = Rules { ..notched, pieces: 100, height_limit: 63 }
  expect Game.set_up(rules, "# . .\n. {"w".repeat(64)} .") fails :too_tall(1)
}

test "a tower of any size is set up, or refused for what's really wrong with it" (seed: u64) {
  var rng = random.new(seed)
  height = 1 + rng.below([8, 128][rng.below(2)])
  rules = Rules { ..notched, pieces: u32(rng.below(height + 1)), height_limit: 1 + rng.below(63) }
  var letters: List<Text> = List.filled_by(height, _ => ["w", "b"][rng.below(2)])
  is_misspelled = rng.below(4) == 0
  if is_misspelled {
    letters.insert(rng.below(letters.size), ["W", ".", "#", "é"][rng.below(4)])
  }

  cell = letters.join("")
  diagram = "# . .\n. {cell} ."
  if is_misspelled {
    expect Game.set_up(rules, diagram) fails :not_a_tower(cell)
  } else if letters.size > rules.height_limit {
    expect Game.set_up(rules, diagram) fails :too_tall(1)
  } else if cell.count("w") > rules.pieces {
    expect Game.set_up(rules, diagram) fails :too_many_pieces(:white)
  } else if cell.count("b") > rules.pieces {
    expect Game.set_up(rules, diagram) fails :too_many_pieces(:black)
  } else {
    expect Game.set_up(rules, diagram).tower(1).text() == cell
  }
}

// Whether a move makes a road for the player who makes it.
fn Game.makes_a_road(edit self, move: Move) -> Bool {
  undo = @make(move)
  is_road = @sides.are_joined_by(@tops(undo.mover))
  @unmake(undo)
  is_road
}

fn Game.has_a_road_to_make(edit self) -> Bool { @moves().any(move => @makes_a_road(move)) }

// Road games that aren't over, in which the player to move can't win at once.
fn quiet_road_games(seed: u64) -> List<Game> {
  var rng = random.new(seed), games = List<Game>()
  for start in [
    random_game(edit rng, 4).0,
    played_game(edit rng, 3 + rng.below(4), 2 + rng.below(5)),
  ] {
    var game = copy start
    for _ in 0..4 {
      if game.rules.goal is not :road or game.winner() is not none { break }
      if game.winning_move() is none { games.push(game) }
      _ = game.make(random_move(game, edit rng))
    }
  }

  games
}

// This sees a wrong outlook far more often than a search does, since few threats are wins.
test "a move that the outlook rules out threatens no road" (seed: u64) {
  set_time_limit(120s)
  var games = quiet_road_games(seed)
  for edit game in games {
    outlook = game.outlook()
    for move in game.moves() {
      is_passed = if move.is_placement() {
        board.has(outlook.threatening_placements(), move.square())
      } else {
        game.could_threaten(outlook, move)
      }

      if is_passed { continue }
      var after = copy game
      _ = after.make(move)
      after.turn = game.turn
      expect not after.has_a_road_to_make()
    }
  }
}

test "a move that misses the parries leaves the opponent a win" (seed: u64) {
  set_time_limit(120s)
  var games = quiet_road_games(seed)
  for edit game in games {
    parries = game.parries()
    for move in game.moves() {
      if lands_on(move, parries) { continue }
      undo = game.make(move)
      expect game.winner() == game.turn or game.has_a_road_to_make()
      game.unmake(undo)
    }
  }
}

fn Game.after(self, move: Move) -> Game {
  var next = copy self
  _ = next.make(move) catch _ { panic("{move} was listed") }
  next
}

// Whether two of the player's movable tops share no row or column, so that no move can cover both.
fn Game.is_scattered(self, player: Player) -> Bool {
  tops = List.filled_by(64, square => square).filter(square => board.has(@sources(player), square))
  tops.any(a => tops.any(b => a / 8 != b / 8 and a % 8 != b % 8))
}

// Whether the player to move has the kind of reply that the search counts on when it skips a move.
fn Game.has_safe_reply(self) -> Bool {
  defender = @turn
  steps = @moves().filter(move => move.carried() == 1)
  match @rules.goal {
    :last_move => steps.any(step => @after(step).is_scattered(defender))
    :captures(target) => {
      target - @captured(defender) > min(@rules.carry_limit, @rules.height_limit)
        and steps.any(
          step => @tower(step.target()).is_empty() and @after(step).is_scattered(defender)
        )
    }
    :road => {
      var game = copy self
      can_wait = @moves().any(move => move.is_placement()) and @is_scattered(defender)
      (can_wait and game.threat() is none) or game.winning_move() is not none
    }
  }
}

// Positions under each kind of goal that aren't over, and in which no move wins at once.
fn quiet_games(seed: u64) -> List<Game> {
  var rng = random.new(seed), games = List<Game>()
  for start in [
    random_game(edit rng, 4).0,
    played_game(edit rng, 1 + rng.below(4), 1 + rng.below(4)),
  ] {
    for goal in [rules.Goal.last_move, :road, :captures(2 + rng.below(9))] {
      var game = Game { ..start, rules: Rules { ..start.rules, goal }, is_known_open: false }
      if game.winner() is none and game.winning_move() is none { games.push(game) }
    }
  }

  games
}

// A shortcut that's wrong seldom loses a win, since the defender usually has some other reply. So
// this checks the reason for skipping each move, and not just the search's answer.
fn expect_safe_replies(start: Game) {
  var game = copy start, tried = List<Move>()
  _ = game.first_hopeful_move((edit _, move) => {
    tried.push(move)
    false
  })

  for move in game.moves() {
    after = game.after(move)
    if after.winner() is none and not tried.has(move) { expect after.has_safe_reply() }
  }
}

test "a move that's skipped as no quick win leaves the defender a safe reply" (seed: u64) {
  set_time_limit(120s)
  for game in quiet_games(seed) { expect_safe_replies(game) }
}

test "a spread can take the last square that the defender could wait on" {
  board = Board.parse(". . # . .\n. # # # .\n# # . . #")
  rules = Rules { ..notched, board, goal: :road }
  expect_safe_replies(Game.set_up(rules, "ww . # b w\nb # # # b\n# # b w #"))
}

test "a defender who is sure of a safe move can place a piece, whatever is played" (seed: u64) {
  for game in quiet_games(seed) {
    if game.rules.goal is :last_move or not game.is_opponent_sure_of_a_safe_move() { continue }
    for move in game.moves() {
      expect game.after(move).placements(game.turn.opponent()) != 0
    }
  }
}

fn Game.reloaded_from(self, other: Game) -> Game {
  var key = List<u8>(), loaded = copy other
  @write_key([], edit key)
  loaded.load_key(key)
  loaded
}

test "a key gives back its position, in any game with the same rules" (seed: u64) {
  var rng = random.new(seed)
  (start, _) = random_game(edit rng, 8)
  var game = copy start, stale = Game { ..Game.new(start.rules), is_known_open: true }
  for _ in 0..10 {
    for other in [start, stale] {
      loaded = game.reloaded_from(other)
      expect loaded.is_same_position(game) and loaded.winner() == game.winner()
    }

    if game.winner() is not none { break }
    _ = game.make(random_move(game, edit rng))
  }
}

test "a key holds the largest counts and the tallest towers" {
  rules = Rules { ..notched, pieces: 0xffff_ffff, height_limit: 63 }
  diagram = "# {"b".repeat(63)} {"w".repeat(63)}\n. . ."
  game = Game.set_up(rules, diagram, :black, captured: [0, 0xffff_0000])
  expect game.reloaded_from(Game.new(rules)).is_same_position(game)
}

fn Game.shared_key(self) -> List<u8> {
  var key = List<u8>()
  @write_key(mirror.mirrors_of(@rules.board), edit key)
  key
}

test "a position's mirror images share a key, which gives back one of them" (seed: u64) {
  var rng = random.new(seed)
  side = 1 + rng.below(8)
  for game in [random_game(edit rng, 8).0, played_game(edit rng, side, side)] {
    images = plain_images(game)
    for image in images { expect image.shared_key() == game.shared_key() }

    var loaded = Game.new(game.rules)
    loaded.load_key(game.shared_key())
    expect images.any(image => image.is_same_position(loaded))
  }
}
