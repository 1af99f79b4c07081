// The search's shortcuts, each against the reason that it's safe.
import random
import /tests/helpers { notched }
import /tests/random_games { played_game, random_game, random_move }

with Work = Unlimited {}

// Whether a move makes a road for the player who makes it.
fn Game.makes_a_road(edit self, move: Move) -> Bool {
  undo = @make(move)
  is_road = @sides.are_joined_by(@tops(undo.mover))
  @unmake(undo)
  is_road
}

fn Game.has_a_road_to_make(edit self) -> Bool { @moves().any(move => @makes_a_road(move)) }

// Road games that aren't over, in which the player to move can't win at once.
fn quiet_road_games(seed: u64) -> List<Game> {
  var rng = random.new(seed), games = List<Game>()
  for start in [
    random_game(edit rng, 4).0,
    played_game(edit rng, 3 + rng.below(4), 2 + rng.below(5)),
  ] {
    var game = copy start
    for _ in 0..4 {
      if game.rules.goal is not :road or game.winner() is not none { break }
      if game.winning_move() is none { games.push(game) }
      _ = game.make(random_move(game, edit rng))
    }
  }

  games
}

// This sees a wrong outlook far more often than a search does, since few threats are wins.
test "a move that the outlook rules out threatens no road" (seed: u64) {
  set_time_limit(120s)
  var games = quiet_road_games(seed)
  for edit game in games {
    outlook = game.outlook()
    for move in game.moves() {
      is_passed = if move.is_placement() {
        board.has(outlook.threatening_placements(), move.square())
      } else {
        game.could_threaten(outlook, move)
      }

      if is_passed { continue }
      var after = copy game
      _ = after.make(move)
      after.turn = game.turn
      expect not after.has_a_road_to_make()
    }
  }
}

test "a move that misses the parries leaves the opponent a win" (seed: u64) {
  set_time_limit(120s)
  var games = quiet_road_games(seed)
  for edit game in games {
    parries = game.parries()
    for move in game.moves() {
      if lands_on(move, parries) { continue }
      undo = game.make(move)
      expect game.winner() == game.turn or game.has_a_road_to_make()
      game.unmake(undo)
    }
  }
}

fn Game.after(self, move: Move) -> Game {
  var next = copy self
  _ = next.make(move) catch _ { panic("{move} was listed") }
  next
}

// Whether two of the player's movable tops share no row or column, so that no move can cover both.
fn Game.is_scattered(self, player: Player) -> Bool {
  tops = List.filled_by(64, square => square).filter(square => board.has(@sources(player), square))
  tops.any(a => tops.any(b => a / 8 != b / 8 and a % 8 != b % 8))
}

// Whether the player to move has the kind of reply that the search counts on when it skips a move.
fn Game.has_safe_reply(self) -> Bool {
  defender = @turn
  steps = @moves().filter(move => move.carried() == 1)
  match @rules.goal {
    :last_move => steps.any(step => @after(step).is_scattered(defender))
    :captures(target) => {
      target - @captured(defender) > min(@rules.carry_limit, @rules.height_limit)
        and steps.any(
          step => @tower(step.target()).is_empty() and @after(step).is_scattered(defender)
        )
    }
    :road => {
      var game = copy self
      can_wait = @moves().any(move => move.is_placement()) and @is_scattered(defender)
      (can_wait and game.threat() is none) or game.winning_move() is not none
    }
  }
}

// Positions under each kind of goal that aren't over, and in which no move wins at once.
fn quiet_games(seed: u64) -> List<Game> {
  var rng = random.new(seed), games = List<Game>()
  for start in [
    random_game(edit rng, 4).0,
    played_game(edit rng, 1 + rng.below(4), 1 + rng.below(4)),
  ] {
    for goal in [rules.Goal.last_move, :road, :captures(2 + rng.below(9))] {
      var game = Game { ..start, rules: Rules { ..start.rules, goal }, is_known_open: false }
      if game.winner() is none and game.winning_move() is none { games.push(game) }
    }
  }

  games
}

// A shortcut that's wrong seldom loses a win, since the defender usually has some other reply. So
// this checks the reason for skipping each move, and not just the search's answer.
fn expect_safe_replies(start: Game) {
  var game = copy start, tried = List<Move>()
  _ = game.first_hopeful_move((edit _, move) => {
    tried.push(move)
    false
  })

  for move in game.moves() {
    after = game.after(move)
    if after.winner() is none and not tried.has(move) { expect after.has_safe_reply() }
  }
}

test "a move that's skipped as no quick win leaves the defender a safe reply" (seed: u64) {
  set_time_limit(120s)
  for game in quiet_games(seed) { expect_safe_replies(game) }
}

test "a spread can take the last square that the defender could wait on" {
  board = Board.parse(". . # . .\n. # # # .\n# # . . #")
  rules = Rules { ..notched, board, goal: :road }
  expect_safe_replies(Game.set_up(rules, "ww . # b w\nb # # # b\n# # b w #"))
}

test "a defender who is sure of a safe move can place a piece, whatever is played" (seed: u64) {
  for game in quiet_games(seed) {
    if game.rules.goal is :last_move or not game.is_opponent_sure_of_a_safe_move() { continue }
    for move in game.moves() {
      expect game.after(move).placements(game.turn.opponent()) != 0
    }
  }
}
