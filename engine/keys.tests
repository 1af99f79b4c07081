import random
import /tests/helpers { notched }
import /tests/plain_mirrors { plain_images }
import /tests/random_games { played_game, random_game, random_move }

fn Game.reloaded_from(self, other: Game) -> Game {
  var key = List<u8>(), loaded = copy other
  @write_key([], edit key)
  loaded.load_key(key)
  loaded
}

test "a key gives back its position, in any game with the same rules" (seed: u64) {
  var rng = random.new(seed)
  (start, _) = random_game(edit rng, 8)
  var game = copy start, stale = Game { ..Game.new(start.rules), is_known_open: true }
  for _ in 0..10 {
    for other in [start, stale] {
      loaded = game.reloaded_from(other)
      expect loaded.is_same_position(game) and loaded.winner() == game.winner()
    }

    if game.winner() is not none { break }
    _ = game.make(random_move(game, edit rng))
  }
}

test "a key holds the largest counts and the tallest towers" {
  rules = Rules { ..notched, pieces: 0xffff_ffff, height_limit: 63 }
  diagram = "# {"b".repeat(63)} {"w".repeat(63)}\n. . ."
  game = Game.set_up(rules, diagram, :black, captured: [0, 0xffff_0000])
  expect game.reloaded_from(Game.new(rules)).is_same_position(game)
}

fn Game.shared_key(self) -> List<u8> {
  var key = List<u8>()
  @write_key(mirror.mirrors_of(@rules.board), edit key)
  key
}

test "a position's mirror images share a key, which gives back one of them" (seed: u64) {
  var rng = random.new(seed)
  side = 1 + rng.below(8)
  for game in [random_game(edit rng, 8).0, played_game(edit rng, side, side)] {
    images = plain_images(game)
    for image in images { expect image.shared_key() == game.shared_key() }

    var loaded = Game.new(game.rules)
    loaded.load_key(game.shared_key())
    expect images.any(image => image.is_same_position(loaded))
  }
}
