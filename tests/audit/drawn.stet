// Positions from random games, taken from where a forced win is likely.
import random
import towers { Board, Game, Goal, Overflow, Rules }

const max_game_plies = 300

pub type GoalKind = last_move | road | captures

// The limits are mostly small, since then towers overflow and hands run out.
fn random_rules(edit rng: random.Rng, columns: Int, rows: Int, kind: GoalKind) -> Rules {
  var drawing = ""
  hole_chance = [0, 0, 15][rng.below(3)]
  for row in 0..rows {
    for column in 0..columns {
      drawing.add(if row + column > 0 and rng.below(100) < hole_chance { "# " } else { ". " })
    }

    drawing.add("\n")
  }

  goal: Goal = match kind {
    :last_move => :last_move
    :road => :road
    :captures => :captures(1 + rng.below(6))
  }

  Rules {
    board: Board.parse(drawing) catch _ { panic("it has a square") },
    pieces: u32(2 + rng.below([4, columns + rows, columns * rows][rng.below(3)])),
    carry_limit: 1 + rng.below([2, 4, 8][rng.below(3)]),
    height_limit: 1 + rng.below([2, 4, 12][rng.below(3)]),
    overflow: if kind == :captures { :captured } else { Overflow.all[rng.below(2)] },
    goal,
  }
}

// In half of these, one player has already lost all but a few pieces, and so has few defenses.
fn random_start(edit rng: random.Rng, rules: Rules) -> Game {
  start = Game.new(rules)
  if rules.goal is :captures(_) or rng.below(2) == 0 { return start }

  var captured = [u32(0); 2]
  captured[rng.below(2)] = u32(max(0, Int(rules.pieces) - 2 - rng.below(2)))
  Game.set_up(rules, start.diagram(), :white, captured) catch _ { panic("the board is empty") }
}

// Returns each position of a random game, but not the one that ends it.
pub fn random_play(edit rng: random.Rng, columns: Int, rows: Int, kind: GoalKind) -> List<Game> {
  rules = random_rules(edit rng, columns, rows, kind)
  var game = random_start(edit rng, rules), positions = List<Game>()
  while game.winner() is none and positions.size < max_game_plies {
    positions.push(game)
    move = game.moves().get(rng.below(game.move_count())) else panic("it was counted")
    _ = game.make(move) catch _ { panic("{move} was listed") }
  }

  positions
}

// Whether the player to move has only moves that lose at once, which is how an even win ends.
pub fn is_trapped(game: Game) -> Bool {
  var tried = copy game
  game.moves().all(move => {
    undo = tried.make(move) catch _ { panic("{move} was listed") }
    has_lost = tried.winner() == game.turn.opponent()
    tried.unmake(undo)
    has_lost
  })
}
