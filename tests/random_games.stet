// Random games of every kind. `random_game` sets up any position, in the package and in the model.
// `played_game` and `random_play` reach theirs by random moves, so that forced wins are likely.
import random
import towers { Board, Game, Goal, Move, Overflow, Player, Rules }
import ./plain_model { Action, Model, Spot }

// Picks any legal move, in a game that isn't over.
pub inline fn random_move(game: Game, edit rng: random.Rng) -> Move {
  game.moves().get(rng.below(game.move_count())) else panic("it was counted")
}

// Makes a random move, unless that one would end the game.
pub fn play_on(edit game: Game, edit rng: random.Rng) {
  undo = game.make(random_move(game, edit rng))
  if game.winner() is not none { game.unmake(undo) }
}

// Everything comes from the seed, so that large boards and limits are as likely as small ones.
pub fn random_game(edit rng: random.Rng, max_side: Int) -> (Game, Model) {
  var model = random_model(edit rng, 1 + rng.below(max_side), 1 + rng.below(max_side))

  // The player who has more on the board is left with few pieces in hand, or none.
  used = Player.all.map(player => on_board(model, player) + model.captured[player])
  pieces = max(used[0], used[1]) + rng.below(4)
  for index, player in Player.all { model.hands[player] = pieces - used[index] }

  rules = Rules {
    board: Board.parse(drawing(model, _ => ".")),
    pieces: u32(pieces),
    carry_limit: model.carry_limit,
    height_limit: model.height_limit,
    overflow: model.overflow,
    goal: model.goal,
  }

  captured = [u32(model.captured[:white]), u32(model.captured[:black])]
  (Game.set_up(rules, drawing(model, letters), model.turn, captured), model)
}

// A position that random play reaches under small limits, where deeper wins are common and the
// players may have any number of pieces left in hand. The game isn't over, unless it starts that
// way.
pub fn played_game(edit rng: random.Rng, columns: Int, rows: Int) -> Game {
  model = random_model(edit rng, columns, rows)
  rules = Rules {
    board: Board.parse(drawing(model, _ => ".")),
    pieces: u32(2 + rng.below(columns * rows)),
    carry_limit: 1 + rng.below(4),
    height_limit: 1 + rng.below(4),
    overflow: model.overflow,
    goal: model.goal,
  }

  var game = Game.new(rules)
  for _ in 0..rng.below(4 * columns * rows) {
    if game.winner() is not none { break }
    play_on(edit game, edit rng)
  }

  game
}

fn random_model(edit rng: random.Rng, columns: Int, rows: Int) -> Model {
  height_limit = [1, 2, 3, 5, 9, 63, 1 + rng.below(63)][rng.below(7)]
  hole_chance = [0, 0, 20][rng.below(3)]
  tower_chance = rng.below(101)

  var stacks = Map<Spot, List<Player>>()
  for row in 0..rows {
    for column in 0..columns {
      if rng.below(100) < hole_chance { continue }
      height = if rng.below(100) < tower_chance { 1 + rng.below(2 * height_limit) } else { 0 }
      stacks[(column, row)] =
        List.filled_by(min(height, height_limit), _ => Player.all[rng.below(2)])
    }
  }

  if stacks.is_empty() { stacks[(0, 0)] = [] }
  goals: List<Goal> = [:last_move, :road, :road, :captures(2 + rng.below(4))]
  Model {
    columns,
    rows,
    goal: goals[rng.below(4)],
    carry_limit: 1 + rng.below(8),
    height_limit,
    overflow: Overflow.all[rng.below(2)],
    stacks,
    hands: Map(),
    captured: Map.of(Player.all, player => (player, rng.below(2))),
    turn: Player.all[rng.below(2)],
  }
}

fn on_board(model: Model, player: Player) -> Int {
  model.stacks.values().sum(stack => stack.count(owner => owner == player))
}

fn letters(stack: [Player]) -> Text {
  if stack.is_empty() { "." } else { stack.map(owner => owner.name[..1]).join("") }
}

fn drawing(model: Model, cell: fn([Player]) -> Text) -> Text {
  var text = ""
  for row in reverse 0..model.rows {
    for column in 0..model.columns {
      text.add(if model.stacks.get((column, row)) is some(stack) { "{cell(stack)} " } else { "# " })
    }

    text.add("\n")
  }

  text
}

pub fn move_for(action: Action) -> Move {
  match action {
    :place((column, row)) => Move.place(towers.square_at(column, row))
    :spread((column, row), direction, drops) => {
      Move.spread(towers.square_at(column, row), direction, drops) else panic("{drops} is a spread")
    }
  }
}

const max_game_plies = 300

pub type GoalKind = last_move | road | captures

// Returns each position of a random game, but not the one that ends it.
pub fn random_play(edit rng: random.Rng, columns: Int, rows: Int, kind: GoalKind) -> List<Game> {
  rules = random_rules(edit rng, columns, rows, kind)
  var game = random_start(edit rng, rules), positions = List<Game>()
  while game.winner() is none and positions.size < max_game_plies {
    positions.push(game)
    move = random_move(game, edit rng)
    _ = game.make(move) catch _ { panic("{move} was listed") }
  }

  positions
}

// The limits are mostly small, since then towers overflow and hands run out.
fn random_rules(edit rng: random.Rng, columns: Int, rows: Int, kind: GoalKind) -> Rules {
  var drawing = ""
  hole_chance = [0, 0, 15][rng.below(3)]
  for row in 0..rows {
    for column in 0..columns {
      drawing.add(if row + column > 0 and rng.below(100) < hole_chance { "# " } else { ". " })
    }

    drawing.add("\n")
  }

  goal: Goal = match kind {
    :last_move => :last_move
    :road => :road
    :captures => :captures(1 + rng.below(6))
  }

  Rules {
    board: Board.parse(drawing) catch _ { panic("it has a square") },
    pieces: u32(2 + rng.below([4, columns + rows, columns * rows][rng.below(3)])),
    carry_limit: 1 + rng.below([2, 4, 8][rng.below(3)]),
    height_limit: 1 + rng.below([2, 4, 12][rng.below(3)]),
    overflow: if kind == :captures { :captured } else { Overflow.all[rng.below(2)] },
    goal,
  }
}

// In half of these, one player has already lost all but a few pieces, and so has few defenses.
fn random_start(edit rng: random.Rng, rules: Rules) -> Game {
  start = Game.new(rules)
  if rules.goal is :captures(_) or rng.below(2) == 0 { return start }

  var captured = [u32(0); 2]
  captured[rng.below(2)] = u32(max(0, Int(rules.pieces) - 2 - rng.below(2)))
  Game.set_up(rules, start.diagram(), :white, captured) catch _ { panic("the board is empty") }
}
