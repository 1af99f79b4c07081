// The package against the model, on random boards, limits and positions.
import random
import towers { Direction, Game, IllegalMove, Move, Player, Undo }
import ./plain_model { Model }
import ./random_games { move_for, random_game }

fn expect_same_position(game: Game, model: Model) {
  expect game.turn == model.turn and game.winner() == model.winner()
  for square in 0..64 {
    stack = model.stacks.get((square % 8, square / 8)) else []
    tower = game.tower(square)
    expect tower.height() == stack.size and stack.size <= game.rules.height_limit
    for at, owner in stack { expect tower.piece(stack.size - 1 - at) == owner }
    for player in Player.all {
      expect ((game.tops(player) >> square) & 1 == 1) == (stack.last() == player)
    }
  }

  for player in Player.all {
    expect game.in_hand(player) == model.hands[player]
    expect game.captured(player) == model.captured[player]
    expect game.on_board(player) + game.in_hand(player) + game.captured(player) == game.rules.pieces
  }
}

test "a game agrees with the model at each move, and unwinds exactly" (seed: u64) {
  var rng = random.new(seed)
  var (game, model) = random_game(edit rng, 8)
  var past = List<(Game, Undo)>()
  for _ in 0..12 {
    expect_same_position(game, model)
    actions = model.actions()
    listed = game.moves().map(move => move.code)
    expect listed.sorted() == actions.map(action => move_for(action).code).sorted()
    expect Set.of(listed).size == listed.size and game.move_count() == listed.size

    action = rng.choice(actions) else break
    before = game
    past.push((before, game.make(move_for(action))))
    model = model.after(action)
  }

  expect_same_position(game, model)
  for (before, undo) in reverse past {
    game.unmake(undo)
    expect game.is_same_position(before)
  }
}

fn listing_order(move: Move) -> (Bool, Int, Int, Int, u8) {
  (not move.is_placement(), move.square(), Int(move.direction()), move.distance(), move.drop_mask())
}

// A caller's seeded games depend on this order.
test "moves are listed in a fixed order, and can be counted or picked from any point" (seed: u64) {
  var rng = random.new(seed)
  (game, model) = random_game(edit rng, 8)
  expected = model.actions().map(move_for).sorted_by(listing_order)
  expect game.moves().list() == expected

  var rest = game.moves(), taken = 0
  for _ in 0..6 {
    left = expected[min(taken, expected.size)..]
    expect rest.count() == left.size and rest.first() == left.first()
    for index in [-1, 0, 1, rng.below(left.size + 1), left.size - 1, left.size, Int.max_value()] {
      expect rest.get(index) == left.get(index)
    }

    for _ in 0..1 + rng.below(1 + left.size / 2) {
      expect rest.next() == expected.get(taken)
      taken += 1
    }
  }
}

test "every listed move can be made and unmade while the list is being read" (seed: u64) {
  var rng = random.new(seed)
  (start, _) = random_game(edit rng, 6)
  var game = copy start, made = 0
  for move in game.moves() {
    game.unmake(game.make(move))
    expect game.is_same_position(start)
    made += 1
  }

  expect made == start.move_count()
}

fn every_move_from(square: towers.Square) -> List<Move> {
  var moves: List<Move> = [Move.place(square)], lists: List<List<Int>> = [[]]
  while lists.pop() is some(start) {
    for last in 1..=8 - start.sum() {
      drops = start + [last]
      moves.append(Direction.all.filter_map(direction => Move.spread(square, direction, drops)))
      lists.push(drops)
    }
  }

  moves
}

// The first of a move's faults, in the order that callers are told of them.
fn plain_refusal(game: Game, model: Model, move: Move) -> IllegalMove? {
  square = move.square()
  stack = model.stacks.get((square % 8, square / 8)) else return :off_board
  if move.is_placement() {
    if model.hands[model.turn] == 0 { return :hand_is_empty }
    return if stack.is_empty() { none } else { :square_is_taken }
  }

  if stack.last() != model.turn { return :not_own_tower }
  if move.carried() > model.carry_limit { return :over_carry_limit }
  if move.carried() > stack.size { return :tower_too_short }
  if move.distance() > game.rules.board.reach(square, move.direction()) { :off_board } else { none }
}

test "a move is accepted only if it's listed, and otherwise gives the reason" (seed: u64) {
  var rng = random.new(seed)
  (game, model) = random_game(edit rng, 8)
  is_over = model.has_goal(:white) or model.has_goal(:black)
  var tried = copy game
  listed = Set.of(game.moves().map(move => move.code))
  on_board = towers.square_at(rng.below(game.rules.board.columns), rng.below(game.rules.board.rows))
  for square in [on_board, rng.below(64)] {
    for move in every_move_from(square) {
      reason = game.refusal(move)
      expect (reason is none) == listed.has(move.code)
      expect reason == if is_over { :game_is_over } else { plain_refusal(game, model, move) }
      undo = tried.make(move) catch failure {
        expect failure == reason
        continue
      }

      expect reason is none
      tried.unmake(undo)
    }
  }
}

test "the position with the most moves lists each of them once" {
  rules = towers.Rules {
    board: towers.Board.rectangle(8, 8),
    pieces: 64 * 63,
    carry_limit: 8,
    height_limit: 63,
    overflow: :returned,
  }

  game = Game.set_up(rules, "{"{"b".repeat(62)}w ".repeat(8)}\n".repeat(8))

  // Along a row or a column, a tower has 254 spreads wherever it stands.
  expect game.move_count() == 64 * 2 * 254 and game.moves().count() == game.move_count()
  expect Set.of(game.moves().map(move => move.code)).size == game.move_count()
}
