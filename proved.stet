// The rules of SPEC.md, each as a claim about the package's real calls. Nothing runs this file, and
// it has no "pub module" line, so users can't import it.
import ./engine/game {
  Game, Undo, legal_moves_are_listed, moves_are_in_order, plan_of, spread_is_possible,
}
import ./engine/move { Move, drops_are_left }
import ./engine/spread
import ./engine/tower { Player }

// Whatever is played from a sound start, each player's pieces add up to the starting number.
// Undoing it all then restores the position exactly.
pub fn play_and_take_back(start: Game, moves: [Move]) -> (Game, Game) {
  proved require start.is_sound()
  claim never panics except [Game.finish_with_overflow, Game.spill_from, Game.put_back]
  spec played = result.0
  claim every player in Player.all {
    played.on_board(player) + played.in_hand(player) + played.captured(player) == start.rules.pieces
  }

  claim result.1.is_same_position(start)

  var game = copy start, undos = List<Undo>()
  for move in moves {
    invariant game.is_sound() and game.rules == start.rules and is_trail(start, undos, game)

    undo = game.make(move) catch _ { continue }
    undos.push(undo)
  }

  end = game
  while undos.pop() is some(undo) {
    invariant is_trail(start, undos, game)

    game.unmake(undo)
    proof trail_ignores_hint(start, undos, undo.start, game)
  }

  (end, game)
}

// Each Undo led to where the next was made, and the last led to `game`.
spec fn is_trail(start: Game, undos: [Undo], game: Game) -> Bool {
  undo = undos.last() else return game.is_same_position(start)
  undo.led_to(game) and is_trail(start, undos[..undos.size - 1], undo.start)
}

proof fn trail_ignores_hint(start: Game, undos: [Undo], before: Game, game: Game) {
  require is_trail(start, undos, before), game.is_back_at(before)
  claim is_trail(start, undos, game)
}

// A spread lifts the top of its tower, and leaves those pieces along its line in the order that
// they had. A tower that's then too tall loses its bottom pieces, and no other square changes.
pub fn make_spread(edit game: Game, move: Move) {
  proved require game.is_sound() and game.is_legal(move) and not move.is_placement()
  spec start = old game
  spec source = start.tower(move.square()).pieces()
  claim succeeds
  claim game.tower(move.square()).pieces() == source[..source.size - move.carried()]
  claim every step in 1..move.distance() + 1 {
    game.tower(square_along(move, step)).pieces()
      == pile(start, move, step).last_items(start.rules.height_limit)
  }

  claim every square in 0..64 {
    game.tower(square) == start.tower(square)
      or any step in 0..move.distance() + 1 { square == square_along(move, step) }
  }

  // What overflows is its owner's, whether it's captured or returned.
  claim every player in Player.all {
    lost = overflow_count(start, move, move.distance(), player)
    is_captured = start.rules.overflow == :captured
    game.captured(player) == start.captured(player) + (if is_captured { lost } else { 0 })
      and game.in_hand(player) == start.in_hand(player) + (if is_captured { 0 } else { lost })
  }

  _ = game.make(move)
  proof {
    plan = plan_of(start, move)
    spread_is_possible(start, move)
    spread.square_by_square(plan, move.distance())
    spread.step_is_on_line(plan, 0)
    tower.cutting_keeps_order(plan.source(), move.carried())
    overflow_is_counted(start, move, move.distance(), :white)
    overflow_is_counted(start, move, move.distance(), :black)
    prove every step in 1..move.distance() + 1 {
      game.tower(square_along(move, step)).pieces()
        == pile(start, move, step).last_items(start.rules.height_limit)
    } by {
      pile_is_cut(start, move, step)
    }

    prove every square in 0..64 {
      game.tower(square) == start.tower(square)
        or any step in 0..move.distance() + 1 { square == square_along(move, step) }
    } by {
      step = move.steps_to(square)
      if 0 <= step <= move.distance() { prove square == square_along(move, step) }
    }
  }
}

spec fn square_along(move: Move, step: Int) -> Int {
  (move.square() + step * move.direction().step).floor_mod(64)
}

// A step's tower from the bottom up, with its share of the carried pieces and before any overflow.
spec fn pile(start: Game, move: Move, step: Int) -> [Player] {
  carried = start.tower(move.square()).pieces().last_items(move.carried())
  share = carried.first_items(move.dropped_by(step)).last_items(max(0, move.drop_at(step)))
  start.tower(square_along(move, step)).pieces() + share
}

spec fn overflow_count(start: Game, move: Move, steps: Int, player: Player) -> Int {
  if steps <= 0 { return 0 }
  pieces = pile(start, move, steps)
  overflow = pieces[..max(0, pieces.size - start.rules.height_limit)]
  overflow_count(start, move, steps - 1, player) + overflow.count_of(player)
}

proof fn pile_is_cut(start: Game, move: Move, step: Int) {
  spec plan = plan_of(start, move)
  spec pieces = pile(start, move, step)

  require plan.is_possible(), 1 <= step <= move.distance()

  claim move.square_at(step) == square_along(move, step)
    and move.steps_to(move.square_at(step)) == step
  claim plan.landed(step).pieces() == pieces.last_items(start.rules.height_limit)
  claim plan.spilled(step).pieces() == pieces[..max(0, pieces.size - start.rules.height_limit)]

  spread.step_is_on_line(plan, step)
  spread.step_fits(plan, step)
  spread.step_keeps_order(plan, step)
  prove pieces == plan.spilled(step).pieces() + plan.landed(step).pieces()
}

proof fn overflow_is_counted(start: Game, move: Move, steps: Int, player: Player) {
  require plan_of(start, move).is_possible(), 0 <= steps <= move.distance()
  claim overflow_count(start, move, steps, player) == plan_of(start, move).lost(steps, player)
  decreases steps

  if steps > 0 {
    overflow_is_counted(start, move, steps - 1, player)
    pile_is_cut(start, move, steps)
    tower.count_is_of_pieces(plan_of(start, move).spilled(steps), player)
  }
}

// A placement takes one piece from the mover's hand, and changes one square.
pub fn make_placement(edit game: Game, move: Move) {
  proved require game.is_sound() and game.is_legal(move) and move.is_placement()
  spec start = old game
  claim succeeds and game.tower(move.square()).pieces() == [start.turn]
  claim every square in 0..64 {
    square == move.square() or game.tower(square) == start.tower(square)
  }

  claim every player in Player.all {
    game.in_hand(player) == start.in_hand(player) - Int(player == start.turn)
      and game.captured(player) == start.captured(player)
  }

  _ = game.make(move)
}

// A loop over the moves meets each legal one and no other. Their ranks rise, so none comes twice.
pub fn list_moves(game: Game) -> List<Move> {
  proved require game.is_sound()
  claim never panics
  claim every move: Move {
    result.has(move) == (move.is_well_formed() and game.is_legal(move))
  }

  claim every later in 0..result.size {
    every earlier in 0..later {
      result[earlier].rank() < result[later].rank() and result[earlier] != result[later]
    }
  }

  spec codes = game.move_codes()
  var listed = List<Move>()
  for move in game.moves() {
    invariant _rest.is_sound()
      and listed.size <= codes.size
      and _rest.codes() == codes[listed.size..]
    invariant every at, earlier in listed { earlier.code == codes[at] }

    listed.push(move)
  }

  proof {
    moves_are_in_order(game)
    prove every move: Move {
      listed.has(move) == (move.is_well_formed() and game.is_legal(move))
    } by {
      legal_moves_are_listed(game, move)
      if codes.find(move.code) is some(at) { prove listed[at] == move }
    }
  }

  listed
}
