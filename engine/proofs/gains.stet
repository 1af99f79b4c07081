// Which squares a player tops after their own move. That depends on no tower but the one it
// spreads.
part of game

// The squares where a move leaves one of the mover's pieces on top.
spec fn Game.gains(self, move: Move) -> Squares {
  opaque

  claim every square in 0..64 { board.has(result, square) == @is_gained(move, square) }

  masks.bitmask_x64(square => @is_gained(move, square))
}

spec fn Game.is_gained(self, move: Move, square: Square) -> Bool {
  step = move.steps_to(square)
  if move.is_placement() { return square == move.square() }
  0 < step <= move.distance()
    and @tower(move.square()).piece(move.carried() - move.dropped_by(step)) == @turn
}

// All of the mover's tops after a move.
spec fn Game.tops_if(self, move: Move) -> Squares {
  opaque

  claim every square in 0..64 {
    board.has(result, square) == (@is_gained(move, square) or @is_kept(move, square))
  }

  masks.bitmask_x64(square => @is_gained(move, square) or @is_kept(move, square))
}

spec fn Game.is_kept(self, move: Move, square: Square) -> Bool {
  step = move.steps_to(square)
  board.has(@tops(@turn), square)
    and (move.is_placement()
      or not 0 <= step <= move.distance()
      or (step == 0 and @tower(move.square()).piece(move.carried()) == @turn))
}

spec fn Game.makes_road(self, move: Move) -> Bool {
  @is_legal(move) and road.has_road(@rules.board, @tops_if(move))
}

proof fn part_by_squares(part: Squares, whole: Squares) {
  require every square in 0..64 { not board.has(part, square) or board.has(whole, square) }
  claim is_part(part, whole) by bits
}

// What a legal spread has to do with one square.
proof fn square_on_spread(game: Game, move: Move, square: Square) {
  require game.is_sound(), game.is_legal(move), not move.is_placement()

  spec step = move.steps_to(square)
  claim 1 <= move.distance() <= move.carried()
    and move.distance() <= game.rules.board.reach(move.square(), move.direction())
  claim (step == 0) == (square == move.square())
  claim if 0 < step <= move.distance() {
    square == move.square_at(step)
      and square == move.square() + step * move.direction().step
      and game.rules.board.has(square)
      and board.has_step(u64.max_value(), move.square(), move.direction(), step)
      and (move.dropped_by(step) == move.carried()) == (step == move.distance())
      and 0 < move.dropped_by(step) <= move.carried()
  }

  spread_is_possible(game, move)
  spread.step_is_on_line(plan_of(game, move), 0)
  board.lines_are_measured(game.rules.board, move.square(), move.direction(), move.distance())
  prove move.distance() <= move.carried() by bits
  if 0 < step <= move.distance() {
    drops_are_left(move, step)
    prove board.has_step(game.rules.board.squares, move.square(), move.direction(), step)
  }
}

proof fn tower_is_foreseen(start: Game, move: Move, game: Game, square: Square) {
  require start.is_sound(), start.is_legal(move), game.follows(start, move)

  spec stack = game.tower(square)
  spec step = move.steps_to(square)
  spec is_touched = if move.is_placement() {
    square == move.square()
  } else {
    0 <= step <= move.distance()
  }

  claim (stack.top() == start.turn) == board.has(start.tops_if(move), square)
  claim is_touched or stack == start.tower(square)
  claim move.is_placement() or stack == plan_of(start, move).tower_after(move.distance(), square)

  bitboards_are_true(start, square, start.turn)
  if not move.is_placement() {
    plan = plan_of(start, move)
    spread_is_possible(start, move)
    square_on_spread(start, move, square)
    spread.square_by_square(plan, move.distance())
    if step == 0 { tower.top_is_below(plan.source(), move.carried()) }
    if 0 < step <= move.distance() {
      spread.step_fits(plan, step)
      tower.top_is_below(plan.source(), move.carried() - move.dropped_by(step))
      tower.top_is_below(plan.released(step), move.drop_at(step))
      tower.joining(plan.kept(step), plan.dropped(step))
      tower.top_is_below(plan.landed(step), move.drop_at(step))
    }
  }
}

proof fn tops_are_foreseen(start: Game, move: Move, game: Game) {
  require start.is_sound(), start.is_legal(move), game.follows(start, move), game.is_sound()

  spec tops = game.tops(start.turn)
  claim tops == start.tops_if(move)

  prove every square in 0..64 {
    board.has(tops, square) == board.has(start.tops_if(move), square)
  } by {
    tower_is_foreseen(start, move, game, square)
    bitboards_are_true(game, square, start.turn)
  }

  part_by_squares(tops, start.tops_if(move))
}

proof fn tops_are_on_board(game: Game, move: Move) {
  require game.is_sound(), game.is_legal(move)
  claim is_part(
    game.tops_if(move),
    game.rules.board.squares & (game.tops(game.turn) | game.gains(move)),
  )

  prove every square in 0..64 {
    not board.has(game.tops_if(move), square) or game.rules.board.has(square)
  } by {
    bitboards_are_true(game, square, game.turn)
    if not move.is_placement() { square_on_spread(game, move, square) }
  }

  part_by_squares(
    game.tops_if(move),
    game.rules.board.squares & (game.tops(game.turn) | game.gains(move)),
  )
}

proof fn gains_are_in_line(game: Game, move: Move, length: drops.Distance) {
  require game.is_sound(), game.is_legal(move), not move.is_placement(), move.distance() <= length

  spec line = board.line(move.square(), move.direction(), length)
  claim is_part(game.gains(move), line)

  prove every square in 0..64 { not game.is_gained(move, square) or board.has(line, square) } by {
    board.line_has_steps(move.square(), move.direction(), length, move.steps_to(square))
  }

  part_by_squares(game.gains(move), line)
}

proof fn gains_are_around(game: Game, move: Move, length: Lift) {
  require game.is_sound(), game.is_legal(move), not move.is_placement(), move.carried() <= length

  spec around = board.around(move.square(), length)
  claim is_part(game.gains(move), around)

  prove every square in 0..64 {
    not game.is_gained(move, square) or board.has(around, square)
  } by {
    square_on_spread(game, move, square)
    board.around_has_steps(move.square(), move.direction(), length, move.steps_to(square))
  }
}

// A tower that has just one of the mover's pieces gives up its own square, and gains only its last.
proof fn lone_piece_gains(game: Game, move: Move) {
  require game.is_sound(), game.is_legal(move), not move.is_placement()

  spec source = game.tower(move.square())

  require source.count(game.turn) <= 1

  claim game.gains(move) == board.only(move.square_at(move.distance()))
  claim not board.has(game.tops_if(move), move.square())

  last = move.square_at(move.distance())
  spread_is_possible(game, move)
  spread.step_is_on_line(plan_of(game, move), move.distance())
  square_on_spread(game, move, move.square())
  if source.piece(move.carried()) == game.turn {
    tower.two_pieces_count(source, 0, move.carried(), game.turn)
  }

  prove every square in 0..64 { game.is_gained(move, square) == (square == last) } by {
    square_on_spread(game, move, square)
    depth = move.carried() - move.dropped_by(move.steps_to(square))
    if game.is_gained(move, square) and depth > 0 {
      tower.two_pieces_count(source, 0, depth, game.turn)
    }
  }

  part_by_squares(game.gains(move), board.only(last))
  part_by_squares(board.only(last), game.gains(move))
}

// Each thing that `each_landing` works out in a step.
proof fn next_landing(game: Game, move: Move, step: Int, owned: u64) {
  spec source = game.tower(move.square())

  require 1 <= step <= move.distance(),
    owned == if game.turn == :white { ~source.word } else { source.word }

  spec count = move.drop_at(step)
  spec depth = move.carried() - move.dropped_by(step)
  claim 1 <= count <= 8 and count == move.mask_after(step - 1).trailing_zeros() + 1
  claim move.mask_after(step) == move.mask_after(step - 1) >> count
  claim (move.mask_after(step) == 0) == (step == move.distance())
  claim board.advance(move.ray_at(step - 1)) == move.ray_at(step)
  claim board.start_of(move.ray_at(step)) == move.square_at(step)
  claim owned.rotate_right(depth + count).rotate_left(count) == owned.rotate_right(depth)
  claim move.carried() > source.height()
    or (owned.rotate_right(depth) & 1 == 1) == (source.piece(depth) == game.turn)

  drops_go_on(move, step)
  drops_are_left(move, step)
  ray_advances(move, step - 1)
  rotated_owners(owned, depth, count)
}
