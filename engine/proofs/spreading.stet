// Why a spread loses no piece, and what it leaves on each square.
part of spread

pub proof fn step_is_on_line(spread: Spread, step: Int) {
  require spread.is_possible(), 0 <= step <= spread.move.distance()

  spec move = spread.move
  claim move.square_at(step) == move.square() + step * move.direction().step
  claim every square in 0..64 {
    (move.steps_to(square) == step) == (square == move.square_at(step))
  }
}

// The sizes of a step's towers, and how they fit together.
pub proof fn step_fits(spread: Spread, step: Int) {
  require spread.is_possible(), 1 <= step <= spread.move.distance()

  spec count = spread.move.drop_at(step)
  spec limit = spread.height_limit
  spec base = spread.base(step)
  claim 1 <= count <= min(8, limit) and base.height() <= limit
  claim spread.dropped(step).height() == count
  claim count <= spread.released(step).height()
  claim spread.released(step).below(count) == spread.released(step - 1)
  claim spread.landed(step).height() == min(base.height() + count, limit)
  claim spread.landed(step).below(count) == spread.kept(step)
  claim spread.kept(step).height() == min(base.height(), limit - count)
  claim spread.spilled(step).height() == base.height() - spread.kept(step).height()
  claim spread.spilled(step).under(spread.kept(step)) == base
  claim if base.height() + count <= limit {
    spread.kept(step) == base and spread.spilled(step).is_empty()
  }

  drops_go_on(spread.move, step)
  waiting = spread.move.carried() - spread.move.dropped_by(step)
  tower.cutting(spread.source(), waiting)
  tower.cutting_twice(spread.source(), waiting, count)
  tower.cutting(spread.released(step), count)
  tower.cutting(base, min(base.height(), limit - count))
  if base.height() <= limit - count { tower.cutting_too_many(base, limit - count) }

  tower.joining(spread.kept(step), spread.dropped(step))
}

pub proof fn step_keeps_counts(spread: Spread, step: Int, player: Player) {
  require spread.is_possible(), 1 <= step <= spread.move.distance()
  claim spread.landed(step).count(player)
      + spread.spilled(step).count(player)
      + spread.released(step - 1).count(player)
    == spread.base(step).count(player) + spread.released(step).count(player)

  step_fits(spread, step)
  tower.cutting_keeps_counts(spread.released(step), spread.move.drop_at(step), player)
  tower.joining_keeps_counts(spread.kept(step), spread.dropped(step), player)
  tower.joining_keeps_counts(spread.spilled(step), spread.kept(step), player)
}

// What's on a square after this many steps.
pub spec fn Spread.tower_after(self, steps: Int, square: Square) -> Tower {
  step = @move.steps_to(square)
  if step == 0 { @released(0) } else if 0 < step <= steps { @landed(step) } else { @towers[square] }
}

pub proof fn square_by_square(spread: Spread, steps: Int) {
  require spread.is_possible(), 0 <= steps <= spread.move.distance()
  claim every square in 0..64 {
    spread.towers_after(steps)[square] == spread.tower_after(steps, square)
  }

  decreases steps

  step_is_on_line(spread, steps)
  if steps > 0 { square_by_square(spread, steps - 1) }
}

// No square is landed on twice.
pub proof fn base_is_untouched(spread: Spread, step: Int) {
  require spread.is_possible(), 1 <= step <= spread.move.distance()
  claim spread.towers_after(step - 1)[spread.move.square_at(step)] == spread.base(step)

  step_is_on_line(spread, step)
  square_by_square(spread, step - 1)
}

pub spec fn pieces_in(towers: [Tower], player: Player) -> Int {
  towers.sum(stack => stack.count(player))
}

proof fn steps_keep_counts(spread: Spread, steps: Int, player: Player) {
  require spread.is_possible(), 0 <= steps <= spread.move.distance()
  claim pieces_in(spread.towers_after(steps), player)
      + spread.lost(steps, player)
      + spread.source().count(player)
    == pieces_in(spread.towers, player) + spread.released(steps).count(player)
  decreases steps

  if steps > 0 {
    steps_keep_counts(spread, steps - 1, player)
    step_keeps_counts(spread, steps, player)
    base_is_untouched(spread, steps)
  }
}

pub proof fn no_piece_is_lost(spread: Spread, player: Player) {
  require spread.is_possible()

  spec steps = spread.move.distance()
  claim pieces_in(spread.towers_after(steps), player) + spread.lost(steps, player)
    == pieces_in(spread.towers, player)

  steps_keep_counts(spread, steps, player)
  drops_are_left(spread.move, steps)
  tower.cutting(spread.source(), 0)
}

// A step's pieces go on top in the order that they had, and any overflow comes off the bottom.
pub proof fn step_keeps_order(spread: Spread, step: Int) {
  require spread.is_possible(), 1 <= step <= spread.move.distance()

  spec move = spread.move
  spec left = spread.source().height() - move.carried()
  claim 0 <= left and move.dropped_by(step - 1) < move.dropped_by(step) <= move.carried()
  claim spread.spilled(step).pieces() + spread.landed(step).pieces()
    == spread.base(step).pieces()
      + spread.source().pieces()[left + move.dropped_by(step - 1)..left + move.dropped_by(step)]

  step_fits(spread, step)
  drops_go_on(spread.move, step)
  tower.cutting_keeps_order(spread.source(), move.carried() - move.dropped_by(step))
  tower.cutting_keeps_order(spread.released(step), move.drop_at(step))
  tower.joining_keeps_order(spread.kept(step), spread.dropped(step))
  tower.joining_keeps_order(spread.spilled(step), spread.kept(step))
}
