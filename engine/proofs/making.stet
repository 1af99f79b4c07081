// Why `make` follows the steps of a Spread, and keeps a game sound.
part of game

spec data Progress { plan: Spread, steps: Int }

spec fn Game.is_ready_for(self, plan: Spread) -> Bool {
  plan.is_possible()
    and plan.height_limit == @rules.height_limit
    and plan.move.carried() <= @rules.carry_limit
    and @room.is_under(@rules)
}

spec fn Game.can_carry_out(self, plan: Spread) -> Bool {
  @is_ready_for(plan) and @has_true_bitboards() and @rules.board.has(plan.move.square())
}

spec fn Game.has_spread(self, plan: Spread, steps: Int) -> Bool {
  @towers == plan.towers_after(steps) and @has_true_bitboards()
}

// A spread has got this far, and pushed nothing out yet.
spec fn Game.is_midway(self, plan: Spread, steps: Int) -> Bool {
  @is_ready_for(plan)
    and 0 <= steps < plan.move.distance()
    and @has_spread(plan, steps)
    and spills_after(plan, steps) == 0
}

// A spread's pieces have been lifted, and these are its move and its first two towers.
spec fn Game.is_ready_to_drop(
  self,
  plan: Spread,
  move: Move,
  source: Tower,
  target: Tower,
) -> Bool {
  @is_midway(plan, 0) and move == plan.move and source == plan.source() and target == plan.base(1)
}

// The source's word, rotated so that the pieces that are still carried are at its high end.
spec fn owners_after(plan: Spread, steps: Int) -> u64 {
  opaque

  plan.source().word.rotate_right(plan.move.carried() - plan.move.dropped_by(steps))
}

spec fn spill_word(plan: Spread, step: Int) -> u64 {
  if plan.spilled(step).is_empty() { 0 } else { plan.spilled(step).word }
}

spec fn spills_after(plan: Spread, steps: Int) -> Spills {
  if steps <= 0 {
    0
  } else {
    (spills_after(plan, steps - 1) <<% spill_bits) | spill_word(plan, steps)
  }
}

proof fn spills_fit(plan: Spread, steps: Int) {
  require plan.is_possible(), 0 <= steps <= plan.move.distance()
  claim steps <= 7 and spills_after(plan, steps) >> (spill_bits * steps) == 0
  claim if steps > 0 {
    spills_after(plan, steps) >> spill_bits == spills_after(plan, steps - 1)
      and spills_after(plan, steps) % (1 << spill_bits) == spill_word(plan, steps)
      and spills_after(plan, steps - 1) < 1 << 54
  }

  decreases steps

  if steps > 0 {
    spills_fit(plan, steps - 1)
    spread.step_fits(plan, steps)
    one_more_spill(spills_after(plan, steps - 1), spill_word(plan, steps), steps - 1)
  }
}

proof fn one_more_spill(spills: Spills, word: u64, count: drops.Distance) {
  require count < 7, spills >> (spill_bits * count) == 0, word < 1 << spill_bits

  spec more = (spills <<% spill_bits) | word
  claim more >> (spill_bits * (count + 1)) == 0 and spills < 1 << 54 by bits
  claim more >> spill_bits == spills and more % (1 << spill_bits) == word by bits
}

proof fn no_spills(plan: Spread, steps: Int) {
  require plan.is_possible(), 0 <= steps <= plan.move.distance(), spills_after(plan, steps) == 0
  claim plan.lost(steps, :white) == 0 and plan.lost(steps, :black) == 0
  claim every step in 1..steps + 1 { plan.spilled(step).is_empty() }
  decreases steps

  if steps > 0 {
    spills_fit(plan, steps)
    no_spills(plan, steps - 1)
  }
}

proof fn first_step(plan: Spread) {
  require plan.is_possible()

  spec move = plan.move
  claim plan.source().has_at_least(move.carried()) and not plan.source().is_empty()
  claim plan.released(0).word == plan.source().word >> move.carried()
  claim board.advance(move.ray()) == move.ray_at(1) and move.target() == move.square_at(1)
  claim owners_after(plan, 0) == plan.source().word.rotate_right(move.carried())
  claim move.mask_after(0) == move.drop_mask() and move.drop_mask() != 0
  claim if move.distance() == 1 {
    move.drop_at(1) == move.carried() and owners_after(plan, 1) == plan.source().word
  }

  drops_are_left(move, 0)
  drops_are_left(move, 1)
}

proof fn rotated_owners(word: u64, waiting: Lift, count: Lift) {
  claim word.rotate_right(waiting + count).rotate_left(count) == word.rotate_right(waiting) by bits
  claim tower.of_owners(word.rotate_right(waiting), count).word
    == tower.of_owners(word >> waiting, count).word by bits
}

proof fn dropped_owners(plan: Spread, step: Int) {
  require plan.is_possible(), 1 <= step <= plan.move.distance()

  spec count = plan.move.drop_at(step)
  claim owners_after(plan, step - 1).rotate_left(count) == owners_after(plan, step)
  claim 1 <= count <= 8 and tower.of_owners(owners_after(plan, step), count) == plan.dropped(step)

  drops_go_on(plan.move, step)
  spread.step_fits(plan, step)
  waiting = plan.move.carried() - plan.move.dropped_by(step)
  tower.cutting(plan.source(), waiting)
  rotated_owners(plan.source().word, waiting, count)
}

// Each thing that the code works out in a step is what the Spread says.
proof fn next_step(plan: Spread, step: Int, rules: Rules, room: Room) {
  require plan.is_possible(), 1 <= step <= plan.move.distance()
  require plan.height_limit == rules.height_limit, plan.move.carried() <= rules.carry_limit
  require room.is_under(rules)

  spec move = plan.move
  spec count = move.drop_at(step)
  spec base = plan.base(step)
  spec owners = owners_after(plan, step)
  claim 1 <= count <= min(8, rules.height_limit)
    and count == move.mask_after(step - 1).trailing_zeros() + 1
  claim move.mask_after(step) == move.mask_after(step - 1) >> count
  claim (move.mask_after(step) == 0) == (step == move.distance())
  claim board.start_of(move.ray_at(step)) == move.square_at(step)
  claim board.advance(move.ray_at(step)) == move.ray_at(step + 1)
  claim plan.towers_after(step - 1)[move.square_at(step)] == base
  claim owners_after(plan, step - 1).rotate_left(count) == owners
  claim not plan.landed(step).is_empty() and spills_after(plan, step - 1) < 1 << 54
  claim room.fits(base, count) == plan.spilled(step).is_empty()
  claim if room.fits(base, count) { base.with_pieces(owners, count) == plan.landed(step) }
  claim if not room.fits(base, count) {
    base.has_at_least(rules.height_limit - count)
      and base.split(rules.height_limit - count).0 == plan.spilled(step)
      and base.with_pieces_cut_to(owners, count, rules.height_limit) == plan.landed(step)
  }

  drops_go_on(move, step)
  drops_are_left(move, step)
  spread.base_is_untouched(plan, step)
  spread.step_fits(plan, step)
  spills_fit(plan, step)
  dropped_owners(plan, step)
  tower.room_for(base, count, rules.height_limit)
  tower.joined_word(plan.kept(step), owners, count)
  if not room.fits(base, count) { tower.cut_word(base, owners, count, rules.height_limit) }
}

pub proof fn spread_is_possible(game: Game, move: Move) {
  claim if game.is_sound() and game.is_legal(move) and not move.is_placement() {
    game.can_carry_out(plan_of(game, move))
      and game.tower(move.target()) == plan_of(game, move).base(1)
  }

  if game.is_sound() and game.is_legal(move) and not move.is_placement() {
    board.lines_are_measured(game.rules.board, move.square(), move.direction(), move.distance())
    board.line_is_on_board(game.rules.board, move.square(), move.direction(), move.distance())
    first_step(plan_of(game, move))
  }
}

proof fn steps_keep_limits(game: Game, move: Move, steps: Int) {
  require game.is_sound(),
    game.is_legal(move),
    not move.is_placement(),
    0 <= steps <= move.distance()

  spec towers = plan_of(game, move).towers_after(steps)
  claim every square in 0..64 {
    towers[square].height()
      <= if game.rules.board.has(square) { game.rules.height_limit } else { 0 }
  }

  decreases steps

  plan = plan_of(game, move)
  spread_is_possible(game, move)
  if steps == 0 {} else {
    steps_keep_limits(game, move, steps - 1)
    spread.step_fits(plan, steps)
    spread.step_is_on_line(plan, steps)
    board.line_is_on_board(game.rules.board, move.square(), move.direction(), steps)
  }
}

proof fn move_keeps_game_sound(start: Game, move: Move, game: Game) {
  spec is_made = start.is_sound() and start.is_legal(move) and game.follows(start, move)
  claim if is_made and not game.is_known_open { game.is_sound() }

  if is_made and not move.is_placement() {
    spread_is_possible(start, move)
    steps_keep_limits(start, move, move.distance())
    spread.no_piece_is_lost(plan_of(start, move), :white)
    spread.no_piece_is_lost(plan_of(start, move), :black)
  }
}
