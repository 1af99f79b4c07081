// Why `unmake` restores every tower.
part of game

// A spread is partly taken back. Its pieces have been picked up as far as step `picked`, and its
// overflow has been put back beyond step `cut`. The source and the target are restored first.
spec fn is_undone(towers: [Tower], plan: Spread, picked: Int, cut: Int) -> Bool {
  opaque

  towers.size == 64 and every square in 0..64 {
    step = plan.move.steps_to(square)
    towers[square]
      == if step < 2 or step > cut {
        plan.towers[square]
      } else if step <= picked {
        plan.kept(step)
      } else {
        plan.landed(step)
      }
  }
}

proof fn undo_is_possible(undo: Undo, game: Game) {
  spec move = undo.move
  claim if undo.led_to(game) and not move.is_placement() { plan_of(undo.start, move).is_possible() }
  claim (masks.clear_first_set_bit(move.drop_mask()) == 0) == (move.distance() <= 1) by bits
  claim move.is_placement() == (move.distance() == 0) by bits

  spread_is_possible(undo.start, move)
}

proof fn undoing_starts(plan: Spread) {
  require plan.is_possible()

  spec move = plan.move
  spec towers = plan.towers_after(move.distance())
    .with_item_at(move.square(), plan.source())
    .with_item_at(move.target(), plan.towers[move.target()])
  claim is_undone(towers, plan, 1, move.distance())

  spread.square_by_square(plan, move.distance())
}

proof fn picking_up(plan: Spread, towers: [Tower], step: Int) {
  spec move = plan.move

  require plan.is_possible(), 2 <= step <= move.distance()
  require is_undone(towers, plan, step - 1, move.distance())

  spec count = move.drop_at(step)
  spec square = move.square_at(step)
  claim 1 <= count <= 8 and count == move.mask_after(step - 1).trailing_zeros() + 1
  claim move.mask_after(step) == move.mask_after(step - 1) >> count
  claim board.advance(move.ray_at(step - 1)) == move.ray_at(step)
  claim board.start_of(move.ray_at(step)) == square
  claim towers.size == 64 and towers[square].word >> count == plan.kept(step).word
  claim is_undone(towers.with_item_at(square, plan.kept(step)), plan, step, move.distance())

  drops_go_on(move, step)
  spread.step_is_on_line(plan, step)
  spread.step_fits(plan, step)
  tower.cutting(plan.landed(step), count)
}

proof fn putting_back(plan: Spread, towers: [Tower], step: Int) {
  spec move = plan.move

  require plan.is_possible(), 1 <= step <= move.distance()
  require is_undone(towers, plan, move.distance(), step)

  spec square = move.square_at(step)
  spec spilled = plan.spilled(step)
  claim square == move.square() + step * move.direction().step
  claim spills_after(plan, step) >> spill_bits == spills_after(plan, step - 1)
  claim spills_after(plan, step) % (1 << spill_bits) == spill_word(plan, step)
  claim towers.size == 64
    and if spilled.is_empty() or square == move.target() {
      is_undone(towers, plan, move.distance(), step - 1)
    } else {
      spilled.word <= u64.max_value() >> towers[square].height()
        and is_undone(
          towers.with_item_at(square, spilled.under(towers[square])),
          plan,
          move.distance(),
          step - 1,
        )
    }

  first_step(plan)
  spills_fit(plan, step)
  spread.step_is_on_line(plan, 1)
  spread.step_is_on_line(plan, step)
  spread.step_fits(plan, step)
  tower.room_for(spilled, plan.kept(step).height(), tower.max_height)
}

proof fn undoing_ends(plan: Spread, towers: [Tower], cut: Int) {
  require plan.is_possible(), 0 <= cut <= plan.move.distance(), spills_after(plan, cut) == 0
  require is_undone(towers, plan, plan.move.distance(), cut)
  claim towers == plan.towers
  claim plan.lost(cut, :white) == 0 and plan.lost(cut, :black) == 0

  no_spills(plan, cut)
  prove every square in 0..64 { towers[square] == plan.towers[square] } by {
    step = plan.move.steps_to(square)
    if 2 <= step <= cut { spread.step_fits(plan, step) }
  }
}
