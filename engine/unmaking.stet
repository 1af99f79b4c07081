// Taking a move back.
part of game

import masks

// What a move overwrites. The towers past its target aren't kept, since picking up the dropped
// pieces restores them.
pub type Undo {
  pub readonly move: Move,
  mover: Player,
  history: u64,
  empty: Squares,
  white_tops: Squares,
  source: Tower,
  target: Tower,
  spills: Spills,
  pub readonly start: ProofOnly<Game>,  // Where the move was made.
}

// Whether `make` returned this in a sound game, and its move led to this position. Later moves may
// have been made and unmade since.
pub spec fn Undo.led_to(self, game: Game) -> Bool {
  opaque

  @start.is_sound()
    and @start.is_legal(@move)
    and game.follows(@start, @move)
    and game.is_latest(self)
    and @mover == @start.turn
    and @history == @start.history
    and @empty == @start.empty
    and @white_tops == @start.white_tops
    and @source == @start.tower(@move.square())
    and @target == @start.tower(@move.target())
    and @spills == spills_after(plan_of(@start, @move), @move.distance())
}

inline fn Game.undo_for(self, move: Move) -> Undo {
  Undo {
    move,
    mover: @turn,
    history: @history,
    empty: @empty,
    white_tops: @white_tops,
    source: @tower(move.square()),
    target: @tower(move.target()),
    spills: 0,
    start: proof_only(self),
  }
}

// Takes back the latest move that's still standing, in this game or a copy of it. Any other Undo
// would put back towers from the wrong position, so it panics on one that fails `is_latest`.
pub inline fn Game.unmake(edit self, undo: Undo) {
  require @is_latest(undo)
  claim never allocates
  claim if undo.led_to(old self) { @is_back_at(undo.start) and @is_sound() }

  spec plan = plan_of(undo.start, undo.move)
  spec is_spread = undo.led_to(self) and not undo.move.is_placement()
  spec made = self
  proof undo_is_possible(undo, self)
  @empty = undo.empty
  @white_tops = undo.white_tops
  @is_known_open = true
  @history = undo.history
  @turn = undo.mover
  @towers[undo.move.square()] = undo.source
  @towers[undo.move.target()] = undo.target
  mask = u64(undo.move.drop_mask())
  if mask == 0 {
    edit hand = @hands[Int(undo.mover)]
    hand = hand.checked_add(1) else undo_does_not_fit()
  }

  proof if is_spread { undoing_starts(plan) }

  // One test passes over the usual move, which went at most one square and pushed nothing out.
  if masks.clear_first_set_bit(mask) | undo.spills != 0 {
    @pick_up(undo.move, proof_only(plan))
    if undo.spills != 0 { @put_back(undo.move, undo.spills, proof_only(plan)) }
  }

  proof if is_spread and undo.spills == 0 { undoing_ends(plan, @towers, undo.move.distance()) }
  prove if undo.led_to(made) { @towers == undo.start.towers }
  prove if undo.led_to(made) {
    @hands == undo.start.hands and @captives == undo.start.captives
  }
}

// The two are alike in every field, except that this one is known not to be won.
pub spec fn Game.is_back_at(self, start: Game) -> Bool {
  self == Game { ..start, is_known_open: true }
}

// Takes a spread's pieces back off the towers past its target. This isn't inline, so that an
// importer doesn't have to prove its loop's shifts again.
fn Game.pick_up(edit self, move: Move, plan: ProofOnly<Spread>) {
  spec is_as_planned =
    plan.is_possible() and move == plan.move and is_undone(old @towers, plan, 1, move.distance())
  claim if is_as_planned { is_undone(@towers, plan, move.distance(), move.distance()) }

  var ray = board.advance(move.ray()), rest = drops.without_first(move.drop_mask())
  spec var steps = 1
  proof if is_as_planned { first_step(plan) }

  while rest != 0 {
    invariant if is_as_planned {
      1 <= steps <= move.distance() and rest == move.mask_after(steps)
    }

    invariant if is_as_planned { ray == move.ray_at(steps) }
    invariant if is_as_planned { is_undone(@towers, plan, steps, move.distance()) }

    proof if is_as_planned { drops_are_left(move, steps) }
    spec steps += 1
    proof if is_as_planned { picking_up(plan, @towers, steps) }
    count = rest.trailing_zeros() + 1
    ray = board.advance(ray)
    edit stack = @towers[board.start_of(ray)]
    stack = tower.of_word(stack.word >> count) else undo_does_not_fit()
    rest >>= count
  }

  proof if is_as_planned { drops_are_left(move, steps) }
}

// The latest move's own Undo never gets here.
fn undo_does_not_fit() -> never { panic("an Undo from another game had this game's hash") }
