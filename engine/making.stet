// Making a move.
//
// A spread is proved to follow a plan, which is a Spread. A function's `is_as_planned` is what its
// claim assumes: that the game and the arguments are as the plan says. It's never tested at run
// time.
part of game

// Whether this is the position that a legal move leads to.
pub spec fn Game.follows(self, start: Game, move: Move) -> Bool {
  opaque

  @rules == start.rules
    and @sides == start.sides
    and @room == start.room
    and @turn == start.turn.opponent()
    and @has_true_bitboards()
    and if move.is_placement() {
      @towers == start.towers.with_item_at(move.square(), Tower.single(start.turn))
        and @hands == start.hands.with_item_at(Int(start.turn), start.in_hand(start.turn) - 1)
        and @captives == start.captives
    } else {
      @towers == plan_of(start, move).towers_after(move.distance())
        and @has_overflow_of(plan_of(start, move), start)
    }
}

pub spec fn plan_of(game: Game, move: Move) -> Spread {
  Spread { towers: game.towers, move, height_limit: game.rules.height_limit }
}

// Makes a move, and returns what `unmake` needs to take it back. An illegal move changes nothing.
pub inline fn Game.make(edit self, move: Move) -> Undo fails IllegalMove {
  claim never allocates
  claim fails == ((old self).refusal(move) is not none)
  claim if fails { identical(self, old self) }
  claim if (old self).is_sound() { @is_sound() and succeeds == (old self).is_legal(move) }
  claim if (old self).is_sound() and succeeds {
    @follows(old self, move)
      and result.led_to(self)
      and result.move == move
      and result.start == old self
  }

  spec start = self
  if @is_won() { fail :game_is_over }
  proof spread_is_possible(start, move)
  var undo = @undo_for(move)
  if move.is_placement() {
    if not @can_place(move.square()) { fail @fault_in(move) }
    @place(move.square())
  } else {
    if not @lift_off_if_legal(move) { fail @fault_in(move) }
    undo.spills = @drop_lifted(move, undo.source, undo.target, proof_only(plan_of(start, move)))
  }

  @pass_turn(undo)
  proof move_keeps_game_sound(start, move, self)
  undo
}

// Like `make`, for a search that knows that its moves are legal.
inline fn Game.make_legal(edit self, move: Move) -> Undo {
  claim if (old self).is_sound() and (old self).is_legal(move) {
    @is_sound() and result.led_to(self) and result.move == move and result.start == old self
  }

  spec start = self
  proof spread_is_possible(start, move)
  var undo = @undo_for(move)
  if move.is_placement() {
    @place(move.square())
  } else {
    @lift_off(move)
    undo.spills = @drop_lifted(move, undo.source, undo.target, proof_only(plan_of(start, move)))
  }

  @pass_turn(undo)
  proof move_keeps_game_sound(start, move, self)
  undo
}

inline fn Game.pass_turn(edit self, undo: Undo) {
  @history = mix(undo.history, undo.move.code)
  @turn = undo.mover.opponent()
  @is_known_open = false
}

inline fn Game.place(edit self, square: Square) {
  claim if (old self).has_true_bitboards() and (old self).can_place(square) {
    @has_true_bitboards()
  }

  @towers[square] = Tower.single(@turn)
  @empty &= ~board.only(square)
  @white_tops |= u64(Int(@turn) ^ 1) << square
  @hands[Int(@turn)] -= 1
}

// Starts a spread, or returns false and changes nothing. This isn't inline, so that the proof that
// the tower is tall enough for `lift_off` is found once, here, and not in each importer.
fn Game.lift_off_if_legal(edit self, move: Move) -> Bool {
  spec plan = plan_of(old self, move)
  claim result == (old self).can_spread(move)
  claim if not result { identical(self, old self) }
  claim if result and (old self).can_carry_out(plan) { @is_midway(plan, 0) }

  if not @can_spread(move) { return false }
  @lift_off(move)
  true
}

// Takes the pieces that a spread carries off its tower.
//
// Neither this nor `cover` branches on a top, since tops are hard to predict. An empty tower's word
// ends like one that black tops, so white's bitboard changes just where a word's last bit does.
inline fn Game.lift_off(edit self, move: Move) {
  spec plan = plan_of(old self, move)
  claim if (old self).can_carry_out(plan) { @is_midway(plan, 0) }

  proof if @can_carry_out(plan) { first_step(plan) }
  square = move.square()
  source = @tower(square)
  left = source.split(move.carried()).0
  @towers[square] = left
  @empty |= u64(Int(left.is_empty())) << square
  @white_tops ^= ((left.word ^ source.word) & 1) << square
}

// Finishes a spread whose pieces have been lifted. `source` and `target` are the towers on its own
// square and the next, from before the move.
inline fn Game.drop_lifted(
  edit self,
  move: Move,
  source: Tower,
  target: Tower,
  plan: ProofOnly<Spread>,
) -> Spills {
  spec is_as_planned = (old self).is_ready_to_drop(plan, move, source, target)
  claim if is_as_planned {
    @has_spread(plan, move.distance())
      and @has_overflow_of(plan, old self)
      and result == spills_after(plan, move.distance())
  }

  proof if is_as_planned { first_step(plan) }

  // Most spreads go one square, and need no loop.
  if move.distance() == 1 and @room.tower_after_drop(move, source, target) is some(stack) {
    proof if is_as_planned { next_step(plan, 1, @rules, @room) }
    @cover(move.target(), target, stack)
    proof if is_as_planned { no_spills(plan, 1) }

    return 0
  }

  @drop_all(move, source, target, plan)
}

// Like `drop_lifted`, for a spread of any length, with or without overflow. This isn't inline, so
// that an importer doesn't have to prove its loop's shifts and indexes again.
fn Game.drop_all(
  edit self,
  move: Move,
  source: Tower,
  target: Tower,
  plan: ProofOnly<Spread>,
) -> Spills {
  require not move.is_placement()

  spec is_as_planned = (old self).is_ready_to_drop(plan, move, source, target)
  claim if is_as_planned {
    @has_spread(plan, move.distance())
      and @has_overflow_of(plan, old self)
      and result == spills_after(plan, move.distance())
  }

  proof if is_as_planned { first_step(plan) }
  var ray = board.advance(move.ray()), base = target

  // The carried pieces wait at the high end of the word, and each drop rotates its own to the low.
  var owners = source.word.rotate_right(move.carried()), rest = u64(move.drop_mask())
  spec var step = 1
  loop {
    invariant if is_as_planned {
      1 <= step <= move.distance()
        and @has_spread(plan, step - 1)
        and spills_after(plan, step - 1) == 0
        and ray == move.ray_at(step)
        and base == plan.base(step)
        and owners == owners_after(plan, step - 1)
        and rest == move.mask_after(step - 1)
    }

    proof if is_as_planned { next_step(plan, step, @rules, @room) }
    count = rest.trailing_zeros() + 1
    if not @room.fits(base, count) {
      return @finish_with_overflow(
        ray,
        owners,
        u8(rest),
        proof_only(Progress { plan, steps: step - 1 }),
      )
    }

    owners = owners.rotate_left(count)
    @cover(board.start_of(ray), base, base.with_pieces(owners, count))
    rest >>= count
    proof if is_as_planned { no_spills(plan, step) }
    if rest == 0 { return 0 }
    ray = board.advance(ray)
    base = @tower(board.start_of(ray))
    spec step += 1
    proof if is_as_planned { spread.base_is_untouched(plan, step) }
  }
}

// Replaces `base`, which is the tower on this square, with one that isn't empty.
inline fn Game.cover(edit self, square: Square, base: Tower, stack: Tower) {
  claim if (old self).has_true_bitboards()
      and base == (old self).tower(square)
      and not stack.is_empty() {
    @has_true_bitboards()
  }

  @towers[square] = stack
  @empty &= ~board.only(square)
  @white_tops ^= ((base.word ^ stack.word) & 1) << square
}
