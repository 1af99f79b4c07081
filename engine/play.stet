// Making moves, and taking them back.
part of game

import masks

pub type IllegalMove =
  | game_is_over
  | off_board
  | hand_is_empty
  | square_is_taken
  | not_own_tower
  | over_carry_limit
  | tower_too_short

pub IllegalMove is Shown {
  fn text(self) -> Text {
    match self {
      :game_is_over => "a player has already reached the goal"
      :off_board => "that goes over an edge or into a hole"
      :hand_is_empty => "the player has no pieces in hand"
      :square_is_taken => "a piece can only be placed on an empty square"
      :not_own_tower => "only the owner of a tower's top piece can spread it"
      :over_carry_limit => "that lifts more pieces than the carrying limit"
      :tower_too_short => "that lifts more pieces than the tower has"
    }
  }
}

// What a move overwrites. The towers past its target aren't kept, since picking up the dropped
// pieces restores them.
pub type Undo {
  pub readonly move: Move,
  mover: Player,
  history: u64,
  empty: Squares,
  white_tops: Squares,
  source: Tower,
  target: Tower,
  spills: Spills,
  pub readonly start: ProofOnly<Game>,  // Where the move was made.
}

// Whether `make` returned this in a sound game, and its move led to this position. Later moves may
// have been made and unmade since.
pub spec fn Undo.led_to(self, game: Game) -> Bool {
  opaque

  @start.is_sound()
    and @start.is_legal(@move)
    and game.follows(@start, @move)
    and game.is_latest(self)
    and @mover == @start.turn
    and @history == @start.history
    and @empty == @start.empty
    and @white_tops == @start.white_tops
    and @source == @start.tower(@move.square())
    and @target == @start.tower(@move.target())
    and @spills == spills_after(plan_of(@start, @move), @move.distance())
}

// The rules' own test of a move, with none of the code's shortcuts.
pub spec fn Game.is_legal(self, move: Move) -> Bool {
  stack = @tower(move.square())
  if not @is_open() or not @rules.board.has(move.square()) { return false }
  if move.is_placement() { return stack.is_empty() and @in_hand(@turn) > 0 }

  stack.top() == @turn
    and move.carried() <= min(stack.height(), @rules.carry_limit)
    and @rules.board.has_line(move.square(), move.direction(), move.distance())
}

// Whether this is the position that a legal move leads to.
pub spec fn Game.follows(self, start: Game, move: Move) -> Bool {
  opaque

  @rules == start.rules
    and @sides == start.sides
    and @room == start.room
    and @turn == start.turn.opponent()
    and @has_true_bitboards()
    and if move.is_placement() {
      @towers == start.towers.with_item_at(move.square(), Tower.single(start.turn))
        and @hands == start.hands.with_item_at(Int(start.turn), start.in_hand(start.turn) - 1)
        and @captives == start.captives
    } else {
      @towers == plan_of(start, move).towers_after(move.distance())
        and @has_overflow_of(plan_of(start, move), start)
    }
}

pub spec fn plan_of(game: Game, move: Move) -> Spread {
  Spread { towers: game.towers, move, height_limit: game.rules.height_limit }
}

// Says why the player to move can't make this move, or returns none if it's legal.
pub inline fn Game.refusal(self, move: Move) -> IllegalMove? {
  claim if @is_sound() { (result is none) == @is_legal(move) }

  if @is_won() { return :game_is_over }
  is_legal = if move.is_placement() { @can_place(move.square()) } else { @can_spread(move) }
  if is_legal { none } else { @fault_in(move) }
}

inline fn Game.can_place(self, square: Square) -> Bool {
  board.has(@empty, square) and @in_hand(@turn) > 0
}

inline fn Game.can_spread(self, move: Move) -> Bool { @left_by(move) is not none }

// Returns what a spread would leave on its own square, or none if it can't be made.
fn Game.left_by(self, move: Move) -> Tower? {
  claim if @is_sound() and @is_open() and not move.is_placement() {
    (result is not none) == @is_legal(move)
  }

  claim if result is some(left) { left.word == @tower(move.square()).word >> move.carried() }

  proof board.lines_are_measured(@rules.board, move.square(), move.direction(), move.distance())
  proof tower.room_for(Tower.empty(), move.carried(), @rules.height_limit)
  source = @tower(move.square())

  // These keep the proof quick.
  prove if @is_sound() and source.height() > 0 { @rules.board.has(move.square()) }
  prove if source.height() > 0 {
    (source.top() == @turn) == ((source.word ^ u64(Int(@turn))) & 1 == 0)
  }

  if (source.word ^ u64(Int(@turn))) & 1 == 0
      and source.has_at_least(move.carried())
      and move.distance() <= @rules.board.reach_of(move.ray())
      and @room.is_within_carry(move.carried()) {
    source.split(move.carried()).0
  } else {
    none
  }
}

// Says what's wrong with a move that can't be made.
fn Game.fault_in(self, move: Move) -> IllegalMove {
  if not @rules.board.has(move.square()) { return :off_board }
  if move.is_placement() {
    return if @in_hand(@turn) == 0 { :hand_is_empty } else { :square_is_taken }
  }

  source = @tower(move.square())
  if source.top() != @turn { return :not_own_tower }
  if move.carried() > @rules.carry_limit { return :over_carry_limit }
  if source.has_at_least(move.carried()) { :off_board } else { :tower_too_short }
}

// Makes a move, and returns what `unmake` needs to take it back. An illegal move changes nothing.
pub inline fn Game.make(edit self, move: Move) -> Undo fails IllegalMove {
  claim never allocates
  claim fails == ((old self).refusal(move) is not none)
  claim if fails { identical(self, old self) }
  claim if (old self).is_sound() { @is_sound() and succeeds == (old self).is_legal(move) }
  claim if (old self).is_sound() and succeeds {
    @follows(old self, move)
      and result.led_to(self)
      and result.move == move
      and result.start == old self
  }

  spec start = self
  if @is_won() { fail :game_is_over }
  proof spread_is_possible(start, move)
  var undo = @undo_for(move)
  if move.is_placement() {
    if not @can_place(move.square()) { fail @fault_in(move) }
    @place(move.square())
  } else {
    left = @left_by(move) else fail @fault_in(move)
    undo.spills = @spread(move, undo.source, left, undo.target)
  }

  @pass_turn(undo)
  proof move_keeps_game_sound(start, move, self)
  undo
}

// Takes back the latest move that's still standing, in this game or a copy of it. Any other Undo
// would put back towers from the wrong position, so it panics on one that fails `is_latest`.
pub inline fn Game.unmake(edit self, undo: Undo) {
  require @is_latest(undo)
  claim never allocates
  claim if undo.led_to(old self) { @is_back_at(undo.start) and @is_sound() }

  spec plan = plan_of(undo.start, undo.move)
  spec is_spread = undo.led_to(self) and not undo.move.is_placement()
  spec made = self
  proof undo_is_possible(undo, self)
  @empty = undo.empty
  @white_tops = undo.white_tops
  @is_known_open = true
  @history = undo.history
  @turn = undo.mover
  @towers[undo.move.square()] = undo.source
  @towers[undo.move.target()] = undo.target
  mask = u64(undo.move.drop_mask())
  if mask == 0 {
    edit hand = @hands[Int(undo.mover)]
    hand = hand.checked_add(1) else undo_does_not_fit()
  }

  proof if is_spread { undoing_starts(plan) }

  // One test passes over the usual move, which went at most one square and pushed nothing out.
  if masks.clear_first_set_bit(mask) | undo.spills != 0 {
    @pick_up(undo.move, proof_only(plan))
    if undo.spills != 0 { @put_back(undo.move, undo.spills, proof_only(plan)) }
  }

  proof if is_spread and undo.spills == 0 { undoing_ends(plan, @towers, undo.move.distance()) }
  prove if undo.led_to(made) { @towers == undo.start.towers }
  prove if undo.led_to(made) {
    @hands == undo.start.hands and @captives == undo.start.captives
  }
}

// The two are alike in every field, except that this one is known not to be won.
pub spec fn Game.is_back_at(self, start: Game) -> Bool {
  self == Game { ..start, is_known_open: true }
}

// Takes a spread's pieces back off the towers past its target.
fn Game.pick_up(edit self, move: Move, plan: ProofOnly<Spread>) {
  spec is_fit =
    plan.is_possible() and move == plan.move and is_undone(old @towers, plan, 1, move.distance())
  claim if is_fit { is_undone(@towers, plan, move.distance(), move.distance()) }

  var ray = board.advance(move.ray()), rest = drops.without_first(move.drop_mask())
  spec var steps = 1
  proof if is_fit { first_step(plan) }

  while rest != 0 {
    invariant if is_fit {
      1 <= steps <= move.distance() and rest == move.mask_after(steps)
    }

    invariant if is_fit { ray == move.ray_at(steps) }
    invariant if is_fit { is_undone(@towers, plan, steps, move.distance()) }

    proof if is_fit { drops_are_left(move, steps) }
    spec steps += 1
    proof if is_fit { picking_up(plan, @towers, steps) }
    count = rest.trailing_zeros() + 1
    ray = board.advance(ray)
    edit stack = @towers[board.start_of(ray)]
    stack = tower.of_word(stack.word >> count) else undo_does_not_fit()
    rest >>= count
  }

  proof if is_fit { drops_are_left(move, steps) }
}

// The latest move's own Undo never gets here.
fn undo_does_not_fit() -> never { panic("an Undo from another game had this game's hash") }

// Whether `unmake` would accept this Undo. It compares 64-bit hashes, which catches a caller's
// mistake. Starts can be built to pass it with each other's Undos, and a game that unmakes one of
// those is no longer sound.
pub inline fn Game.is_latest(self, undo: Undo) -> Bool {
  @history == mix(undo.history, undo.move.code)
}

// Like `make`, for a search that knows that its moves are legal.
inline fn Game.make_legal(edit self, move: Move) -> Undo {
  claim if (old self).is_sound() and (old self).is_legal(move) {
    @is_sound() and result.led_to(self) and result.move == move and result.start == old self
  }

  spec start = self
  proof spread_is_possible(start, move)
  var undo = @undo_for(move)
  if move.is_placement() {
    @place(move.square())
  } else {
    undo.spills = @spread(move, undo.source, undo.source.split(move.carried()).0, undo.target)
  }

  @pass_turn(undo)
  proof move_keeps_game_sound(start, move, self)
  undo
}

inline fn Game.undo_for(self, move: Move) -> Undo {
  Undo {
    move,
    mover: @turn,
    history: @history,
    empty: @empty,
    white_tops: @white_tops,
    source: @tower(move.square()),
    target: @tower(move.target()),
    spills: 0,
    start: proof_only(self),
  }
}

inline fn Game.pass_turn(edit self, undo: Undo) {
  @history = mix(undo.history, undo.move.code)
  @turn = undo.mover.opponent()
  @is_known_open = false
}

inline fn Game.place(edit self, square: Square) {
  claim if (old self).has_true_bitboards() and (old self).can_place(square) {
    @has_true_bitboards()
  }

  @towers[square] = Tower.single(@turn)
  @empty &= ~board.only(square)
  @white_tops |= u64(Int(@turn) ^ 1) << square
  @hands[Int(@turn)] -= 1
}

// Neither this nor `cover` branches on a top, since tops are hard to predict. An empty tower's word
// ends like one that black tops, so white's bitboard changes just where a word's last bit does.
inline fn Game.spread(edit self, move: Move, source: Tower, left: Tower, target: Tower) -> Spills {
  spec plan = plan_of(old self, move)
  spec is_fit = (old self).can_carry_out(plan)
    and source == plan.source()
    and left.word == source.word >> move.carried()
    and target == plan.base(1)
  claim if is_fit {
    @has_spread(plan, move.distance())
      and @has_overflow_of(plan, old self)
      and result == spills_after(plan, move.distance())
  }

  @lift_off(move.square(), source, left)
  proof if is_fit { first_step(plan) }

  // Most spreads go one square, and need no loop.
  if move.distance() == 1 and @room.landing(move, source, target) is some(stack) {
    proof if is_fit { next_step(plan, 1, @rules, @room) }
    @cover(move.target(), target, stack)
    proof if is_fit { no_spills(plan, 1) }

    return 0
  }

  @drop_all(move, source, target, proof_only(plan))
}

// Makes all of a spread's drops, once its pieces have been lifted off `source`.
fn Game.drop_all(
  edit self,
  move: Move,
  source: Tower,
  target: Tower,
  plan: ProofOnly<Spread>,
) -> Spills {
  require not move.is_placement()

  spec is_fit = (old self).is_midway(plan, 0)
    and move == plan.move
    and source == plan.source()
    and target == plan.base(1)
  claim if is_fit {
    @has_spread(plan, move.distance())
      and @has_overflow_of(plan, old self)
      and result == spills_after(plan, move.distance())
  }

  proof if is_fit { first_step(plan) }
  var ray = board.advance(move.ray()), base = target

  // The carried pieces wait at the high end of the word, and each drop rotates its own to the low.
  var owners = source.word.rotate_right(move.carried()), rest = u64(move.drop_mask())
  spec var step = 1
  loop {
    invariant if is_fit {
      1 <= step <= move.distance()
        and @has_spread(plan, step - 1)
        and spills_after(plan, step - 1) == 0
        and ray == move.ray_at(step)
        and base == plan.base(step)
        and owners == owners_after(plan, step - 1)
        and rest == move.mask_after(step - 1)
    }

    proof if is_fit { next_step(plan, step, @rules, @room) }
    count = rest.trailing_zeros() + 1
    if not @room.fits(base, count) {
      return @finish_with_overflow(
        ray,
        owners,
        u8(rest),
        proof_only(Progress { plan, steps: step - 1 }),
      )
    }

    owners = owners.rotate_left(count)
    @cover(board.start_of(ray), base, base.with_pieces(owners, count))
    rest >>= count
    proof if is_fit { no_spills(plan, step) }
    if rest == 0 { return 0 }
    ray = board.advance(ray)
    base = @tower(board.start_of(ray))
    spec step += 1
    proof if is_fit { spread.base_is_untouched(plan, step) }
  }
}

// Replaces `source`, which is the tower on this square, with what's left of it.
inline fn Game.lift_off(edit self, square: Square, source: Tower, left: Tower) {
  claim if (old self).has_true_bitboards()
      and source == (old self).tower(square)
      and not source.is_empty()
      and @rules.board.has(square) {
    @has_true_bitboards()
  }

  @towers[square] = left
  @empty |= u64(Int(left.is_empty())) << square
  @white_tops ^= ((left.word ^ source.word) & 1) << square
}

// Replaces `base`, which is the tower on this square, with one that isn't empty.
inline fn Game.cover(edit self, square: Square, base: Tower, stack: Tower) {
  claim if (old self).has_true_bitboards()
      and base == (old self).tower(square)
      and not stack.is_empty() {
    @has_true_bitboards()
  }

  @towers[square] = stack
  @empty &= ~board.only(square)
  @white_tops ^= ((base.word ^ stack.word) & 1) << square
}

// Starts the history from the position and the rules that decide what a move does, so that another
// game's Undo is unlikely to match by accident.
fn Game.restart_history(edit self) {
  @history = mix_word(0, @rules.board.squares)
  @history = mix_word(@history, u64(@rules.height_limit))
  @history = mix_word(@history, u64(Int(@rules.overflow)))
  @history = mix_word(@history, u64(Int(@turn)))
  for stack in @towers { @history = mix_word(@history, stack.word) }
  for count in @hands { @history = mix_word(@history, count) }
  for count in @captives { @history = mix_word(@history, count) }
}

// Adds a move's code to a hash. The factor is 2^64 over the golden ratio. A product only carries a
// change upward, so one in a wider number's high bits could be canceled by the next number.
inline fn mix(hash: u64, code: u16) -> u64 {
  (hash.rotate_left(29) ^ u64(code)) *% 0x9e37_79b9_7f4a_7c15
}

// Adds a whole word to a hash, so that each of its bits can change any of the result's. This is
// SplitMix64's finalizer.
fn mix_word(hash: u64, word: u64) -> u64 {
  var mixed = hash ^ word
  mixed = (mixed ^ (mixed >> 30)) *% 0xbf58_476d_1ce4_e5b9
  mixed = (mixed ^ (mixed >> 27)) *% 0x94d0_49bb_1331_11eb
  mixed ^ (mixed >> 31)
}
