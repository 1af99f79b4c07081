// Making moves, and taking them back.
part of game

pub type IllegalMove =
  | game_is_over
  | off_board
  | hand_is_empty
  | square_is_taken
  | not_own_tower
  | over_carry_limit
  | tower_too_short

pub IllegalMove is Shown {
  fn text(self) -> Text {
    match self {
      :game_is_over => "a player has already reached the goal"
      :off_board => "that goes over an edge or into a hole"
      :hand_is_empty => "the player has no pieces in hand"
      :square_is_taken => "a piece can only be placed on an empty square"
      :not_own_tower => "only the owner of a tower's top piece can spread it"
      :over_carry_limit => "that lifts more pieces than the carrying limit"
      :tower_too_short => "that lifts more pieces than the tower has"
    }
  }
}

// All that a move may overwrite. `line` has the towers from the move's own square onward.
pub type Undo {
  pub readonly move: Move,
  history: u64,
  line: [Tower; 8],
  top_owners: [Squares; 2],
  hands: [u32; 2],
  captives: [u32; 2],
}

// Says why the player to move can't make this move, or returns none if it's legal.
pub inline fn Game.refusal(self, move: Move) -> IllegalMove? {
  square = move.square()
  if @goal_winner() is not none { return :game_is_over }
  if not @rules.board.has(square) { return :off_board }
  if move.is_placement() {
    if @in_hand(@turn) == 0 { return :hand_is_empty }
    return if @tower(square).is_empty() { none } else { :square_is_taken }
  }

  if not board.has(@tops(@turn), square) { return :not_own_tower }
  if move.carried() > @rules.carry_limit { return :over_carry_limit }
  if not @tower(square).has_at_least(move.carried()) { return :tower_too_short }
  if move.distance() > @rules.board.reach(square, move.direction()) { return :off_board }
  none
}

// Makes a move, and returns what `unmake` needs to take it back. An illegal move changes nothing.
pub inline fn Game.make(edit self, move: Move) -> Undo fails IllegalMove {
  claim never allocates
  claim fails == ((old self).refusal(move) is not none)
  claim if fails { identical(self, old self) }
  tested claim if (old self).is_sound() { @is_sound() }

  if @refusal(move) is some(reason) { fail reason }
  @make_legal(move)
}

// Takes back the latest move that's still standing, in this game or a copy of it. Any other Undo
// would put back towers from the wrong position, so it panics.
pub inline fn Game.unmake(edit self, undo: Undo) {
  require @is_latest(undo)
  claim never allocates

  from = undo.move.square()
  step = undo.move.direction().step
  for distance in 0..=undo.move.distance() { @towers[from + distance * step] = undo.line[distance] }
  @top_owners = undo.top_owners
  @hands = undo.hands
  @captives = undo.captives
  @is_known_open = true
  @history = undo.history
  @turn = @turn.opponent()
}

// Whether this is the Undo that `unmake` would accept. It compares 64-bit hashes.
pub inline fn Game.is_latest(self, undo: Undo) -> Bool {
  @history == mix(undo.history, undo.move.code)
}

inline fn Game.make_legal(edit self, move: Move) -> Undo {
  var undo = Undo {
    move,
    history: @history,
    line: [Tower.empty(); 8],
    top_owners: @top_owners,
    hands: @hands,
    captives: @captives,
  }

  if move.is_placement() {
    @set_tower(move.square(), Tower.single(@turn))
    @hands[Int(@turn)] -= 1
  } else {
    @spread(move, edit undo.line)
  }

  @history = mix(@history, move.code)
  @turn = @turn.opponent()
  @is_known_open = false
  undo
}

inline fn Game.spread(edit self, move: Move, edit line: [Tower; 8]) {
  source = @tower(move.square())
  step = move.direction().step
  var square = move.square(), carried = move.carried(), distance = 0
  line[0] = source
  @set_tower(square, source.split(carried).0)

  drops.each_drop(move.drop_mask(), count => {
    square += step
    distance += 1
    carried -= count
    line[distance] = @tower(square)

    // The pieces to drop are the ones just under those that are carried further.
    @land(square, source.split(carried).0, count)
  })
}

// Drops the top `count` pieces of `source` on a square. The overflow comes off first, so that a
// tower never needs more than its word. It's all from the tower that was there, since the dropped
// pieces came from one that was within the limit.
inline fn Game.land(edit self, square: Square, source: Tower, count: Height) {
  room = @rules.height_limit - count
  var base = @tower(square)
  if base.has_at_least(room + 1) {
    (overflow, kept) = base.split(room)
    edit pool = if @rules.overflow == :captured { @captives } else { @hands }
    pool[0] += u32(overflow.count(:white))
    pool[1] += u32(overflow.count(:black))
    base = kept
  }

  @set_tower(square, base.with_top_of(source, count))
}

// Starts the history from the position and the rules that decide what a move does, so that another
// game's Undo doesn't match.
fn Game.restart_history(edit self) {
  @history = mix(@rules.board.squares, u64(@rules.height_limit))
  @history = mix(@history, u64(Int(@rules.overflow)))
  @history = mix(@history, u64(Int(@turn)))
  for stack in @towers { @history = mix(@history, stack.word) }
  for count in @hands { @history = mix(@history, count) }
  for count in @captives { @history = mix(@history, count) }
}

// Adds a number to a hash. The factor is 2^64 over the golden ratio.
inline fn mix(hash: u64, number: u64) -> u64 {
  (hash.rotate_left(29) ^ number) *% 0x9e37_79b9_7f4a_7c15
}
