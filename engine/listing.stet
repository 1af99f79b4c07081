// Listing the legal moves.
part of game

// The moves of one position, worked out a batch at a time. It has its own copy of what it needs, so
// a loop over it may make and unmake moves in the game.
pub type Moves {
  towers: [Tower; 64],
  reaches: Reaches,
  carry_limit: CarryLimit,

  // The squares whose moves haven't been put in a batch.
  placements: Squares,
  sources: Squares,

  // The moves' codes. Those from `at` up to `end` are still to be handed out.
  batch: [u16; batch_size + block_size] = [0; batch_size + block_size],
  at: BatchIndex = 0,
  end: BatchIndex = 0,
}

// This holds the 508 spreads that one tower can have, and all the moves of most positions.
const batch_size = 512

type BatchIndex = Int where 0 <= it <= batch_size

// Returns each legal move once: the placements, and then the spreads.
pub inline fn Game.moves(self) -> Moves {
  claim never allocates

  (placements, sources) = @starts()
  Moves {
    towers: @towers,
    reaches: @rules.board.reaches,
    carry_limit: @rules.carry_limit,
    placements,
    sources,
  }
}

pub Moves is Iterator {
  inline fn next(edit self) -> Move? {
    claim never allocates

    var at = @at
    if at >= @end {
      if @placements | @sources == 0 { return none }
      @refill()
      at = 0
    }

    @at = at + 1
    move.of_code(@batch[at])
  }
}

// Starts a new batch, with all the placements and the spreads of as many towers as fit.
simd fn Moves.refill(edit self) {
  var end: BatchIndex = @placements.count_ones(), sources = @sources
  for edit code in @batch[..end] {
    code = Move.place(@placements.trailing_zeros()).code
    @placements = masks.clear_first_set_bit(@placements)
  }

  while sources != 0 {
    from = sources.trailing_zeros()
    lift = lift_of(@towers[from], @carry_limit)
    if lift <= drops.max_block_lift and end <= batch_size - 4 * block_size {
      // Each line writes a whole block, and the next one overwrites what it didn't need.
      block = drops.block_of(lift, 0, u16(4 * from) << 8)
      for direction in 0..4 {
        for k in 0..block_size { @batch[end + k] = block[k] | u16(direction << 8) }
        end += drops.mask_count(lift, @reaches[4 * from + direction])
      }
    } else {
      if end + spread_count(@reaches, from, lift) > batch_size { break }
      for ray in 4 * from..4 * from + 4 {
        count = drops.mask_count(lift, @reaches[ray])
        for start in 0..count by block_size {
          block = drops.block_of(lift, start, u16(ray) << 8)
          for k in 0..block_size { @batch[end + start + k] = block[k] }
        }

        end += count
      }
    }

    sources = masks.clear_first_set_bit(sources)
  }

  (@sources, @end) = (sources, end)
}

// Returns move number `n`, counting from 0, without listing those before it.
pub inline fn Moves.get(self, n: Int) -> Move? {
  claim never allocates

  if n < 0 { return none }
  if n < @end - @at { return move.of_code(@batch[@at + n]) }

  var left = n - (@end - @at), placements = @placements, sources = @sources
  if left < placements.count_ones() {
    for _ in 0..left { placements = masks.clear_first_set_bit(placements) }
    return Move.place(placements.trailing_zeros())
  }

  left -= placements.count_ones()
  while board.pop_square(edit sources) is some(from) {
    lift = lift_of(@towers[from], @carry_limit)
    count = spread_count(@reaches, from, lift)
    if left < count { return nth_spread(@reaches, from, lift, left) }
    left -= count
  }

  none
}

pub inline fn Moves.first(self) -> Move? { @get(0) }

// Counts the moves that are left, without listing them.
pub inline fn Moves.count(self) -> Int {
  claim never allocates

  @end - @at + @placements.count_ones() + count_spreads(@towers, @reaches, @carry_limit, @sources)
}

// Counts the legal moves without listing them.
pub inline fn Game.move_count(self) -> Int {
  claim never allocates

  (placements, sources) = @starts()
  placements.count_ones()
    + count_spreads(@towers, @rules.board.reaches, @rules.carry_limit, sources)
}

inline fn count_spreads(
  towers: [Tower; 64],
  reaches: Reaches,
  carry_limit: CarryLimit,
  sources: Squares,
) -> Int {
  var count = 0, rest = sources
  while board.pop_square(edit rest) is some(from) {
    count += spread_count(reaches, from, lift_of(towers[from], carry_limit))
  }

  count
}

inline fn spread_count(reaches: Reaches, from: Square, lift: Lift) -> Int {
  var count = 0
  for direction in 0..4 {
    count += drops.mask_count(lift, reaches[4 * from + direction])
  }

  count
}

// This has no branch, since a random move's direction can't be predicted.
inline fn nth_spread(reaches: Reaches, from: Square, lift: Lift, n: Int) -> Move {
  var ray = 4 * from, index = n, passed = 0
  for direction in 0..3 {
    passed += drops.mask_count(lift, reaches[4 * from + direction])
    ray += Int(n >= passed)
    index = if n >= passed { n - passed } else { index }
  }

  move.of_code((u16(ray) << 8) | u16(drops.nth_mask(lift, index)))
}

// The squares that the player to move can place a piece on, and those they can spread from.
inline fn Game.starts(self) -> (Squares, Squares) {
  if @goal_winner() is none { (@placements(@turn), @sources(@turn)) } else { (0, 0) }
}

// Where a player could place a piece, in a game that isn't over.
inline fn Game.placements(self, player: Player) -> Squares {
  if @in_hand(player) > 0 { @empty_squares() } else { 0 }
}

// The towers that a player could spread, in a game that isn't over.
inline fn Game.sources(self, player: Player) -> Squares {
  @tops(player) & @rules.board.with_a_neighbor
}

// The most pieces that can be lifted from a square.
inline fn Game.lift(self, square: Square) -> Lift { lift_of(@tower(square), @rules.carry_limit) }

inline fn lift_of(stack: Tower, carry_limit: CarryLimit) -> Lift {
  min(stack.height(), carry_limit)
}
