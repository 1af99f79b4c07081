// Listing the legal moves.
part of game

// The moves of one position, worked out a batch at a time. It has its own copy of what it needs, so
// a loop over it may make and unmake moves in the game.
pub type Moves {
  towers: [Tower; 64],
  reaches: Reaches,
  carry_limit: CarryLimit,

  // The squares whose moves haven't been put in a batch.
  placements: Squares,
  sources: Squares,

  // The moves' codes. Those from `at` up to `end` are still to be handed out.
  batch: Batch = [0; batch_size + block_size],
  at: BatchIndex = 0,
  end: BatchIndex = 0,
}

// This holds the 508 spreads that one tower can have, and all the moves of most positions.
const batch_size = 512

type Batch = [u16; batch_size + block_size]
type BatchIndex = Int where 0 <= it <= batch_size

// The codes of the moves that are still to be handed out, in order.
pub spec fn Moves.codes(self) -> [u16] {
  opaque

  @batch[min(@at, @end)..@end]
    + placement_codes(@placements)
    + spread_codes(@towers, @reaches, @carry_limit, @sources)
}

// Each tower that's waiting has some spreads, and they'd fit in an empty batch.
pub spec fn Moves.is_sound(self) -> Bool {
  @at <= @end and are_batchable(@towers, @reaches, @carry_limit, @sources)
}

pub spec fn Game.move_codes(self) -> [u16] {
  (placements, sources) = @starts()
  placement_codes(placements)
    + spread_codes(@towers, @rules.board.reaches, @rules.carry_limit, sources)
}

// Returns each legal move once: the placements, and then the spreads.
pub inline fn Game.moves(self) -> Moves {
  claim never allocates
  claim result.codes() == @move_codes()
  claim if @is_sound() { result.is_sound() }

  proof if @is_sound() { sources_are_batchable(self) }
  (placements, sources) = @starts()
  Moves {
    towers: @towers,
    reaches: @rules.board.reaches,
    carry_limit: @rules.carry_limit,
    placements,
    sources,
  }
}

pub Moves is Iterator {
  fn next(edit self) -> Move? {
    claim never allocates
    claim if (old self).is_sound() {
      @is_sound()
        and if result is some(found) {
          (old self).codes() == [found.code] + @codes()
        } else {
          (old self).codes().is_empty() and @codes().is_empty()
        }
    }

    var at = @at
    if at >= @end {
      if @placements | @sources == 0 { return none }
      @refill()
      at = 0
    }

    @at = at + 1
    move.of_code(@batch[at])
  }
}

// Starts a new batch, with all the placements and the spreads of as many towers as fit.
simd fn Moves.refill(edit self) {
  spec all = placement_codes(old @placements)
    + spread_codes(old @towers, old @reaches, old @carry_limit, old @sources)
  claim @placements == 0
    and @batch[..@end] + spread_codes(@towers, @reaches, @carry_limit, @sources) == all
  claim if (old self).is_sound() and old @placements | old @sources != 0 {
    @end > 0 and are_batchable(@towers, @reaches, @carry_limit, @sources)
  }

  spec is_sound = @is_sound() and @placements | @sources != 0
  var end = write_placements(edit @batch, @placements), sources = @sources
  @placements = 0
  while sources != 0 {
    invariant @batch[..end] + spread_codes(@towers, @reaches, @carry_limit, sources) == all
    invariant if is_sound {
      are_batchable(@towers, @reaches, @carry_limit, sources) and (end > 0 or sources != 0)
    }

    proof if is_sound { first_is_batchable(@towers, @reaches, @carry_limit, sources) }
    from = sources.trailing_zeros()
    lift = lift_of(@towers[from], @carry_limit)
    if lift <= drops.max_block_lift and end <= batch_size - 4 * block_size {
      end = write_few_spreads(edit @batch, end, @reaches, from, lift)
    } else {
      if end + spread_count(@reaches, from, lift) > batch_size { break }
      end = write_spreads(edit @batch, end, @reaches, from, lift)
    }

    sources = masks.clear_first_set_bit(sources)
  }

  (@sources, @end) = (sources, end)
}

// These three add to a batch, and return where it then ends.
inline fn write_placements(edit batch: Batch, squares: Squares) -> Int {
  claim 0 <= result <= 64 and batch[..result] == placement_codes(squares)
  claim (result == 0) == (squares == 0)

  var rest = squares
  count = squares.count_ones()
  for at in 0..count {
    invariant rest.count_ones() == count - at
    invariant batch[..at] + placement_codes(rest) == placement_codes(squares)

    proof clearing_a_bit(rest)
    batch[at] = Move.place(rest.trailing_zeros()).code
    rest = masks.clear_first_set_bit(rest)
  }

  proof clearing_a_bit(rest)
  count
}

// Each line writes a whole block, and the next one overwrites what it didn't need.
inline fn write_few_spreads(
  edit batch: Batch,
  start: Int,
  reaches: Reaches,
  from: Square,
  lift: Lift,
) -> Int {
  proved require lift <= drops.max_block_lift and 0 <= start <= batch_size - 4 * block_size
  claim start <= result <= batch_size
    and batch[..result] == (old batch)[..start] + tower_codes(reaches, from, lift, 4)

  var end = start
  block = drops.block_of(lift, 0, u16(4 * from) << 8)
  for direction in 0..4 {
    invariant start <= end <= start + direction * block_size
    invariant batch[..end] == (old batch)[..start] + tower_codes(reaches, from, lift, direction)

    spec ray = 4 * from + direction
    for k in 0..block_size {
      invariant every j in 0..k { batch[end + j] == code_of(ray, drops.nth_mask(lift, j)) }

      batch[end + k] = block[k] | u16(direction << 8)
    }

    end += drops.mask_count(lift, reaches[4 * from + direction])
  }

  end
}

inline fn write_spreads(
  edit batch: Batch,
  start: Int,
  reaches: Reaches,
  from: Square,
  lift: Lift,
) -> Int {
  proved require 0 <= start and start + tower_codes(reaches, from, lift, 4).size <= batch_size
  claim start <= result <= batch_size
    and batch[..result] == (old batch)[..start] + tower_codes(reaches, from, lift, 4)

  var end = start
  for direction in 0..4 {
    invariant batch[..end] == (old batch)[..start] + tower_codes(reaches, from, lift, direction)

    spec before = batch
    ray = 4 * from + direction
    count = drops.mask_count(lift, reaches[ray])
    var written = 0
    while written < count {
      invariant 0 <= written <= 256 and written % block_size == 0 and batch[..end] == before[..end]
      invariant every j in 0..min(written, count) {
        batch[end + j] == code_of(ray, drops.nth_mask(lift, j))
      }

      block = drops.block_of(lift, written, u16(ray) << 8)
      for k in 0..block_size { batch[end + written + k] = block[k] }
      written += block_size
    }

    end += count
  }

  end
}

// Returns move number `n`, counting from 0, without listing those before it.
pub fn Moves.get(self, n: Int) -> Move? {
  claim never allocates
  claim if @is_sound() { result?.code == @codes().get(n) }

  proof placements_are_counted(@placements)
  proof spreads_are_few(@towers, @reaches, @carry_limit, @sources)
  index = try Size.of(n)
  if index < @end - @at { return move.of_code(@batch[@at + index]) }

  var left = index - (@end - @at), placements = @placements, sources = @sources
  if left < placements.count_ones() {
    for passed in 0..left {
      invariant placement_codes(placements) == placement_codes(@placements)[passed..]

      placements = masks.clear_first_set_bit(placements)
    }

    return Move.place(try board.pop_square(edit placements))
  }

  left -= placements.count_ones()
  spec wanted = spread_codes(@towers, @reaches, @carry_limit, sources).get(left)
  while board.pop_square(edit sources) is some(from) {
    invariant left >= 0
      and spread_codes(@towers, @reaches, @carry_limit, sources).get(left) == wanted

    lift = lift_of(@towers[from], @carry_limit)
    count = spread_count(@reaches, from, lift)
    if left < count { return nth_spread(@reaches, from, lift, left) }
    left -= count
  }

  none
}

pub inline fn Moves.first(self) -> Move? {
  claim if @is_sound() { result?.code == @codes().first() }

  @get(0)
}

// Loose bounds on the spreads of one tower, and of a whole board. The counts claim a bound so that
// their callers' sums need no guard.
const max_tower_spreads = 1024
const max_spreads = 64 * max_tower_spreads

// Counts the moves that are left, without listing them.
pub fn Moves.count(self) -> Int {
  claim never allocates
  claim if @is_sound() { result == @codes().size }
  claim -batch_size <= result <= batch_size + 64 + max_spreads

  proof placements_are_counted(@placements)
  @end - @at + @placements.count_ones() + count_spreads(@towers, @reaches, @carry_limit, @sources)
}

// Counts the legal moves without listing them.
pub inline fn Game.move_count(self) -> Int {
  claim never allocates
  claim result == @move_codes().size

  (placements, sources) = @starts()
  @count_from(placements, sources)
}

// This isn't inline, so that an importer doesn't have to prove its sums again.
fn Game.count_from(self, placements: Squares, sources: Squares) -> Int {
  claim result
    == placement_codes(placements).size
      + spread_codes(@towers, @rules.board.reaches, @rules.carry_limit, sources).size
  claim 0 <= result <= 64 + max_spreads

  proof placements_are_counted(placements)
  placements.count_ones()
    + count_spreads(@towers, @rules.board.reaches, @rules.carry_limit, sources)
}

inline fn count_spreads(
  towers: [Tower; 64],
  reaches: Reaches,
  carry_limit: CarryLimit,
  sources: Squares,
) -> Int {
  spec all = spread_codes(towers, reaches, carry_limit, sources)
  claim result == all.size
  claim 0 <= result <= max_spreads

  var count = 0, rest = sources
  while board.pop_square(edit rest) is some(from) {
    invariant 0 <= count <= max_tower_spreads * (64 - rest.count_ones())
    invariant count + spread_codes(towers, reaches, carry_limit, rest).size == all.size

    count += spread_count(reaches, from, lift_of(towers[from], carry_limit))
  }

  count
}

inline fn spread_count(reaches: Reaches, from: Square, lift: Lift) -> Int {
  claim result == tower_codes(reaches, from, lift, 4).size

  (up, right, down, left) = line_counts(reaches, from, lift)
  up + right + down + left
}

// How many spreads a tower has in each direction.
inline fn line_counts(reaches: Reaches, from: Square, lift: Lift) -> (Int, Int, Int, Int) {
  (
    drops.mask_count(lift, reaches[4 * from]),
    drops.mask_count(lift, reaches[4 * from + 1]),
    drops.mask_count(lift, reaches[4 * from + 2]),
    drops.mask_count(lift, reaches[4 * from + 3]),
  )
}

// This has no branch, since a random move's direction can't be predicted.
inline fn nth_spread(reaches: Reaches, from: Square, lift: Lift, n: Int) -> Move {
  require 0 <= n < spread_count(reaches, from, lift)
  claim result.code == tower_codes(reaches, from, lift, 4)[n]

  (up, right, down, _) = line_counts(reaches, from, lift)
  (first, second, third) = (up, up + right, up + right + down)
  ray = 4 * from + Int(n >= first) + Int(n >= second) + Int(n >= third)
  var index = if n >= first { n - first } else { n }
  index = if n >= second { n - second } else { index }
  index = if n >= third { n - third } else { index }
  move.of_code((u16(ray) << 8) | u16(drops.nth_mask(lift, index)))
}

// The squares that the player to move can place a piece on, and those they can spread from.
inline fn Game.starts(self) -> (Squares, Squares) {
  if @goal_winner() is none { (@placements(@turn), @sources(@turn)) } else { (0, 0) }
}

// Where a player could place a piece, in a game that isn't over.
inline fn Game.placements(self, player: Player) -> Squares {
  if @in_hand(player) > 0 { @empty_squares() } else { 0 }
}

// The towers that a player could spread, in a game that isn't over.
inline fn Game.sources(self, player: Player) -> Squares {
  @tops(player) & @rules.board.with_a_neighbor
}

// The most pieces that can be lifted from a square.
inline fn Game.lift(self, square: Square) -> Lift { lift_of(@tower(square), @rules.carry_limit) }

inline fn lift_of(stack: Tower, carry_limit: CarryLimit) -> Lift {
  min(stack.height(), carry_limit)
}
