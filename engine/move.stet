// A move in 16 bits, and its name.
import ./board { Direction, Ray, Square, Squares }
import ./drops { DropMask }

// From the top bit down, the code has 6 bits of square, 2 of direction and a drop mask. A placement
// has only its square, so no move has two codes.
pub type Move { pub readonly code: u16 }

pub Move is Equal

// Puts a piece from the hand on an empty square.
pub inline fn Move.place(square: Square) -> Move { Move { code: u16(square) << 10 } }

// Lifts pieces off a tower, and leaves counts[0] of them on the next square, counts[1] on the one
// after, and so on. It's none unless the counts are all positive, and come to between 1 and 8.
pub fn Move.spread(from: Square, direction: Direction, counts: [Int]) -> Move? {
  claim if result is some(move) { move.is_well_formed() }

  with_mask(from, direction, try drops.mask_of(counts))
}

// The code has to be one that this module made.
pub inline fn of_code(code: u16) -> Move { Move { code } }

pub inline fn with_mask(from: Square, direction: Direction, mask: DropMask) -> Move {
  require mask != 0
  claim result.square() == from and result.direction() == direction and result.drop_mask() == mask

  Move { code: (u16(from) << 10) | (u16(Int(direction)) << 8) | u16(mask) }
}

pub inline fn Move.is_placement(self) -> Bool { @drop_mask() == 0 }

// Whether this is a code that `place` or `with_mask` could make.
pub spec fn Move.is_well_formed(self) -> Bool {
  not @is_placement() or self == Move.place(@square())
}

// Placements are listed first, by square. Spreads follow by square, direction, distance and mask.
pub spec fn Move.rank(self) -> Int {
  if @is_placement() { return @square() }
  64 + 4096 * (4 * @square() + Int(@direction())) + drops.rank_of(@drop_mask())
}

// Returns where a piece is placed, or where a spread starts.
pub inline fn Move.square(self) -> Square { @code >> 10 }

// Returns which way a spread goes. It means nothing for a placement.
pub inline fn Move.direction(self) -> Direction { Direction.all[(@code >> 8) & 3] }

internal inline fn Move.ray(self) -> Ray {
  claim result == board.ray_from(@square(), @direction())

  u8(@code >> 8)
}

// The first square that a spread drops pieces on. It means nothing for a placement.
internal inline fn Move.target(self) -> Square { board.start_of(board.advance(@ray())) }

// The squares that a legal spread drops pieces on.
internal inline fn Move.landing(self) -> Squares {
  board.line(@square(), @direction(), @distance())
}

pub inline fn Move.drop_mask(self) -> u8 { u8.wrap(@code) }

// Returns how many pieces a spread lifts, or 0 for a placement.
pub fn Move.carried(self) -> Int { @drop_mask().bit_width() }

// Returns how many squares a spread drops pieces on, or 0 for a placement.
pub inline fn Move.distance(self) -> Int { @drop_mask().count_ones() }

// The square that's this many steps along a spread, if the board goes that far.
pub spec fn Move.square_at(self, step: Int) -> Square {
  opaque

  (@square() + step * @direction().step).floor_mod(64)
}

internal spec fn Move.ray_at(self, step: Int) -> Ray {
  board.ray_from(@square_at(step), @direction())
}

pub proof fn ray_advances(move: Move, step: Int) {
  claim move.ray_at(0) == move.ray() and board.start_of(move.ray_at(step)) == move.square_at(step)
  claim board.advance(move.ray_at(step)) == move.ray_at(step + 1)
}

// How many steps along a spread's direction a square is. It's negative if they never get there.
pub spec fn Move.steps_to(self, square: Square) -> Int {
  opaque

  offset = square - @square()
  match @direction() {
    :up => if offset % 8 == 0 { offset / 8 } else { -1 }
    :right => offset
    :down => if offset % 8 == 0 { -offset / 8 } else { -1 }
    :left => -offset
  }
}

// How many pieces a spread leaves on the first `steps` squares.
pub spec fn Move.dropped_by(self, steps: Int) -> Int {
  claim 0 <= result <= 8

  if steps <= 0 { return 0 }
  earlier = @dropped_by(steps - 1)
  min(8, earlier + (u64(@drop_mask()) >> earlier).trailing_zeros() + 1)
}

pub spec fn Move.drop_at(self, step: Int) -> Int { @dropped_by(step) - @dropped_by(step - 1) }

// The mask of the drops that come after the first `steps`.
internal spec fn Move.mask_after(self, steps: Int) -> u64 {
  u64(@drop_mask()) >> @dropped_by(steps)
}

pub proof fn drops_are_left(move: Move, steps: Int) {
  require 0 <= steps <= move.distance()

  spec rest = move.mask_after(steps)
  claim rest.count_ones() == move.distance() - steps
  claim rest.bit_width() == move.carried() - move.dropped_by(steps)
  claim rest < 256 and (rest == 0) == (steps == move.distance())
  claim (rest == 0) == (move.dropped_by(steps) == move.carried())

  decreases steps

  if steps > 0 {
    drops_are_left(move, steps - 1)
    one_drop(move.drop_mask(), move.dropped_by(steps - 1))
  }
}

pub proof fn drops_go_on(move: Move, step: Int) {
  require 1 <= step <= move.distance()
  claim move.drop_at(step) == move.mask_after(step - 1).trailing_zeros() + 1
  claim move.mask_after(step) == move.mask_after(step - 1) >> move.drop_at(step)
  claim move.dropped_by(step) <= move.carried() <= 8

  drops_are_left(move, step - 1)
  one_drop(move.drop_mask(), move.dropped_by(step - 1))
}

proof fn one_drop(mask: DropMask, dropped: drops.Lift) {
  spec rest = u64(mask) >> dropped
  spec count = rest.trailing_zeros() + 1

  require rest != 0

  claim dropped + count <= 8 and u64(mask) >> (dropped + count) == rest >> count by bits
  claim (rest >> count).count_ones() == rest.count_ones() - 1 by bits
  claim (rest >> count).bit_width() == rest.bit_width() - count by bits
}

// Returns how many pieces are left on each square, nearest first.
pub fn Move.drops(self) -> List<Int> {
  claim result.size == @distance() and result.sum() == @carried()
  claim every at, count in result { count == @drop_at(at + 1) and count >= 1 }

  var counts = List<Int>(), rest = u64(@drop_mask())
  while rest != 0 {
    invariant rest < 256 and counts.size <= @distance() and rest == @mask_after(counts.size)
    invariant counts.sum() == @dropped_by(counts.size)

    proof drops_are_left(self, counts.size)
    proof drops_go_on(self, counts.size + 1)
    count = rest.trailing_zeros() + 1
    counts.push(count)
    rest >>= count
  }

  proof drops_are_left(self, counts.size)
  counts
}

// Reads a move as Tak's players write one. "c3" is a placement, and "3c3>12" lifts three pieces
// from c3 and drops one and then two to the right. The other directions are <, + for up and - for
// down. A lift of 1 can be left out, and so can a single drop.
pub fn Move.parse(text: Str) -> Move? {
  claim if result is some(move) { move.is_well_formed() }

  if board.parse_square(text) is some(square) { return Move.place(square) }

  lift = (try text.get(0)).to_digit(10)
  start = Int(lift is not none)
  from = try board.parse_square(try text.slice(start, start + 2))
  symbol = try text.slice(start + 2, start + 3)
  direction = try Direction.all.first_where(each => each.symbol == symbol)

  var counts = List<Int>()
  for digit in text.bytes[start + 3..] { counts.push(try digit.to_digit(10)) }
  if counts.is_empty() { counts.push(lift else 1) }
  if counts.sum() != (lift else 1) { return none }
  Move.spread(from, direction, counts)
}

pub Move is Shown {
  fn text(self) -> Text {
    var name = board.square_name(@square())
    if @is_placement() { return name }

    if @carried() > 1 { name = "{@carried()}{name}" }
    name.add(@direction().symbol)
    if @distance() > 1 { drops.each_drop(@drop_mask(), count => name.add_int(count)) }
    name
  }
}
