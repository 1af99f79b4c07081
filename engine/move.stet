// A move in 16 bits, and its name.
import ./board { Direction, Ray, Square, Squares }
import ./drops { DropMask }

// From the top bit down, the code has 6 bits of square, 2 of direction and a drop mask. A placement
// has only its square, so no move has two codes.
pub type Move { pub readonly code: u16 }

pub Move is Equal

// Puts a piece from the hand on an empty square.
pub inline fn Move.place(square: Square) -> Move { Move { code: u16(square) << 10 } }

// Lifts pieces off a tower, and leaves drops[0] of them on the next square, drops[1] on the one
// after, and so on. It's none unless the drops are all positive, and come to between 1 and 8.
pub fn Move.spread(from: Square, direction: Direction, counts: [Int]) -> Move? {
  with_mask(from, direction, try drops.mask_of(counts))
}

// The code has to be one that this module made.
pub inline fn of_code(code: u16) -> Move { Move { code } }

pub inline fn with_mask(from: Square, direction: Direction, mask: DropMask) -> Move {
  require mask != 0
  claim result.square() == from and result.direction() == direction and result.drop_mask() == mask

  Move { code: (u16(from) << 10) | (u16(Int(direction)) << 8) | u16(mask) }
}

pub inline fn Move.is_placement(self) -> Bool { @drop_mask() == 0 }

// Returns where a piece is placed, or where a spread starts.
pub inline fn Move.square(self) -> Square { @code >> 10 }

// Returns which way a spread goes. It means nothing for a placement.
pub inline fn Move.direction(self) -> Direction { Direction.all[(@code >> 8) & 3] }

internal inline fn Move.ray(self) -> Ray {
  claim result == board.ray_from(@square(), @direction())

  u8(@code >> 8)
}

// The first square that a spread drops pieces on. It means nothing for a placement.
internal inline fn Move.target(self) -> Square { board.start_of(board.advance(@ray())) }

// The squares that a legal spread drops pieces on.
internal inline fn Move.landing(self) -> Squares {
  board.line(@square(), @direction(), @distance())
}

pub inline fn Move.drop_mask(self) -> u8 { u8.wrap(@code) }

// Returns how many pieces a spread lifts, or 0 for a placement.
pub inline fn Move.carried(self) -> Int { @drop_mask().bit_width() }

// Returns how many squares a spread drops pieces on, or 0 for a placement.
pub inline fn Move.distance(self) -> Int { @drop_mask().count_ones() }

// Returns how many pieces are left on each square, nearest first.
pub fn Move.drops(self) -> List<Int> {
  var counts = List<Int>()
  drops.each_drop(@drop_mask(), count => counts.push(count))
  counts
}

// Reads a move as Tak's players write one. "c3" is a placement, and "3c3>12" lifts three pieces
// from c3 and drops one and then two to the right. The other directions are <, + for up and - for
// down. A lift of 1 can be left out, and so can a single drop.
pub fn Move.parse(text: Str) -> Move? {
  if board.parse_square(text) is some(square) { return Move.place(square) }

  lift = (try text.get(0)).to_digit(10)
  start = Int(lift is not none)
  from = try board.parse_square(try text.slice(start, start + 2))
  symbol = try text.slice(start + 2, start + 3)
  direction = try Direction.all.first_where(each => each.symbol == symbol)

  var counts = List<Int>()
  for digit in text.bytes[start + 3..] { counts.push(try digit.to_digit(10)) }
  if counts.is_empty() { counts.push(lift else 1) }
  if counts.sum() != (lift else 1) { return none }
  Move.spread(from, direction, counts)
}

pub Move is Shown {
  fn text(self) -> Text {
    var name = board.square_name(@square())
    if @is_placement() { return name }

    if @carried() > 1 { name = "{@carried()}{name}" }
    name.add(@direction().symbol)
    if @distance() > 1 { drops.each_drop(@drop_mask(), count => name.add_int(count)) }
    name
  }
}
