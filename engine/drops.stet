// The ways to drop carried pieces along a line, worked out when the program is built.
//
// A drop mask has a bit for each carried piece, from the lowest piece in bit 0. A bit is set where
// that piece is the last one to be left on its square. So 0b10_1 drops one piece and then two, a
// mask's width is the number of pieces that it carries, and each bit that's set is one square.

pub const max_carry = 8

// A line on the board has at most 8 squares, and a spread starts on one of them.
const max_distance = 7

pub type DropMask = u8
pub type Lift = Int where 0 <= it <= max_carry
pub type Distance = Int where 0 <= it <= max_distance

// Row n has the masks that carry up to n pieces, with the shortest spreads first. So those that fit
// within a distance are the start of the row, and `counts` says how many of them there are.
type MaskRow { masks: [DropMask; 256], counts: [MaskCount; max_distance + 1] }

type MaskCount = Int where 0 <= it < 256

const rows = mask_rows()

fn mask_rows() -> [MaskRow; max_carry + 1] {
  var built = [MaskRow { masks: [0; 256], counts: [0; max_distance + 1] }; max_carry + 1]
  for lift, edit row in built {
    var count = 0
    for distance in 1..=max_distance {
      for mask in 1..1 << lift {
        if mask.count_ones() != distance { continue }
        row.masks[count] = u8(mask)
        count += 1
      }

      row.counts[distance] = count
    }
  }

  built
}

// Returns how many ways there are to drop up to `lift` pieces on up to `reach` squares.
pub inline fn mask_count(lift: Lift, reach: Distance) -> MaskCount { rows[lift].counts[reach] }

// Returns one of those ways, for an index below `mask_count`.
pub inline fn nth_mask(lift: Lift, index: Int) -> DropMask {
  require 0 <= index < 256

  rows[lift].masks[index]
}

// Shorter spreads are listed first, and then smaller masks.
pub spec fn rank_of(mask: DropMask) -> Int { 256 * mask.count_ones() + Int(mask) }

pub spec fn is_within(mask: DropMask, lift: Int, reach: Int) -> Bool {
  mask != 0 and mask.bit_width() <= lift and mask.count_ones() <= reach
}

pub proof fn table_has_no_others(lift: Lift, reach: Distance, index: Int) {
  require 0 <= index < mask_count(lift, reach)
  claim is_within(nth_mask(lift, index), lift, reach)
}

pub proof fn table_is_in_order(lift: Lift, reach: Distance, index: Int) {
  require 1 <= index < mask_count(lift, reach)
  claim rank_of(nth_mask(lift, index - 1)) < rank_of(nth_mask(lift, index))
}

pub proof fn table_has_them_all(lift: Lift, reach: Distance, mask: DropMask) {
  require is_within(mask, lift, reach)
  claim any index in 0..mask_count(lift, reach) { nth_mask(lift, index) == mask }

  index = indexes[lift][mask]
  prove index < mask_count(lift, reach) and nth_mask(lift, index) == mask
}

// Where each mask is in its row. Only that last proof reads this.
const indexes = mask_indexes()

fn mask_indexes() -> [[u8; 256]; max_carry + 1] {
  var built = [[u8(0); 256]; max_carry + 1]
  for lift, edit row in built {
    for index in 0..mask_count(lift, max_distance) { row[nth_mask(lift, index)] = u8(index) }
  }

  built
}

pub proof fn table_counts(lift: Lift, reach: Distance, other: Distance) {
  claim (mask_count(lift, reach) > 0) == (lift > 0 and reach > 0)
  claim lift > max_block_lift or mask_count(lift, reach) <= block_size
  claim reach + other > max_distance or mask_count(lift, reach) + mask_count(lift, other) <= 254
}

// The masks in one vector of 16-bit codes, which is enough for all those of a small lift.
pub const block_size = 16
pub const max_block_lift = 4

// Returns a block of those ways from `start` on, each below the same high byte.
pub inline fn block_of(lift: Lift, start: Int, high: u16) -> [u16; block_size] {
  claim every k in 0..block_size { result[k] == high | u16(nth_mask(lift, start + k)) }

  var block = [u16(0); block_size]
  for k in 0..block_size { block[k] = high | u16(rows[lift].masks[start + k]) }
  block
}

// Returns the mask that leaves these numbers of pieces on one square after another. It's none if
// there are no drops, if one is less than 1, or if they come to more than a mask can carry.
pub fn mask_of(drops: [Int]) -> DropMask? {
  if drops.is_empty() { return none }

  var mask: DropMask = 0, carried = 0
  for count in drops {
    if not 1 <= count <= max_carry - carried { return none }
    carried += count
    mask |= u8(1) << (carried - 1)
  }

  mask
}

// Returns the mask for the drops after the first.
pub inline fn without_first(mask: DropMask) -> u64 {
  claim result < 256 and (mask == 0 or result == u64(mask) >> (u64(mask).trailing_zeros() + 1))

  u64(mask) >> (mask.trailing_zeros() + 1)
}

// Calls visit with the number of pieces that's left on each square, nearest first.
pub inline fn each_drop(mask: DropMask, visit: fn(Lift)) {
  var rest = u64(mask)
  while rest != 0 {
    count = rest.trailing_zeros() + 1
    visit(count)
    rest >>= count
  }
}
