// Pieces that a spread pushes out of the bottom of a tower. That's rare, so it's kept out of the
// code that callers inline.
part of game

// The word of the tower that overflowed from each square of a spread, or 0 where none did. They
// have `spill_bits` each, and the last square's is the lowest.
type Spills = u64

// A drop pushes out no more pieces than it has, and their word has a marker too.
const spill_bits = drops.max_carry + 1

// For each size of drop, the largest word that can take it and stay within the height limit. It's 0
// for more pieces than can be carried.
type Room { words: [u64; drops.max_carry + 1] }
  where every count in 0..9 { words[count] <= u64.max_value() >> count }

fn room_under(rules: Rules) -> Room {
  tallest = u64.max_value() >> (tower.max_height - rules.height_limit)
  var words = [u64(0); drops.max_carry + 1]
  for count in 0..=rules.carry_limit { words[count] = tallest >> count }
  Room { words }
}

inline fn Room.fits(self, base: Tower, count: Lift) -> Bool {
  claim if result { base.word <= u64.max_value() >> count }

  base.word <= @words[count]
}

inline fn Room.is_within_carry(self, count: Lift) -> Bool { @words[count] != 0 }

// Makes the drops that `spread` has left, starting on the ray's own square. The overflow comes off
// first, so that a tower never needs more than its word. It's all from the tower that was there,
// since the dropped pieces came from one that was within the limit.
fn Game.finish_with_overflow(edit self, first: Ray, carried: u64, mask: DropMask) -> Spills {
  hint.no_inline()

  var spills: Spills = 0, ray = first, owners = carried
  drops.each_drop(mask, count => {
    square = board.start_of(ray)
    var base = @tower(square)
    spills <<= spill_bits
    if not @room.fits(base, count) {
      (spill, kept) = base.split(@rules.height_limit - count)
      edit pool = @pool()
      pool[0] += u32(spill.count(:white))
      pool[1] += u32(spill.count(:black))
      spills |= spill.word
      base = kept
    }

    owners = owners.rotate_left(count)
    @set_tower(square, base.with_top_of(tower.of_owners(owners, count), count))
    ray = board.advance(ray)
  })

  spills
}

// Slides a spread's overflow back under the towers, once its own pieces have been picked up. The
// target's tower has already been restored whole.
fn Game.put_back(edit self, move: Move, spills: Spills) {
  hint.no_inline()

  step = move.direction().step
  var rest = spills, square = move.square() + move.distance() * step
  while rest != 0 {
    if tower.of_word(rest % (1 << spill_bits)) is some(spill) {
      kept = @tower(square)
      if square != move.target() { @towers[square] = spill.with_top_of(kept, kept.height()) }
      edit pool = @pool()
      pool[0] -= u32(spill.count(:white))
      pool[1] -= u32(spill.count(:black))
    }

    rest >>= spill_bits
    square -= step
  }
}

// The counts that overflow is added to.
inline fn Game.pool(self) -> edit [u32; 2] {
  if @rules.overflow == :captured { @captives } else { @hands }
}
