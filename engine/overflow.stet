// Pieces that a spread pushes out of the bottom of a tower. That's rare, so it's kept out of the
// code that callers inline. That's what `simd` is for here, since such a function isn't inlined.
part of game

// The word of the tower that overflowed from each square of a spread, or 0 where none did. They
// have `spill_bits` each, and the last square's is the lowest.
type Spills = u64

// A drop pushes out no more pieces than it has, and their word has a marker too.
const spill_bits = drops.max_carry + 1

// For each size of drop, the largest word that can take it and stay within the height limit. It's 0
// for more pieces than can be carried.
type Room { words: [u64; drops.max_carry + 1] }
  where every count in 0..9 { words[count] <= u64.max_value() >> count }

fn room_under(rules: Rules) -> Room {
  claim result.is_under(rules)

  tallest = u64.max_value() >> (tower.max_height - rules.height_limit)
  var words = [u64(0); drops.max_carry + 1]
  for count in 0..=rules.carry_limit { words[count] = tallest >> count }
  Room { words }
}

spec fn Room.is_under(self, rules: Rules) -> Bool {
  opaque

  tallest = u64.max_value() >> (tower.max_height - rules.height_limit)
  every count in 0..9 {
    @words[count] == if count <= rules.carry_limit { tallest >> count } else { 0 }
  }
}

inline fn Room.fits(self, base: Tower, count: Lift) -> Bool {
  claim if result { base.word <= u64.max_value() >> count }

  base.word <= @words[count]
}

// Returns `target` with all the pieces that a move lifts off `source`, if they fit on it. This
// isn't inline, so that an importer doesn't have to prove again that they stay within the word.
fn Room.tower_after_drop(self, move: Move, source: Tower, target: Tower) -> Tower? {
  count = move.carried()
  if @fits(target, count) { target.with_pieces(source.word, count) } else { none }
}

inline fn Room.is_within_carry(self, count: Lift) -> Bool { @words[count] != 0 }

// Returns the bottom pieces of a tower that a drop would push out, where it doesn't fit. They're
// never the dropped ones, which came from a tower that was within the limit.
inline fn Game.spill_from(self, base: Tower, count: Lift) -> Tower {
  base.split(@rules.height_limit - count).0
}

// Makes the drops that `drop_all` has left, starting on the ray's own square.
simd fn Game.finish_with_overflow(
  edit self,
  first: Ray,
  carried: u64,
  mask: DropMask,
  progress: ProofOnly<Progress>,
) -> Spills {
  spec plan = progress.plan
  spec move = plan.move
  spec is_as_planned = (old self).is_midway(plan, progress.steps)
    and first == move.ray_at(progress.steps + 1)
    and carried == owners_after(plan, progress.steps)
    and mask == move.mask_after(progress.steps)
  claim if is_as_planned {
    @has_spread(plan, move.distance())
      and @has_overflow_of(plan, old self)
      and result == spills_after(plan, move.distance())
  }

  var spills: Spills = 0, ray = first, owners = carried, rest = u64(mask), lost = [0; 2]
  spec var steps = progress.steps
  proof if is_as_planned { no_spills(plan, steps) }
  while rest != 0 {
    invariant rest < 256
    invariant if is_as_planned {
      0 <= steps <= move.distance() and rest == move.mask_after(steps)
    }

    invariant if is_as_planned {
      ray == move.ray_at(steps + 1) and owners == owners_after(plan, steps)
    }

    invariant if is_as_planned { @has_spread(plan, steps) }
    invariant if is_as_planned { spills == spills_after(plan, steps) }
    invariant if is_as_planned {
      lost[0] == plan.lost(steps, :white) and lost[1] == plan.lost(steps, :black)
    }

    proof if is_as_planned { drops_are_left(move, steps) }
    spec steps += 1
    proof if is_as_planned { next_step(plan, steps, @rules, @room) }
    count = rest.trailing_zeros() + 1
    square = board.start_of(ray)
    base = @tower(square)
    owners = owners.rotate_left(count)
    spills <<= spill_bits
    if @room.fits(base, count) {
      @cover(square, base, base.with_pieces(owners, count))
    } else {
      spill = @spill_from(base, count)
      spills |= spill.word
      lost = [lost[0] + spill.count(:white), lost[1] + spill.count(:black)]
      @cover(square, base, base.with_pieces_cut_to(owners, count, @rules.height_limit))
    }

    ray = board.advance(ray)
    rest >>= count
  }

  proof if is_as_planned { drops_are_left(move, steps) }
  for index, edit pieces in @pool() { pieces += u32(lost[index]) }
  spills
}

// Slides a spread's overflow back under the towers, once its own pieces have been picked up. The
// target's tower has already been restored whole.
simd fn Game.put_back(edit self, move: Move, spills: Spills, plan: ProofOnly<Spread>) {
  spec distance = move.distance()
  spec is_as_planned = plan.is_possible()
    and move == plan.move
    and spills == spills_after(plan, distance)
    and is_undone(old @towers, plan, distance, distance)
  claim if is_as_planned {
    @towers == plan.towers and (old self).has_overflow_of(plan, self)
  }

  step = move.direction().step
  var rest = spills, square = move.square() + move.distance() * step, lost = [0; 2]
  spec var steps = distance
  while rest != 0 {
    invariant if is_as_planned { 0 <= steps <= distance and rest == spills_after(plan, steps) }
    invariant if is_as_planned { square == move.square() + steps * step }
    invariant if is_as_planned { is_undone(@towers, plan, distance, steps) }
    invariant if is_as_planned {
      lost[0] + plan.lost(steps, :white) == plan.lost(distance, :white)
    }

    invariant if is_as_planned {
      lost[1] + plan.lost(steps, :black) == plan.lost(distance, :black)
    }

    proof if is_as_planned { putting_back(plan, @towers, steps) }
    if tower.of_word(rest % (1 << spill_bits)) is some(spill) {
      if square != move.target() { @towers[square] = @tower(square).on_top_of(spill) }
      lost = [lost[0] + spill.count(:white), lost[1] + spill.count(:black)]
    }

    rest >>= spill_bits
    square -= step
    spec steps -= 1
  }

  proof if is_as_planned { undoing_ends(plan, @towers, steps) }
  for index, edit pieces in @pool() { pieces -= u32(lost[index]) }
}

// Whether each piece that a spread pushes out has gone where the rules say, and no other has.
spec fn Game.has_overflow_of(self, plan: Spread, start: Game) -> Bool {
  every player in Player.all {
    lost = plan.lost(plan.move.distance(), player)
    is_captured = @rules.overflow == :captured
    @captured(player) == start.captured(player) + (if is_captured { lost } else { 0 })
      and @in_hand(player) == start.in_hand(player) + (if is_captured { 0 } else { lost })
  }
}

// The counts that overflow is added to.
inline fn Game.pool(self) -> edit [u32; 2] {
  if @rules.overflow == :captured { @captives } else { @hands }
}
