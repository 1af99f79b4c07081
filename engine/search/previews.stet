// What a spread would do, worked out without making it.
part of game

// The squares that the player to move would top after a legal spread.
inline fn Game.tops_after(self, move: Move) -> Squares {
  source = @tower(move.square())
  left = source.split(move.carried()).0
  is_kept = (left.word != 1) & ((left.word ^ source.word) & 1 == 0)
  var tops = @tops(@turn) ^ (u64(Int(not is_kept)) << move.square())
  @each_landing(move, (_, square, _, is_own) => {
    tops = (tops & ~board.only(square)) | (u64(Int(is_own)) << square)
  })

  tops
}

// How many of the opponent's pieces a legal spread would push out.
inline fn Game.opponents_spilled_by(self, move: Move) -> Int {
  var spilled = 0
  @each_landing(move, (_, square, count, _) => {
    base = @tower(square)
    if not @room.fits(base, count) { spilled += @spill_from(base, count).count(@turn.opponent()) }
  })

  spilled
}

// Calls visit for each square that a legal spread would land on. It's given the number of squares
// before that one, the square, how many pieces would be left there, and whether the mover's would
// be on top.
inline fn Game.each_landing(self, move: Move, visit: fn(Int, Square, Lift, Bool)) {
  word = @tower(move.square()).word
  owned = if @turn == :white { ~word } else { word }
  var own = owned.rotate_right(move.carried()), ray = move.ray(), rest = u64(move.drop_mask())
  var passed = 0
  proof {
    drops_are_left(move, 0)
    ray_advances(move, 0)
  }

  while rest != 0 {
    invariant 0 <= passed <= move.distance() and rest < 256 and rest == move.mask_after(passed)
    invariant ray == move.ray_at(passed) and (rest == 0) == (passed == move.distance())
    invariant own == owned.rotate_right(move.carried() - move.dropped_by(passed))

    proof next_landing(self, move, passed + 1, owned)
    count = rest.trailing_zeros() + 1
    ray = board.advance(ray)
    own = own.rotate_left(count)
    visit(passed, board.start_of(ray), count, own & 1 == 1)
    rest >>= count
    passed += 1
  }
}
