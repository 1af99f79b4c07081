// Two different positions never have one key.
part of game

// What `write_key` appends if it's given no mirrors.
pub spec fn Game.key(self) -> [u8] { @key_with(@towers) }

spec fn Game.key_with(self, towers: [Tower; 64]) -> [u8] {
  leb128.encoding(Int(@turn))
    + (counts_key(@hands) + (counts_key(@captives) + towers_key(towers, @rules.board.squares)))
}

spec fn counts_key(counts: [u32; 2]) -> [u8] {
  leb128.encoding(counts[0]) + leb128.encoding(counts[1])
}

spec fn towers_key(towers: [Tower; 64], squares: Squares) -> [u8] {
  decreases squares

  if squares == 0 { return [] }
  leb128.encoding(Int(towers[squares.trailing_zeros()].word))
    + towers_key(towers, squares & (squares - 1))
}

pub proof fn keys_tell_positions_apart(one: Game, other: Game) {
  require one.is_sound(), other.is_sound(), one.rules == other.rules
  claim (one.key() == other.key()) == one.is_same_position(other)

  if one.key() == other.key() {
    squares = one.rules.board.squares
    (towers, other_towers) = (towers_key(one.towers, squares), towers_key(other.towers, squares))
    (rest, other_rest) =
      (counts_key(one.captives) + towers, counts_key(other.captives) + other_towers)

    // The parts come off the front of both keys, one at a time.
    same_number(
      u64(Int(one.turn)),
      counts_key(one.hands) + rest,
      u64(Int(other.turn)),
      counts_key(other.hands) + other_rest,
    )
    same_counts(one.hands, rest, other.hands, other_rest)
    same_counts(one.captives, towers, other.captives, other_towers)
    same_towers(one.towers, other.towers, squares)
    same_boards(one, other)
  }
}

// A varint says where it ends, so what follows it can't be mistaken for part of it.
proof fn same_number(a: u64, after_a: [u8], b: u64, after_b: [u8]) {
  require leb128.encoding(Int(a)) + after_a == leb128.encoding(Int(b)) + after_b
  claim a == b and after_a == after_b

  // Reading the same bytes gives back both numbers.
  leb128.reads_back(leb128.encoding(Int(a)) + after_a, a)
  leb128.reads_back(leb128.encoding(Int(b)) + after_b, b)
}

proof fn same_counts(a: [u32; 2], after_a: [u8], b: [u32; 2], after_b: [u8]) {
  require counts_key(a) + after_a == counts_key(b) + after_b
  claim a == b and after_a == after_b

  same_number(a[0], leb128.encoding(a[1]) + after_a, b[0], leb128.encoding(b[1]) + after_b)
  same_number(a[1], after_a, b[1], after_b)
}

proof fn same_towers(a: [Tower; 64], b: [Tower; 64], squares: Squares) {
  require towers_key(a, squares) == towers_key(b, squares)
  claim every square in 0..64 {
    if board.has(squares, square) { a[square] == b[square] }
  }

  decreases squares

  if squares != 0 {
    (first, rest) = (squares.trailing_zeros(), squares & (squares - 1))
    same_number(a[first].word, towers_key(a, rest), b[first].word, towers_key(b, rest))
    same_towers(a, b, rest)
  }
}

// The towers on the board decide those off it, and the bitboards.
proof fn same_boards(one: Game, other: Game) {
  require one.is_sound(), other.is_sound(), one.rules == other.rules
  require every square in 0..64 {
    if one.rules.board.has(square) { one.tower(square) == other.tower(square) }
  }

  claim one.towers == other.towers
    and one.empty == other.empty
    and one.white_tops == other.white_tops
  claim one.room == other.room
}
