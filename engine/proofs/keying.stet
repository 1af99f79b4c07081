// Two different positions never have one key, unless they're mirror images that count once.
part of game

// What `write_key` appends if it's given no mirrors.
pub spec fn Game.key(self) -> [u8] { @key_with(@towers) }

spec fn Game.key_with(self, towers: [Tower; 64]) -> [u8] {
  leb128.encoding(Int(@turn))
    + (counts_key(@hands) + (counts_key(@captives) + towers_key(towers, @rules.board.squares)))
}

spec fn counts_key(counts: [u32; 2]) -> [u8] {
  leb128.encoding(counts[0]) + leb128.encoding(counts[1])
}

spec fn towers_key(towers: [Tower; 64], squares: Squares) -> [u8] {
  decreases squares

  if squares == 0 { return [] }
  leb128.encoding(Int(towers[squares.trailing_zeros()].word))
    + towers_key(towers, squares & (squares - 1))
}

pub proof fn keys_tell_positions_apart(one: Game, other: Game) {
  require one.is_sound(), other.is_sound(), one.rules == other.rules
  claim (one.key() == other.key()) == one.is_same_position(other)

  if one.key() == other.key() {
    same_parts(one, one.towers, other, other.towers)
    same_boards(one, other)
  }
}

spec fn Game.has_first_image(self, image: [Tower; 64]) -> Bool {
  mirror.is_first_image(image, @towers, @rules.board)
}

// With a board's mirrors, two positions share a key just if one is a mirror image of the other.
pub proof fn keys_join_images(one: Game, a: [Tower; 64], other: Game, b: [Tower; 64]) {
  spec are_images = mirror.are_images(one.towers, other.towers, one.rules.board)

  require one.rules == other.rules, one.has_first_image(a), other.has_first_image(b)

  claim (one.key_with(a) == other.key_with(b))
    == (are_images
      and one.turn == other.turn
      and one.hands == other.hands
      and one.captives == other.captives)

  mirror.first_images_tell_apart(one.towers, other.towers, a, b, one.rules.board)
  if one.key_with(a) == other.key_with(b) { same_parts(one, a, other, b) }
  if are_images { alike_towers(a, b, one.rules.board.squares) }
}

proof fn same_parts(one: Game, a: [Tower; 64], other: Game, b: [Tower; 64]) {
  require one.rules == other.rules, one.key_with(a) == other.key_with(b)
  claim one.turn == other.turn and one.hands == other.hands and one.captives == other.captives
  claim every square in 0..64 {
    if one.rules.board.has(square) { a[square] == b[square] }
  }

  squares = one.rules.board.squares
  (towers, other_towers) = (towers_key(a, squares), towers_key(b, squares))
  (rest, other_rest) =
    (counts_key(one.captives) + towers, counts_key(other.captives) + other_towers)

  // The parts come off the front of both keys, one at a time.
  same_number(
    u64(Int(one.turn)),
    counts_key(one.hands) + rest,
    u64(Int(other.turn)),
    counts_key(other.hands) + other_rest,
  )
  same_counts(one.hands, rest, other.hands, other_rest)
  same_counts(one.captives, towers, other.captives, other_towers)
  same_towers(a, b, squares)
}

// A varint says where it ends, so what follows it can't be mistaken for part of it.
proof fn same_number(a: u64, after_a: [u8], b: u64, after_b: [u8]) {
  require leb128.encoding(Int(a)) + after_a == leb128.encoding(Int(b)) + after_b
  claim a == b and after_a == after_b

  // Reading the same bytes gives back both numbers.
  leb128.reads_back(leb128.encoding(Int(a)) + after_a, a)
  leb128.reads_back(leb128.encoding(Int(b)) + after_b, b)  // And likewise the other.
}

proof fn same_counts(a: [u32; 2], after_a: [u8], b: [u32; 2], after_b: [u8]) {
  require counts_key(a) + after_a == counts_key(b) + after_b
  claim a == b and after_a == after_b

  same_number(a[0], leb128.encoding(a[1]) + after_a, b[0], leb128.encoding(b[1]) + after_b)
  same_number(a[1], after_a, b[1], after_b)
}

proof fn same_towers(a: [Tower; 64], b: [Tower; 64], squares: Squares) {
  require towers_key(a, squares) == towers_key(b, squares)
  claim every square in 0..64 {
    if board.has(squares, square) { a[square] == b[square] }
  }

  decreases squares

  if squares != 0 {
    (first, rest) = (squares.trailing_zeros(), squares & (squares - 1))
    same_number(a[first].word, towers_key(a, rest), b[first].word, towers_key(b, rest))
    same_towers(a, b, rest)
  }
}

proof fn alike_towers(a: [Tower; 64], b: [Tower; 64], squares: Squares) {
  require every square in 0..64 {
    if board.has(squares, square) { a[square] == b[square] }
  }

  claim towers_key(a, squares) == towers_key(b, squares)
  decreases squares

  if squares != 0 { alike_towers(a, b, squares & (squares - 1)) }
}

// The towers on the board decide those off it, and the bitboards.
proof fn same_boards(one: Game, other: Game) {
  require one.is_sound(), other.is_sound(), one.rules == other.rules
  require every square in 0..64 {
    if one.rules.board.has(square) { one.tower(square) == other.tower(square) }
  }

  claim one.towers == other.towers
    and one.empty == other.empty
    and one.white_tops == other.white_tops
  claim one.room == other.room
}
