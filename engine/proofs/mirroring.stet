// Towers have the same first image just if they're mirror images of each other.
part of mirror

// Where a square's tower comes from, going by each mirror's name and not by its table.
spec fn origin(mirror: Mirror, board: Board, square: Int) -> Int {
  (column, row) = (square % 8, square / 8)
  (far_column, far_row) = (board.columns - 1 - column, board.rows - 1 - row)
  match mirror {
    :unchanged => square
    :left_to_right => 8 * row + far_column
    :top_to_bottom => 8 * far_row + column
    :half_turn => 8 * far_row + far_column
    :rising_diagonal => 8 * column + row
    :clockwise => 8 * column + far_row
    :counterclockwise => 8 * far_column + row
    :falling_diagonal => 8 * far_column + far_row
  }
}

spec fn is_on(board: Board, square: Int) -> Bool { 0 <= square < 64 and has(board.squares, square) }

spec fn keeps_rectangle(mirror: Mirror, board: Board) -> Bool {
  board.columns == board.rows or mirror is :unchanged | :left_to_right | :top_to_bottom | :half_turn
}

pub spec fn keeps_board(mirror: Mirror, board: Board) -> Bool {
  keeps_rectangle(mirror, board) and every square in 0..64 {
    if is_on(board, square) { is_on(board, origin(mirror, board, square)) }
  }
}

// The word of the tower that the mirror shows on a square.
spec fn shown(towers: [Tower; 64], mirror: Mirror, board: Board, square: Int) -> Int {
  Int(towers[origin(mirror, board, square).floor_mod(64)].word)
}

pub spec fn is_image(
  image: [Tower; 64],
  towers: [Tower; 64],
  mirror: Mirror,
  board: Board,
) -> Bool {
  keeps_board(mirror, board) and every square in 0..64 {
    if is_on(board, square) { image[square].word == shown(towers, mirror, board, square) }
  }
}

spec fn is_before(towers: [Tower; 64], a: Mirror, b: Mirror, board: Board) -> Bool {
  any square in 0..64 {
    is_on(board, square)
      and shown(towers, a, board, square) < shown(towers, b, board, square)
      and agree_below(towers, a, b, board, square)
  }
}

spec fn agree_below(towers: [Tower; 64], a: Mirror, b: Mirror, board: Board, end: Int) -> Bool {
  every square in 0..64 {
    if square < end and is_on(board, square) {
      shown(towers, a, board, square) == shown(towers, b, board, square)
    }
  }
}

pub spec fn is_first(first: Mirror, towers: [Tower; 64], board: Board) -> Bool {
  keeps_board(first, board) and every mirror in Mirror.all {
    if keeps_board(mirror, board) { not is_before(towers, mirror, first, board) }
  }
}

pub spec fn are_mirrors_of(mirrors: [Mirror], board: Board) -> Bool {
  every mirror: Mirror {
    mirrors.has(mirror) == (mirror != :unchanged and keeps_board(mirror, board))
  }
}

proof fn order_is_transitive(towers: [Tower; 64], b: Mirror, c: Mirror, board: Board) {
  claim every a: Mirror {
    if is_before(towers, a, b, board) and is_before(towers, b, c, board) {
      is_before(towers, a, c, board)
    }
  }
}

// Whether these are all of the board's squares, from some square on.
spec fn is_tail(squares: Squares, board: Board) -> Bool {
  every square in 0..64 {
    has(squares, square) == (is_on(board, square) and square >= squares.trailing_zeros())
  }
}

// One mirror that shows the same as `second` does of the image in `first`.
spec fn combined(first: Mirror, second: Mirror) -> Mirror {
  (columns, rows) = (second.reverses_columns, second.reverses_rows)
  Mirror.all[
    4 * Int(first.swaps != second.swaps)
      + 2 * Int(first.reverses_rows != if first.swaps { columns } else { rows })
      + Int(first.reverses_columns != if first.swaps { rows } else { columns })
  ]
}

// No mirror takes more than four goes to get back to the start.
spec fn inverse(mirror: Mirror) -> Mirror { combined(mirror, combined(mirror, mirror)) }

proof fn origins_combine(first: Mirror, second: Mirror, board: Board, square: Square) {
  require keeps_rectangle(first, board), keeps_rectangle(second, board)
  require square % 8 < board.columns, square / 8 < board.rows
  claim origin(combined(first, second), board, square)
    == origin(first, board, origin(second, board, square))

  cases first, second
}

proof fn mirrors_combine(first: Mirror, second: Mirror, board: Board) {
  spec both = combined(first, second)

  require keeps_board(first, board), keeps_board(second, board)

  claim every square in 0..64 {
    if is_on(board, square) {
      origin(both, board, square) == origin(first, board, origin(second, board, square))
    }
  } by {
    if is_on(board, square) { origins_combine(first, second, board, square) }
  }

  claim keeps_board(both, board)
}

proof fn images_combine(
  last: [Tower; 64],
  middle: [Tower; 64],
  towers: [Tower; 64],
  first: Mirror,
  second: Mirror,
  board: Board,
) {
  require is_image(middle, towers, first, board), is_image(last, middle, second, board)
  claim is_image(last, towers, combined(first, second), board)

  mirrors_combine(first, second, board)
}

proof fn image_reverses(image: [Tower; 64], towers: [Tower; 64], mirror: Mirror, board: Board) {
  require is_image(image, towers, mirror, board)
  claim is_image(towers, image, inverse(mirror), board)

  mirrors_combine(mirror, combined(mirror, mirror), board)
  mirrors_combine(mirror, inverse(mirror), board)
  prove combined(mirror, inverse(mirror)) == :unchanged
}

pub spec fn are_alike(a: [Tower; 64], b: [Tower; 64], board: Board, end: Int) -> Bool {
  every square in 0..64 {
    if square < end and is_on(board, square) { a[square] == b[square] }
  }
}

pub spec fn are_images(a: [Tower; 64], b: [Tower; 64], board: Board) -> Bool {
  any mirror in Mirror.all { is_image(a, b, mirror, board) }
}

pub spec fn is_first_image(image: [Tower; 64], towers: [Tower; 64], board: Board) -> Bool {
  any first in Mirror.all {
    is_first(first, towers, board) and is_image(image, towers, first, board)
  }
}

// Each of the two first images is an image of the other's towers, so neither comes before the
// other.
proof fn first_images_agree(
  a: [Tower; 64],
  b: [Tower; 64],
  first_a: [Tower; 64],
  first_b: [Tower; 64],
  board: Board,
  end: Int,
) {
  require is_first_image(first_a, a, board), is_first_image(first_b, b, board)
  require are_images(first_a, b, board), are_images(first_b, a, board), 0 <= end <= 64
  claim are_alike(first_a, first_b, board, end)
  decreases end

  if end > 0 { first_images_agree(a, b, first_a, first_b, board, end - 1) }
}

proof fn images_are_mutual(a: [Tower; 64], b: [Tower; 64], board: Board) {
  require are_images(a, b, board)
  claim are_images(b, a, board)

  prove every mirror in Mirror.all {
    if is_image(a, b, mirror, board) { is_image(b, a, inverse(mirror), board) }
  } by {
    if is_image(a, b, mirror, board) { image_reverses(a, b, mirror, board) }
  }
}

proof fn images_chain(a: [Tower; 64], b: [Tower; 64], c: [Tower; 64], board: Board) {
  require are_images(a, b, board), are_images(b, c, board)
  claim are_images(a, c, board)

  prove every first in Mirror.all {
    every second in Mirror.all {
      if is_image(b, c, first, board) and is_image(a, b, second, board) {
        is_image(a, c, combined(first, second), board)
      }
    }
  } by {
    if is_image(b, c, first, board) and is_image(a, b, second, board) {
      images_combine(a, b, c, first, second, board)
    }
  }
}

pub proof fn first_images_tell_apart(
  a: [Tower; 64],
  b: [Tower; 64],
  first_a: [Tower; 64],
  first_b: [Tower; 64],
  board: Board,
) {
  require is_first_image(first_a, a, board), is_first_image(first_b, b, board)
  claim are_alike(first_a, first_b, board, 64) == are_images(a, b, board)

  if are_images(a, b, board) {
    // The second chain goes from b to a.
    images_are_mutual(a, b, board)
    images_chain(first_a, a, b, board)
    images_chain(first_b, b, a, board)
    first_images_agree(a, b, first_a, first_b, board, 64)
  }

  if are_alike(first_a, first_b, board, 64) {
    images_are_mutual(first_a, a, board)
    images_chain(a, first_a, b, board)
  }
}
