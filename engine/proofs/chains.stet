// Why a flood finds just the squares that a chain leads to, and why every road passes the quick
// tests.
part of road

spec fn Chain.joins(self, near: Squares, far: Squares, squares: Squares) -> Bool {
  @is_in(squares) and has(near, @first()) and has(far, @last())
}

spec fn is_linked(side: Squares, squares: Squares, square: Int) -> Bool {
  any chain: Chain {
    chain.is_in(squares) and has(side, chain.first()) and chain.last() == square
  }
}

// A flood so far has all the squares on its side, and only those that a chain leads to.
spec fn is_flood(side: Squares, squares: Squares, reached: Squares) -> Bool {
  opaque

  squares & side & ~reached == 0 and reached & ~squares == 0 and every square in 0..64 {
    if has(reached, square) { is_linked(side, squares, square) }
  }
}

spec fn Chain.without_last(self) -> Chain {
  Chain { squares: @squares[..max(0, @squares.size - 1)] }
}

proof fn chain_ends(chain: Chain, squares: Squares) {
  require chain.is_in(squares)

  spec rest = chain.without_last()
  claim has(squares, chain.first()) and has(squares, chain.last()) and chain.squares.size > 0
  claim if chain.squares.size == 1 { chain.first() == chain.last() }
  claim if chain.squares.size > 1 {
    rest.is_in(squares)
      and rest.first() == chain.first()
      and are_neighbors(rest.last(), chain.last())
  }
}

proof fn link_starts(side: Squares, squares: Squares, square: Int) {
  require has(side, square), has(squares, square)
  claim is_linked(side, squares, square)

  chain = Chain { squares: [square] }
  prove chain.is_in(squares) and chain.first() == square and chain.last() == square
}

proof fn link_extends(side: Squares, squares: Squares, from: Int, to: Int) {
  claim if is_linked(side, squares, from) and are_neighbors(from, to) and has(squares, to) {
    is_linked(side, squares, to)
  }

  prove every chain: Chain {
    if chain.is_in(squares)
        and has(side, chain.first())
        and chain.last() == from
        and are_neighbors(from, to)
        and has(squares, to) {
      is_linked(side, squares, to)
    }
  } by {
    longer = Chain { squares: chain.squares + [to] }
    prove longer.is_in(squares) and longer.first() == chain.first() and longer.last() == to
  }
}

proof fn flood_starts(side: Squares, squares: Squares) {
  claim is_flood(side, squares, squares & side)

  prove every square in 0..64 {
    if has(squares & side, square) { is_linked(side, squares, square) }
  } by {
    link_starts(side, squares, square)
  }
}

proof fn flood_grows(side: Squares, squares: Squares, reached: Squares) {
  require is_flood(side, squares, reached)

  spec grown = with_neighbors(reached) & squares
  claim is_flood(side, squares, grown) and grown >= reached

  prove every square in 0..64 {
    if has(grown, square) { is_linked(side, squares, square) }
  } by {
    // A new square is reached from one of its four neighbors.
    link_extends(side, squares, square - 8, square)
    link_extends(side, squares, square + 8, square)
    link_extends(side, squares, square - 1, square)
    link_extends(side, squares, square + 1, square)  // The last of the four neighbors.
  }
}

proof fn flood_ends(side: Squares, squares: Squares, reached: Squares) {
  require is_flood(side, squares, reached), with_neighbors(reached) & squares == reached
  claim every square in 0..64 { has(reached, square) == is_linked(side, squares, square) }

  prove every chain: Chain {
    if chain.is_in(squares) and has(side, chain.first()) { has(reached, chain.last()) }
  } by {
    chain_stays_in(chain, side, squares, reached)
  }
}

proof fn chain_stays_in(chain: Chain, side: Squares, squares: Squares, reached: Squares) {
  require chain.is_in(squares), has(side, chain.first())
  require squares & side & ~reached == 0, with_neighbors(reached) & squares == reached
  claim has(reached, chain.last())
  decreases chain.squares.size

  chain_ends(chain, squares)
  if chain.squares.size > 1 { chain_stays_in(chain.without_last(), side, squares, reached) }
}

// Whether each of the first `count` rows has a square directly below another.
spec fn has_rises(squares: Squares, count: Int) -> Bool {
  every row in 0..7 {
    row >= count or squares & (squares >> 8) & (bottom_row << (8 * row)) != 0
  }
}

spec fn has_steps(squares: Squares, count: Int) -> Bool {
  every column in 0..7 {
    column >= count or squares & (squares >> 1) & (left_column << column) != 0
  }
}

proof fn neighbors_cross(squares: Squares, a: u8, b: u8) {
  require has(squares, a), has(squares, b), are_neighbors(a, b)
  claim if has_rises(squares, a / 8) { has_rises(squares, b / 8) } by bits
  claim if has_steps(squares, a % 8) { has_steps(squares, b % 8) } by bits
}

proof fn chain_crosses(chain: Chain, squares: Squares) {
  require chain.is_in(squares)
  claim if chain.first() / 8 == 0 { has_rises(squares, chain.last() / 8) }
  claim if chain.first() % 8 == 0 { has_steps(squares, chain.last() % 8) }
  decreases chain.squares.size

  if chain.squares.size > 1 {
    rest = chain.without_last()
    chain_crosses(rest, squares)
    neighbors_cross(squares, u8(rest.last()), u8(chain.last()))
  }
}

proof fn every_row_rises(squares: Squares, rows: board.Side) {
  require has_rises(squares, rows - 1)

  spec rises = (squares & squares.rotate_right(8)) | (left_column <<% (8 * (rows - 1)))
  claim (rises -% left_column) & ~rises & right_column == 0

  prove every row in 0..8 { rises & (bottom_row << (8 * row)) != 0 } by {
    row_rises(squares, rows, row)
  }

  no_row_borrows(rises)
}

proof fn row_rises(squares: Squares, rows: board.Side, row: Int) {
  require 0 <= row < 8

  spec in_row = bottom_row << (8 * row)

  require row >= rows - 1 or squares & (squares >> 8) & in_row != 0

  claim ((squares & squares.rotate_right(8)) | (left_column <<% (8 * (rows - 1)))) & in_row
    != 0 by bits
}

proof fn no_row_borrows(rises: Squares) {
  require every row in 0..8 { rises & (bottom_row << (8 * row)) != 0 }
  claim (rises -% left_column) & ~rises & right_column == 0 by bits
}

proof fn quick_tests(board: Board, squares: Squares) {
  spec sides = sides_of(board)
  claim if board.rows > 1 and has_rises(squares, board.rows - 1) {
    sides.rises_from_every_row(squares)
  } by {
    every_row_rises(squares, board.rows)
  }

  claim if board.columns > 1 and has_steps(squares, board.columns - 1) {
    sides.steps_from_every_column(squares)
  } by bits
}

proof fn ends_are_edges(board: Board, first: Int, last: Int) {
  require 0 <= first < 64, 0 <= last < 64

  spec sides = sides_of(board)
  claim (has(sides.upward.near, first) and has(sides.upward.far, last))
    == spans(first / 8, last / 8, board.rows) by bits
  claim (has(sides.across.near, first) and has(sides.across.far, last))
    == spans(first % 8, last % 8, board.columns) by bits
}

// A chain joins two Ends just if it spans the board that way, and then it passes their quick test.
spec fn are_ends_right(board: Board, chain: Chain, squares: Squares) -> Bool {
  sides = sides_of(board)
  is_upward = spans(chain.first() / 8, chain.last() / 8, board.rows)
  is_across = spans(chain.first() % 8, chain.last() % 8, board.columns)
  chain.joins(sides.upward.near, sides.upward.far, squares) == is_upward
    and chain.joins(sides.across.near, sides.across.far, squares) == is_across
    and (not is_upward or sides.rises_from_every_row(squares))
    and (not is_across or sides.steps_from_every_column(squares))
}

proof fn roads_join_ends(board: Board, chain: Chain, squares: Squares) {
  require chain.is_in(squares)
  claim are_ends_right(board, chain, squares)

  ends_are_edges(board, chain.first(), chain.last())
  chain_crosses(chain, squares)
  quick_tests(board, squares)
}
