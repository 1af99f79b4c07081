// Roads: chains of squares that touch along their edges, and join opposite sides of the board.
part proofs/chains, proofs/gaps

import ./board { Board, Squares, bottom_row, left_column }

// A board that's one square across has no road that way, or any one piece would be one.
pub spec fn has_road(board: Board, squares: Squares) -> Bool {
  opaque

  any chain: Chain {
    chain.is_in(squares)
      and (spans(chain.first() / 8, chain.last() / 8, board.rows)
        or spans(chain.first() % 8, chain.last() % 8, board.columns))
  }
}

spec fn spans(first: Int, last: Int, size: Int) -> Bool {
  first == 0 and last == size - 1 and size > 1
}

spec data Chain { squares: List<Int> }

spec fn Chain.first(self) -> Int { @squares.first() else 0 }

spec fn Chain.last(self) -> Int { @squares.last() else 0 }

spec fn Chain.is_in(self, squares: Squares) -> Bool {
  opaque

  @squares.size > 0
    and (every square in @squares { has(squares, square) })
    and every at in 1..@squares.size { are_neighbors(@squares[at - 1], @squares[at]) }
}

spec fn are_neighbors(a: Int, b: Int) -> Bool {
  b == a + 8 or b == a - 8 or (b == a + 1 and a % 8 < 7) or (b == a - 1 and a % 8 > 0)
}

// Neither the quick tests nor the flood ever misses a road, or finds one that isn't there.
pub proof fn roads_are_found(board: Board, squares: Squares) {
  claim sides_of(board).are_joined_by(squares) == has_road(board, squares)
  claim if has_road(board, squares) { sides_of(board).might_be_joined_by(squares) }

  prove every chain: Chain {
    if chain.is_in(squares) { are_ends_right(board, chain, squares) }
  } by {
    roads_join_ends(board, chain, squares)
  }
}

const right_column: Squares = left_column << 7

// Two sets of squares that face each other across the board.
type Ends { near: Squares, far: Squares }

pub type Sides {
  squares: Squares,
  upward: Ends,
  across: Ends,
  past_last_rise: Squares,  // The left column, from the top row up.
  past_last_step: Squares,  // The right column, and those beyond it.
}

// A board that's one square across has no far side that way, or any one piece would be a road.
pub fn sides_of(board: Board) -> Sides {
  top = if board.rows > 1 { bottom_row << (8 * (board.rows - 1)) } else { 0 }
  right = if board.columns > 1 { left_column << (board.columns - 1) } else { 0 }
  Sides {
    squares: board.squares,
    upward: Ends { near: bottom_row, far: top },
    across: Ends { near: left_column, far: right },
    past_last_rise: if top == 0 { 0 } else { left_column <<% (8 * (board.rows - 1)) },
    past_last_step: if right == 0 { 0 } else { right * (0xff >> (board.columns - 1)) },
  }
}

pub inline fn Sides.are_joined_by(self, squares: Squares) -> Bool {
  (@rises_from_every_row(squares) and @upward.are_joined_by(squares))
    or (@steps_from_every_column(squares) and @across.are_joined_by(squares))
}

// A test with no loop, which every road passes and few other sets of squares do.
pub inline fn Sides.might_be_joined_by(self, squares: Squares) -> Bool {
  @rises_from_every_row(squares) or @steps_from_every_column(squares)
}

// A road from bottom to top has a square directly above another, between each row and the next.
inline fn Sides.rises_from_every_row(self, squares: Squares) -> Bool {
  rises = (squares & squares.rotate_right(8)) | @past_last_rise

  // Taking 1 from each row borrows only if one of them is empty.
  (rises -% left_column) & ~rises & right_column == 0
}

// Likewise across. Rotating takes fewer instructions than shifting, and merges the rows into each.
inline fn Sides.steps_from_every_column(self, squares: Squares) -> Bool {
  var steps = squares & squares.rotate_right(1)
  steps |= steps.rotate_right(32)
  steps |= steps.rotate_right(16)
  steps |= steps.rotate_right(8)
  steps | @past_last_step == u64.max_value()
}

inline fn Ends.are_joined_by(self, squares: Squares) -> Bool {
  claim result == any chain: Chain { chain.joins(@near, @far, squares) }

  connected(@near, squares) & @far != 0
}

// The squares that would extend a player's chains from the bottom, the top, the left and the right.
// Each axis has its near side and then its far one.
pub data Gaps { by_side: [Squares; 4] }

pub inline fn Sides.gaps(self, tops: Squares) -> Gaps { @gaps_through([tops; 4], tops) }

// Lets each side's chains run through its own set of squares. The four floods share a vector.
pub inline fn Sides.gaps_through(self, squares: [Squares; 4], tops: Squares) -> Gaps {
  claim @has_gaps(result, squares, tops)

  edges = @edges()
  var reached = edges
  loop {
    var grown = [u64(0); 4], changed: u8 = 0
    for k in 0..4 {
      grown[k] = edges[k] | with_neighbors(reached[k] & squares[k])
    }

    for k in 0..4 {
      changed |= if (grown[k] ^ reached[k]) & squares[k] == 0 { 0 } else { u8(1) << k }
    }

    prove every k in 0..4 { changed != 0 or is_closed(edges[k], squares[k], grown[k]) } by {
      flood_settles(edges[k], squares[k], reached[k])
    }

    reached = grown
    if changed == 0 { break }
  }

  for k in 0..4 { reached[k] &= @squares & ~tops }
  Gaps { by_side: reached }
}

inline fn Sides.edges(self) -> [Squares; 4] {
  [@upward.near, @upward.far, @across.near, @across.far]
}

// The squares that would each complete a road.
pub inline fn Gaps.closing_squares(self) -> Squares {
  (@by_side[0] & @by_side[1]) | (@by_side[2] & @by_side[3])
}

// Where there was no road, a new one's first new square extends the chains from one side, and its
// last extends those from the other.
pub inline fn Gaps.could_be_closed_by(self, added: Squares) -> Bool {
  @are_touched_along(0, added) | @are_touched_along(1, added)
}

pub inline fn Gaps.are_touched_along(self, axis: Int, squares: Squares) -> Bool {
  require 0 <= axis < 2

  (squares & @by_side[2 * axis] != 0) & (squares & @by_side[2 * axis + 1] != 0)
}

// Returns the squares of one road among these, with any that are joined to it.
pub inline fn Sides.road_in(self, squares: Squares) -> Squares {
  upward = connected(@upward.far, connected(@upward.near, squares))
  if upward != 0 { upward } else { connected(@across.far, connected(@across.near, squares)) }
}

// Returns those of the squares that a chain of them joins to a side.
inline fn connected(side: Squares, squares: Squares) -> Squares {
  claim every square in 0..64 { has(result, square) == is_linked(side, squares, square) }

  var reached = squares & side
  proof flood_starts(side, squares)
  loop {
    // It has only squares that a chain leads to, and it stops once it has all of those.
    invariant is_flood(side, squares, reached)
    decreases u64.max_value() - reached

    grown = with_neighbors(reached) & squares
    proof flood_grows(side, squares, reached)
    if grown == reached {
      proof flood_ends(side, squares, reached)
      return reached
    }

    reached = grown
  }
}

// The masks stop a step to the left or the right from wrapping around to another row.
pub inline fn with_neighbors(squares: Squares) -> Squares {
  claim every square in 0..64 {
    has(result, square)
      == (has(squares, square)
        or has(squares, square - 8)
        or has(squares, square + 8)
        or (square % 8 > 0 and has(squares, square - 1))
        or (square % 8 < 7 and has(squares, square + 1)))
  }

  sideways = ((squares & ~right_column) << 1) | ((squares & ~left_column) >> 1)
  squares | sideways | (squares <<% 8) | (squares >> 8)
}

spec fn has(squares: Squares, square: Int) -> Bool {
  0 <= square < 64 and (squares >> square) & 1 == 1
}

// Whether some flood from each side, through that side's squares, ends at no square but these gaps.
pub spec fn Sides.has_gaps(self, gaps: Gaps, through: [Squares; 4], tops: Squares) -> Bool {
  opaque

  every k in 0..4 {
    is_gap(@edges()[k], through[k], @squares & ~tops, gaps.by_side[k])
  }
}
