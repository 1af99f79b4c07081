// Roads: chains of squares that touch along their edges, and join opposite sides of the board.
import ./board { Board, Squares, bottom_row, left_column }

const right_column: Squares = left_column << 7

// Two sets of squares that face each other across the board.
type Ends { near: Squares, far: Squares }

pub type Sides {
  squares: Squares,
  upward: Ends,
  across: Ends,
  past_last_rise: Squares,  // The left column, from the top row up.
  past_last_step: Squares,  // The right column, and those beyond it.
}

// A board that's one square across has no far side that way, or any one piece would be a road.
pub fn sides_of(board: Board) -> Sides {
  top = if board.rows > 1 { bottom_row << (8 * (board.rows - 1)) } else { 0 }
  right = if board.columns > 1 { left_column << (board.columns - 1) } else { 0 }
  Sides {
    squares: board.squares,
    upward: Ends { near: bottom_row, far: top },
    across: Ends { near: left_column, far: right },
    past_last_rise: if top == 0 { 0 } else { left_column <<% (8 * (board.rows - 1)) },
    past_last_step: if right == 0 { 0 } else { right * (0xff >> (board.columns - 1)) },
  }
}

pub inline fn Sides.are_joined_by(self, squares: Squares) -> Bool {
  (@rises_from_every_row(squares) and @upward.are_joined_by(squares))
    or (@steps_from_every_column(squares) and @across.are_joined_by(squares))
}

// A test with no loop, which every road passes and few other sets of squares do.
pub inline fn Sides.might_be_joined_by(self, squares: Squares) -> Bool {
  @rises_from_every_row(squares) or @steps_from_every_column(squares)
}

// A road from bottom to top has a square directly above another, between each row and the next.
inline fn Sides.rises_from_every_row(self, squares: Squares) -> Bool {
  rises = (squares & squares.rotate_right(8)) | @past_last_rise

  // Taking 1 from each row borrows only if one of them is empty.
  (rises -% left_column) & ~rises & right_column == 0
}

// Likewise across. Rotating takes fewer instructions than shifting, and merges the rows into each.
inline fn Sides.steps_from_every_column(self, squares: Squares) -> Bool {
  var steps = squares & squares.rotate_right(1)
  steps |= steps.rotate_right(32)
  steps |= steps.rotate_right(16)
  steps |= steps.rotate_right(8)
  steps | @past_last_step == u64.max_value()
}

inline fn Ends.are_joined_by(self, squares: Squares) -> Bool {
  connected(@near, squares) & @far != 0
}

// The squares that would extend a player's chains from each side of the board.
pub type Gaps { upward: Ends, across: Ends }

// The four floods run side by side, in one vector.
pub inline fn Sides.gaps(self, squares: Squares) -> Gaps {
  edges = [@upward.near, @upward.far, @across.near, @across.far]
  var reached = edges
  loop {
    var grown = [u64(0); 4], changed: u8 = 0
    for k in 0..4 { grown[k] = edges[k] | with_neighbors(reached[k] & squares) }
    for k in 0..4 {
      changed |= if (grown[k] ^ reached[k]) & squares == 0 { 0 } else { u8(1) << k }
    }

    reached = grown
    if changed == 0 { break }
  }

  open = @squares & ~squares
  Gaps {
    upward: Ends { near: reached[0] & open, far: reached[1] & open },
    across: Ends { near: reached[2] & open, far: reached[3] & open },
  }
}

// The squares that would each complete a road.
pub inline fn Gaps.closing_squares(self) -> Squares {
  (@upward.near & @upward.far) | (@across.near & @across.far)
}

// Where there was no road, a new one's first new square extends the chains from one side, and its
// last extends those from the other.
pub inline fn Gaps.could_be_closed_by(self, added: Squares) -> Bool {
  @upward.are_touched_by(added) | @across.are_touched_by(added)
}

inline fn Ends.are_touched_by(self, squares: Squares) -> Bool {
  (squares & @near != 0) & (squares & @far != 0)
}

// Returns those of the squares that a chain of them joins to a side.
inline fn connected(side: Squares, squares: Squares) -> Squares {
  var reached = squares & side
  loop {
    grown = with_neighbors(reached) & squares
    if grown == reached { return reached }
    reached = grown
  }
}

// The masks stop a step to the left or the right from wrapping around to another row.
inline fn with_neighbors(squares: Squares) -> Squares {
  claim every square in 0..64 {
    has(result, square)
      == (has(squares, square)
        or has(squares, square - 8)
        or has(squares, square + 8)
        or (square % 8 > 0 and has(squares, square - 1))
        or (square % 8 < 7 and has(squares, square + 1)))
  }

  sideways = ((squares & ~right_column) << 1) | ((squares & ~left_column) >> 1)
  squares | sideways | (squares <<% 8) | (squares >> 8)
}

spec fn has(squares: Squares, square: Int) -> Bool {
  0 <= square < 64 and (squares >> square) & 1 == 1
}
