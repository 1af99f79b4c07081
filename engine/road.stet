// Roads: chains of squares that touch along their edges, and join opposite sides of the board.
import ./board { Board, Squares }

const bottom_row: Squares = 0xff
const left_column: Squares = 0x0101_0101_0101_0101
const right_column: Squares = left_column << 7

// A board that's one square across has no opposite side in that direction, or any one piece would
// be a road.
pub inline fn exists(board: Board, squares: Squares) -> Bool {
  (board.rows > 1 and joins(squares, bottom_row, bottom_row << (8 * (board.rows - 1))))
    or (board.columns > 1 and joins(squares, left_column, left_column << (board.columns - 1)))
}

// Floods outward from one side until it meets the other or stops growing.
inline fn joins(squares: Squares, near: Squares, far: Squares) -> Bool {
  if squares & far == 0 { return false }

  var reached = squares & near
  while reached & far == 0 {
    grown = with_neighbors(reached) & squares
    if grown == reached { return false }
    reached = grown
  }

  true
}

// The masks stop a step to the left or the right from wrapping around to another row.
inline fn with_neighbors(squares: Squares) -> Squares {
  claim every square in 0..64 {
    has(result, square)
      == (has(squares, square)
        or has(squares, square - 8)
        or has(squares, square + 8)
        or (square % 8 > 0 and has(squares, square - 1))
        or (square % 8 < 7 and has(squares, square + 1)))
  }

  sideways = ((squares & ~right_column) << 1) | ((squares & ~left_column) >> 1)
  squares | sideways | (squares <<% 8) | (squares >> 8)
}

spec fn has(squares: Squares, square: Int) -> Bool {
  0 <= square < 64 and (squares >> square) & 1 == 1
}
