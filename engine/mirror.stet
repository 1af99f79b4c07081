// The ways to flip or turn a board's towers, which give a position's mirror images.
import ./board { Board, Square, has, pop_square, square_at }
import ./tower { Tower }

// To find where a square's tower comes from, swap its column and its row, and then count each from
// the far side, as the table says.
pub table Mirror   | swaps: Bool | reverses_columns: Bool | reverses_rows: Bool {
  unchanged        | false       | false                  | false
  left_to_right    | false       | true                   | false
  top_to_bottom    | false       | false                  | true
  half_turn        | false       | true                   | true
  rising_diagonal  | true        | false                  | false
  clockwise        | true        | true                   | false
  counterclockwise | true        | false                  | true
  falling_diagonal | true        | true                   | true
}

// Returns the square whose tower moves to this one. Both are in the board's rectangle, so a mirror
// that swaps needs as many columns as rows.
pub inline fn Mirror.source(self, board: Board, square: Square) -> Square {
  (column, row) = if @swaps { (square / 8, square % 8) } else { (square % 8, square / 8) }
  square_at(
    if @reverses_columns { board.columns - 1 - column } else { column },
    if @reverses_rows { board.rows - 1 - row } else { row },
  )
}

// Returns the mirrors that change a position without changing how it plays.
pub fn mirrors_of(board: Board) -> List<Mirror> {
  Mirror.all.filter(mirror => mirror != :unchanged and mirror.fits(board))
}

// Whether the board looks the same in this mirror. If a hole moved, the towers would have other
// moves, even if they all landed on squares.
fn Mirror.fits(self, board: Board) -> Bool {
  if @swaps and board.columns != board.rows { return false }
  for square in 0..64 {
    if has(board.squares, square) and not has(board.squares, @source(board, square)) {
      return false
    }
  }

  true
}

pub fn Mirror.image(self, towers: [Tower; 64], board: Board) -> [Tower; 64] {
  var image = [Tower.empty(); 64], squares = board.squares
  while pop_square(edit squares) is some(square) { image[square] = towers[@source(board, square)] }
  image
}

// Returns the mirror whose image comes first, or `unchanged` if none comes before the towers do.
pub inline fn first_image(towers: [Tower; 64], board: Board, mirrors: [Mirror]) -> Mirror {
  var first = Mirror.unchanged
  for mirror in mirrors {
    if mirror.comes_before(first, towers, board) { first = mirror }
  }

  first
}

// Images are ordered by the first square on which they differ. That's usually found at once, so
// they aren't built.
fn Mirror.comes_before(self, other: Mirror, towers: [Tower; 64], board: Board) -> Bool {
  var squares = board.squares
  while pop_square(edit squares) is some(square) {
    (ours, theirs) = (towers[@source(board, square)], towers[other.source(board, square)])
    if ours != theirs { return ours.word < theirs.word }
  }

  false
}
