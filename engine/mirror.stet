// The ways to flip or turn a board's towers, which give a position's mirror images.
part proofs/mirroring

import ./board { Board, Square, Squares, has, pop_square, square_at }
import ./tower { Tower }

// To find where a square's tower comes from, swap its column and its row, and then count each from
// the far side, as the table says.
pub table Mirror   | swaps: Bool | reverses_columns: Bool | reverses_rows: Bool {
  unchanged        | false       | false                  | false
  left_to_right    | false       | true                   | false
  top_to_bottom    | false       | false                  | true
  half_turn        | false       | true                   | true
  rising_diagonal  | true        | false                  | false
  clockwise        | true        | true                   | false
  counterclockwise | true        | false                  | true
  falling_diagonal | true        | true                   | true
}

// Returns the square whose tower moves to this one. Both are in the board's rectangle, so a mirror
// that swaps needs as many columns as rows.
pub inline fn Mirror.source(self, board: Board, square: Square) -> Square {
  claim if keeps_rectangle(self, board) and is_on(board, square) {
    result == origin(self, board, square)
  }

  (column, row) = if @swaps { (square / 8, square % 8) } else { (square % 8, square / 8) }
  square_at(
    if @reverses_columns { board.columns - 1 - column } else { column },
    if @reverses_rows { board.rows - 1 - row } else { row },
  )
}

// Returns the mirrors that change a position without changing how it plays.
pub fn mirrors_of(board: Board) -> List<Mirror> {
  claim are_mirrors_of(result, board)

  Mirror.all.filter(mirror => mirror != :unchanged and mirror.fits(board))
}

// Whether the board looks the same in this mirror. If a hole moved, the towers would have other
// moves, even if they all landed on squares.
fn Mirror.fits(self, board: Board) -> Bool {
  claim result == keeps_board(self, board)

  if @swaps and board.columns != board.rows { return false }
  for square in 0..64 {
    if has(board.squares, square) and not has(board.squares, @source(board, square)) {
      return false
    }
  }

  true
}

pub fn Mirror.image(self, towers: [Tower; 64], board: Board) -> [Tower; 64] {
  claim if keeps_board(self, board) { is_image(result, towers, self, board) }

  var image = [Tower.empty(); 64], squares = board.squares
  while pop_square(edit squares) is some(square) {
    invariant if keeps_board(self, board) {
      every done in 0..64 {
        if is_on(board, done) and not has(squares, done) {
          image[done].word == shown(towers, self, board, done)
        }
      }
    }

    invariant squares & ~board.squares == 0

    image[square] = towers[@source(board, square)]
  }

  image
}

// Returns the mirror whose image comes first, or `unchanged` if none comes before the towers do.
pub inline fn first_mirror(towers: [Tower; 64], board: Board, mirrors: [Mirror]) -> Mirror {
  claim if mirrors.is_empty() { result == :unchanged }
  claim if are_mirrors_of(mirrors, board) { is_first(result, towers, board) }

  var first = Mirror.unchanged
  for at, mirror in mirrors {
    invariant first == :unchanged or mirrors.has(first)
    invariant if are_mirrors_of(mirrors, board) {
      not is_before(towers, :unchanged, first, board)
        and every earlier in mirrors[..at] { not is_before(towers, earlier, first, board) }
    }

    proof order_is_transitive(towers, mirror, first, board)
    if mirror.comes_before(first, towers, board) { first = mirror }
  }

  first
}

// Images are ordered by the first square on which they differ. That's usually found at once, so
// they aren't built.
fn Mirror.comes_before(self, other: Mirror, towers: [Tower; 64], board: Board) -> Bool {
  claim if keeps_board(self, board) and keeps_board(other, board) {
    result == is_before(towers, self, other, board)
  }

  var squares = board.squares
  while pop_square(edit squares) is some(square) {
    invariant is_tail(squares, board)
    invariant if keeps_board(self, board) and keeps_board(other, board) {
      agree_below(towers, self, other, board, squares.trailing_zeros())
    }

    (ours, theirs) = (towers[@source(board, square)], towers[other.source(board, square)])
    if ours != theirs { return ours.word < theirs.word }
  }

  false
}
