// The squares that a game is played on: a rectangle of up to 8 by 8, which may have holes.

const max_side = 8

pub type Side = Int where 1 <= it <= max_side

// A square's number is 8 * row + column on a board of any size, and a1, at the bottom left, is 0.
pub type Square = Int where 0 <= it < 64

// A bitboard, which has the bit for each square that's in it.
pub type Squares = u64

pub const bottom_row: Squares = 0xff
pub const left_column: Squares = 0x0101_0101_0101_0101

// The step is what a move of one square adds to a square's number.
pub table Direction | step: Int | symbol: Str {
  up                | 8         | "+"
  right             | 1         | ">"
  down              | -8        | "-"
  left              | -1        | "<"
}

// A square and a direction to go from it, as 4 * square + direction.
pub type Ray = u8

pub inline fn ray_from(square: Square, direction: Direction) -> Ray {
  u8(4 * square + Int(direction))
}

pub inline fn start_of(ray: Ray) -> Square { ray >> 2 }

// Returns the ray that starts one square further on, which means nothing past the board's reach.
pub inline fn advance(ray: Ray) -> Ray {
  claim result == (ray + 4 * Direction.all[ray % 4].step).floor_mod(256)

  next_rays[ray]
}

const next_rays = advanced_rays()

fn advanced_rays() -> [Ray; 256] {
  var rays: [Ray; 256] = [0; 256]
  for square in 0..64 {
    for direction in Direction.all {
      next = (square + direction.step).floor_mod(64)
      rays[ray_from(square, direction)] = ray_from(next, direction)
    }
  }

  rays
}

pub type Board {
  pub readonly columns: Side,
  pub readonly rows: Side,
  pub readonly squares: Squares,
  pub readonly with_a_neighbor: Squares,  // A tower anywhere else can never move.
  internal readonly reaches: Reaches,
}
  claim is_within(@squares, @columns, @rows)
  claim are_measured(@squares, @reaches)
  claim are_movable(@with_a_neighbor, @squares, @reaches, 64)

pub spec fn is_within(squares: Squares, columns: Int, rows: Int) -> Bool {
  opaque

  every square in 0..64 {
    if has(squares, square) { square % 8 < columns and square / 8 < rows }
  }
}

// Whether going this many columns or rows from a square ends on one of these squares.
pub spec fn has_step(squares: Squares, from: Square, direction: Direction, steps: Int) -> Bool {
  column = from % 8
    + if direction == :right { steps } else if direction == :left { -steps } else { 0 }
  row = from / 8 + if direction == :up { steps } else if direction == :down { -steps } else { 0 }
  0 <= column < 8 and 0 <= row < 8 and has(squares, 8 * row + column)
}

// Whether a line meets no edge or hole for this many steps, and then does.
pub spec fn is_reach(squares: Squares, from: Square, direction: Direction, reach: Int) -> Bool {
  opaque

  (every steps in 1..reach + 1 { has_step(squares, from, direction, steps) })
    and not has_step(squares, from, direction, reach + 1)
}

spec fn are_measured(squares: Squares, reaches: Reaches) -> Bool {
  opaque

  every ray, reach in reaches { is_reach(squares, ray / 4, Direction.all[ray % 4], reach) }
}

// Whether `movable` has just those of the first `count` squares that a line leaves.
spec fn are_movable(movable: Squares, squares: Squares, reaches: Reaches, count: Int) -> Bool {
  opaque

  every square in 0..64 {
    has(movable, square) == (square < count and has(squares, square) and can_leave(reaches, square))
  }
}

pub fn can_leave(reaches: Reaches, square: Square) -> Bool {
  ray = 4 * square
  reaches[ray] > 0 or reaches[ray + 1] > 0 or reaches[ray + 2] > 0 or reaches[ray + 3] > 0
}

pub Board is Equal

type Reach = u8 where it < max_side

// How far each ray can go.
pub type Reaches = [Reach; 256]

pub type BoardError = no_squares | too_large | uneven_rows | unknown_symbol(Text)

pub BoardError is Shown {
  fn text(self) -> Text {
    match self {
      :no_squares => "a board needs at least one square"
      :too_large => "a board can have at most {max_side} rows and {max_side} columns"
      :uneven_rows => "the rows of a board have to be the same length"
      :unknown_symbol(symbol) => "'{symbol}' isn't . for a square or # for a hole"
    }
  }
}

pub fn Board.rectangle(columns: Side, rows: Side) -> Board {
  claim result.columns == columns and result.rows == rows
  claim every square in 0..64 {
    result.has(square) == (square % 8 < columns and square / 8 < rows)
  }

  var squares: Squares = 0
  for square in 0..64 {
    invariant every other in 0..64 {
      has(squares, other) == (other < square and other % 8 < columns and other / 8 < rows)
    }

    if square % max_side < columns and row_of(square) < rows { squares |= only(square) }
  }

  board_of(columns, rows, squares)
}

// Reads a drawing with a line for each row, from the top one down. A square is "." and a hole is
// "#", with spaces between them.
pub fn Board.parse(drawing: Str) -> Board fails BoardError {
  grid = cells_of(drawing)
  if grid.is_empty() { fail BoardError.no_squares }
  if grid.any(cells => cells.size != grid[0].size) { fail BoardError.uneven_rows }
  rows = Side.of(grid.size) else fail BoardError.too_large
  columns = Side.of(grid[0].size) else fail BoardError.too_large

  var squares: Squares = 0
  for row, cells in grid {
    for column, cell in cells {
      if cell == "#" { continue }
      if cell != "." { fail BoardError.unknown_symbol(cell) }
      squares |= only(square_at(column, row))
    }
  }

  if squares == 0 { fail BoardError.no_squares }
  board_of(columns, rows, squares)
}

// Returns the words on each line of a drawing, with the bottom row first and no blank lines.
pub fn cells_of(drawing: Str) -> List<List<Str>> {
  drawing.lines().reversed().filter(line => not line.is_blank()).map(line => line.words().list())
}

fn board_of(columns: Side, rows: Side, squares: Squares) -> Board {
  proved require is_within(squares, columns, rows)
  claim result.columns == columns and result.rows == rows and result.squares == squares

  var reaches: Reaches = [0; 256], with_a_neighbor: Squares = 0
  for ray, edit reach in reaches {
    reach = measure_reach(squares, ray / 4, Direction.all[ray % 4])
  }

  for square in 0..64 {
    invariant are_movable(with_a_neighbor, squares, reaches, square)

    if has(squares, square) and can_leave(reaches, square) { with_a_neighbor |= only(square) }
  }

  Board { columns, rows, squares, with_a_neighbor, reaches }
}

fn measure_reach(squares: Squares, from: Square, direction: Direction) -> Reach {
  claim is_reach(squares, from, direction, result)

  for distance in 1..max_side {
    to = Square.of(from + distance * direction.step) else return u8(distance - 1)
    is_in_line = direction is :up | :down or row_of(to) == row_of(from)
    if not is_in_line or not has(squares, to) { return u8(distance - 1) }
  }

  max_side - 1
}

pub inline fn Board.has(self, square: Square) -> Bool { has(@squares, square) }

// Whether the board has the next `length` squares in a direction.
pub spec fn Board.has_line(self, from: Square, direction: Direction, length: Int) -> Bool {
  opaque

  every steps in 1..length + 1 { has_step(@squares, from, direction, steps) }
}

pub proof fn lines_are_measured(board: Board, from: Square, direction: Direction, length: Int) {
  claim board.has_line(from, direction, length) == (length <= board.reach(from, direction))
}

pub proof fn neighbors_are_known(board: Board, from: Square) {
  claim has(board.with_a_neighbor, from) == (board.has(from) and can_leave(board.reaches, from))
  claim board.reach(from, :up) + board.reach(from, :down) < max_side
  claim board.reach(from, :right) + board.reach(from, :left) < max_side
}

pub proof fn line_is_on_board(board: Board, from: Square, direction: Direction, length: Int) {
  require length >= 1, board.has_line(from, direction, length)
  claim 0 <= from + length * direction.step < 64 and board.has(from + length * direction.step)
}

// Returns how many squares there are in a line from this one, before an edge or a hole.
pub inline fn Board.reach(self, from: Square, direction: Direction) -> Int {
  claim is_reach(@squares, from, direction, result)

  @reach_of(ray_from(from, direction))
}

internal inline fn Board.reach_of(self, ray: Ray) -> Int { @reaches[ray] }

pub inline fn only(square: Square) -> Squares { u64(1) << square }

pub inline fn has(squares: Squares, square: Square) -> Bool { (squares >> square) & 1 == 1 }

// Returns the next `length` squares in a direction, which have to be within the board's reach.
pub inline fn line(from: Square, direction: Direction, length: Int) -> Squares {
  require 0 <= length < max_side

  lines_from_a1[Int(direction)][length].rotate_left(from)
}

pub proof fn line_has_steps(from: Square, direction: Direction, length: Int, step: Int) {
  require 1 <= step <= length < max_side

  spec offset = (step * direction.step).floor_mod(64)
  claim has(line(from, direction, length), (from + step * direction.step).floor_mod(64))

  rotation_moves(lines_from_a1[Int(direction)][length], from, offset)
}

proof fn rotation_moves(squares: Squares, from: Square, offset: Square) {
  claim has(squares.rotate_left(from), (from + offset) % 64) == has(squares, offset) by bits
}

// These wrap around the word when they go down or left, and rotating brings them back.
const lines_from_a1 = wrapped_lines()

fn wrapped_lines() -> [[Squares; max_side]; 4] {
  var lines = [[u64(0); max_side]; 4]
  for direction in Direction.all {
    edit by_length = lines[Int(direction)]
    for length in 1..max_side {
      by_length[length] = by_length[length - 1] | only((length * direction.step).floor_mod(64))
    }
  }

  lines
}

// Returns the squares up to `length` away in any direction, as if the board were full size.
pub inline fn around(from: Square, length: Int) -> Squares {
  require 0 <= length <= max_side

  crosses[length][from]
}

pub proof fn around_has_steps(from: Square, direction: Direction, length: Int, step: Int) {
  require 1 <= step <= length <= max_side, has_step(u64.max_value(), from, direction, step)
  claim 0 <= from + step * direction.step < 64
    and has(around(from, length), from + step * direction.step)
  decreases length

  if step == length {
    around_has_end(from, direction, length)
  } else {
    around_has_steps(from, direction, length - 1, step)
    around_grows(from, length)
  }
}

proof fn around_has_end(from: Square, direction: Direction, length: Side) {
  require has_step(u64.max_value(), from, direction, length)
  claim 0 <= from + length * direction.step < 64
    and has(around(from, length), from + length * direction.step)

  cases length, direction, from
}

proof fn around_grows(from: Square, length: Side) {
  claim around(from, length - 1) & ~around(from, length) == 0
}

const crosses = all_crosses()

fn all_crosses() -> [[Squares; 64]; max_side + 1] {
  var built = [[u64(0); 64]; max_side + 1]
  for length, edit by_square in built {
    for from, edit cross in by_square {
      for direction in Direction.all {
        reach = measure_reach(u64.max_value(), from, direction)
        cross |= line(from, direction, min(length, reach))
      }
    }
  }

  built
}

// Whether one row or one column has all of these squares.
pub inline fn are_in_line(squares: Squares) -> Bool {
  claim result == any at in 0..8 {
    squares & ~(bottom_row << (8 * at)) == 0 or squares & ~(left_column << at) == 0
  } by bits

  first = squares.trailing_zeros() % 64
  (squares & ~row_through(first) == 0) | (squares & ~column_through(first) == 0)
}

pub inline fn row_through(square: Square) -> Squares { bottom_row << (square & 56) }

pub inline fn column_through(square: Square) -> Squares { left_column << (square & 7) }

// Takes the lowest square out of a bitboard, if it has any.
pub inline fn pop_square(edit squares: Squares) -> Square? {
  if squares == 0 { return none }
  lowest = squares.trailing_zeros()
  squares &= squares - 1
  lowest
}

// Columns and rows are counted from 0, at the bottom left.
pub inline fn square_at(column: Int, row: Int) -> Square {
  require 0 <= column < max_side, 0 <= row < max_side

  max_side * row + column
}

inline fn row_of(square: Square) -> Int { square / max_side }

// Reads a name from "a1" to "h8".
pub fn parse_square(name: Str) -> Square? {
  [letter, digit] = name.bytes else return none
  if letter is not 'a'..='h' or digit is not '1'..='8' { return none }
  square_at(letter - 'a', digit - '1')
}

pub fn square_name(square: Square) -> Text {
  "{Char('a' + u8(square % max_side))}{row_of(square) + 1}"
}
