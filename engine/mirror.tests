import /tests/helpers { board_of }
import ./board { square_name }

// The names of the squares as they're laid out in the mirror, from the top row down.
fn seen_in(mirror: Mirror, columns: Int, rows: Int) -> Text {
  board = Board.rectangle(columns, rows)
  lines = List.filled_by(rows, row => {
    List.filled_by(columns, column => square_name(mirror.source(board, square_at(column, row))))
  })

  lines.reversed().map(line => line.join(" ")).join(" / ")
}

test "each mirror moves the squares as its name says" {
  expect seen_in(:unchanged, 3, 2) == "a2 b2 c2 / a1 b1 c1"
  expect seen_in(:left_to_right, 3, 2) == "c2 b2 a2 / c1 b1 a1"
  expect seen_in(:top_to_bottom, 3, 2) == "a1 b1 c1 / a2 b2 c2"
  expect seen_in(:half_turn, 3, 2) == "c1 b1 a1 / c2 b2 a2"
  expect seen_in(:rising_diagonal, 2, 2) == "b1 b2 / a1 a2"
  expect seen_in(:clockwise, 2, 2) == "a1 a2 / b1 b2"
  expect seen_in(:counterclockwise, 2, 2) == "b2 b1 / a2 a1"
  expect seen_in(:falling_diagonal, 2, 2) == "a2 a1 / b2 b1"
}

test "a rectangle has three mirrors, and a square one has seven" {
  (columns, rows) = (each(1..=8), each(1..=8))
  mirrors = mirrors_of(Board.rectangle(columns, rows))
  expect mirrors.first_items(3) == [:left_to_right, :top_to_bottom, :half_turn]
  expect mirrors.size == if columns == rows { 7 } else { 3 }
}

test "a board with holes has just the mirrors that take each hole to a hole" {
  expect mirrors_of(board_of(". . . / . # . / . . .")).size == 7
  expect mirrors_of(board_of(". # . / . . .")) == [:left_to_right]
  expect mirrors_of(board_of(". . # / . . . / . . .")) == [:rising_diagonal]
  expect mirrors_of(board_of("# . . / . . . / . . #"))
    == [:half_turn, :rising_diagonal, :falling_diagonal]
  expect mirrors_of(board_of(". # . . / . . . # / # . . . / . . # ."))
    == [:half_turn, :clockwise, :counterclockwise]
  expect mirrors_of(board_of("# . . / . . .")).is_empty()
}

test "a side that's all holes is still part of the board" {
  expect mirrors_of(board_of(". . # / . . #")) == [:top_to_bottom]
}
