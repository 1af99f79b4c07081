fn reaches(board: Board, name: Str) -> List<Int> {
  square = parse_square(name) else panic("{name} isn't a square")
  Direction.all.map(direction => board.reach(square, direction))
}

test "a drawing has its top row first" {
  board = Board.parse("# . .\n. . #\n")
  expect (board.columns, board.rows, board.squares) == (3, 2, 0x06_03)
  expect Board.parse("\n . . .\n . . .\n") == Board.rectangle(3, 2)
}

test "a line ends at an edge, and doesn't wrap to the next row" {
  board = Board.rectangle(8, 8)
  expect reaches(board, "a1") == [7, 7, 0, 0]
  expect reaches(board, "h1") == [7, 0, 0, 7]
  expect reaches(board, "a8") == [0, 7, 7, 0]
  expect reaches(board, "c5") == [3, 5, 4, 2]
  expect reaches(Board.rectangle(3, 2), "b1") == [1, 1, 0, 1]
}

test "a line ends at a hole" {
  expect reaches(Board.parse(". . # .\n# . . ."), "a2") == [0, 1, 0, 0]
}

test "a bad drawing is refused" {
  expect Board.parse(each("", " \n", "# #")) fails :no_squares
  expect Board.parse(each(". ".repeat(9), ".\n".repeat(9))) fails :too_large
  expect Board.parse(". .\n.") fails :uneven_rows
  expect Board.parse(". w") fails :unknown_symbol("w")
}

test "a square's name reads back" {
  square = each(0..64)
  expect parse_square(square_name(square)) == square
}

expect square_name(square_at(2, 4)) == "c5"
expect parse_square(each("", "a", "i1", "a0", "a9", "a11", "é")) is none

test "a line has the squares that are stepped on" {
  board = Board.rectangle(8, 8)
  for from in 0..64 {
    for direction in Direction.all {
      var stepped_on: Squares = 0
      for length in 0..=board.reach(from, direction) {
        if length > 0 { stepped_on |= only(from + length * direction.step) }
        expect line(from, direction, length) == stepped_on
      }
    }
  }
}

test "the squares around a tower have all of its lines" {
  board = Board.rectangle(8, 8)
  for from in 0..64 {
    for direction in Direction.all {
      for length in 0..=8 {
        reach = min(length, board.reach(from, direction))
        expect line(from, direction, reach) & ~around(from, length) == 0
      }
    }
  }
}

expect are_in_line(each(u64(0), only(63), 0x81_00, 0x04_00_04))
expect not are_in_line(each(u64(0x02_01), 0x01_80, 0x01_03))
