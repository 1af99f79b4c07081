import random

test "the quick tests pass every road" (seed: u64) {
  var rng = random.new(seed)
  board = Board.rectangle(1 + rng.below(8), 1 + rng.below(8))
  sides = sides_of(board)
  for _ in 0..100 {
    squares = board.squares & (rng.next() | (rng.next() & rng.next()))
    is_road = sides.upward.are_joined_by(squares) or sides.across.are_joined_by(squares)
    expect sides.are_joined_by(squares) == is_road
    if is_road { expect sides.might_be_joined_by(squares) }
  }
}
