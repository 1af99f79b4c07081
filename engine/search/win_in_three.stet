// Wins within three plies, where a search spends most of its time. Most of the attacker's moves are
// ruled out without being made, by showing that the defender would have a safe reply.
part of game

// Whether the opponent will have a move that doesn't lose at once, whatever is played first. Only a
// spread that reaches the other player's goal does lose.
inline fn Game.is_opponent_sure_of_a_safe_move(self) -> Bool {
  @rules.goal is :last_move or @placements(@turn.opponent()).count_ones() > @rules.carry_limit
}

// Returns the first listed move that wins within two or three plies, given that none wins at once.
fn Game.first_quick_win(edit self, plies: u8, edit killers: Killers) -> Move? {
  if plies == 2 and @is_opponent_sure_of_a_safe_move() { return none }
  @first_hopeful_move((edit game, move) => game.is_forcing(move, plies, edit killers))
}

// Returns the first listed move that's forcing, and doesn't ask about those that leave a safe
// reply.
inline fn Game.first_hopeful_move(
  edit self,
  is_forcing: fn(edit Game, Move) -> Bool fails OutOfSteps,
) -> Move? {
  match @rules.goal {
    :last_move => @first_trapping_move(is_forcing)
    :captures(target) => @first_capturing_move(target, is_forcing)
    :road => @first_threatening_move(is_forcing)
  }
}

inline fn Game.first_trapping_move(
  edit self,
  is_forcing: fn(edit Game, Move) -> Bool fails OutOfSteps,
) -> Move? {
  tops = @sources(@turn.opponent())
  squares = @rules.board.squares
  @first_move(
    if can_scatter(tops, squares) { 0 } else { everywhere },
    (_, landing) => not can_scatter(tops & ~landing, squares),
    is_forcing,
  )
}

// Whether a piece can step from one of these tops to a square that isn't in line with another. One
// move then can't cover both.
inline fn can_scatter(tops: Squares, squares: Squares) -> Bool {
  if masks.clear_first_set_bit(tops) == 0 { return false }
  first = tops.trailing_zeros()
  last = tops.bit_width() - 1
  (steps_out_of_line(first, last) | steps_out_of_line(last, first)) & squares != 0
}

inline fn steps_out_of_line(from: Square, other: Square) -> Squares {
  board.around(from, 1) & ~(board.row_through(other) | board.column_through(other))
}

inline fn Game.first_capturing_move(
  edit self,
  target: Int,
  is_forcing: fn(edit Game, Move) -> Bool fails OutOfSteps,
) -> Move? {
  tops = @sources(@turn.opponent())
  empty = @empty

  // If the defender loses nothing by their own move, the first move has to capture this many.
  needed = target - @captured(@turn.opponent()) - min(@rules.carry_limit, @rules.height_limit)
  @first_move(
    everywhere,
    (lifted, landing) => {
      most = if landing & ~empty == 0 { 0 } else { lifted.height() }
      needed <= most or not can_idle(tops & ~landing, empty & ~landing)
    },
    (edit game, move) => {
      is_hopeless =
        move.is_placement() and needed > 0 and can_idle(tops, empty & ~board.only(move.square()))
      not is_hopeless and is_forcing(edit game, move)
    },
  )
}

// Whether a piece can step from one of these tops to an empty square, which pushes nothing out, and
// leave others that one move can't cover.
inline fn can_idle(tops: Squares, empty: Squares) -> Bool {
  var movable = tops & road.with_neighbors(empty)
  from = board.pop_square(edit movable) else return false
  not board.are_in_line(tops & ~board.only(from))
}

// A defender who can wait is only beaten by a move that threatens a road.
inline fn Game.first_threatening_move(
  edit self,
  is_forcing: fn(edit Game, Move) -> Bool fails OutOfSteps,
) -> Move? {
  tops = @sources(@turn.opponent())
  placements = @placements(@turn.opponent())
  parries = @parries()
  @spend_on_towers()
  outlook = @outlook()

  // The attacker's own placement takes one of the defender's squares.
  can_wait_after_placement = can_wait(tops, masks.clear_first_set_bit(placements))
  @first_move(
    parries
      & (if can_wait_after_placement { outlook.threatening_placements() } else { everywhere }),
    (_, landing) => landing & parries != 0,
    (edit game, move) => {
      is_hopeless = not move.is_placement()
        and can_wait(tops & ~move.landing(), placements & ~move.landing())
        and not game.could_threaten(outlook, move)
      not is_hopeless and is_forcing(edit game, move)
    },
  )
}
