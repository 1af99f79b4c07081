// The loop under every search, which tries a position's moves in order and pays for them in steps.
part of game

const everywhere: Squares = u64.max_value()

// Returns the first listed move that's good, in a game that isn't over. It only tries placements on
// these squares, and the spreads that are worth trying. That's asked of many spreads at once, with
// all the pieces that they could lift and all the squares that they could land on.
//
// Each tower that it looks at takes a step, and so does each move that it asks about.
inline fn Game.first_move(
  edit self,
  squares: Squares,
  is_worth_trying: fn(Tower, Squares) -> Bool,
  is_good: fn(edit Game, Move) -> Bool fails OutOfSteps,
) -> Move? {
  var placements = @placements(@turn) & squares, sources = @sources(@turn)
  while board.pop_square(edit placements) is some(square) {
    Work.spend(1)
    if is_good(edit self, Move.place(square)) { return Move.place(square) }
  }

  while board.pop_square(edit sources) is some(from) {
    Work.spend(1)
    lift = @lift(from)
    lifted = tower.of_owners(@tower(from).word, lift)
    if not is_worth_trying(lifted, board.around(from, lift)) { continue }
    for direction in Direction.all {
      reach = min(lift, @rules.board.reach(from, direction))
      var too_short = reach
      while too_short > 0 and is_worth_trying(lifted, board.line(from, direction, too_short)) {
        too_short -= 1
      }

      for index in drops.mask_count(lift, too_short)..drops.mask_count(lift, reach) {
        Work.spend(1)
        move = with_mask(from, direction, drops.nth_mask(lift, index))
        if is_good(edit self, move) { return move }
      }
    }
  }

  none
}

// A search takes a step for each move that it makes, as well as those that `first_move` counts.
inline fn Game.try_move(edit self, move: Move) -> Undo {
  Work.spend(1)
  @make_legal(move)
}

// Pays for a loop over the towers that the player to move could spread.
inline fn Game.spend_on_towers(self) { Work.spend(@sources(@turn).count_ones()) }
