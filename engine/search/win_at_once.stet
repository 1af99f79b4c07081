// Finding a move that wins at once. Most of a search's positions are at its last ply, so this rules
// out whole towers and lines with the bitboards, and only makes the moves that are left.
part of game

// Returns the first listed move that wins at once, in a game that isn't over. It leaves the game as
// it was.
fn Game.winning_move(edit self) -> Move? {
  mover = @turn
  escapes = @placements(mover.opponent()) | @sources(mover.opponent())
  match @rules.goal {
    :last_move => {
      if not board.are_in_line(escapes) { return none }
      @first_win(escapes, 0, (_, _) => false, (_, _) => false)
    }
    :road => {
      gaps = @sides.gaps(@tops(mover))
      closing = gaps.closing_squares()
      @first_win(
        escapes,
        closing,
        (lifted, landing) => {
          // With one piece of their own to carry, the mover gains only one square.
          if lifted.count(mover) == 1 {
            landing & closing != 0
          } else {
            gaps.could_be_closed_by(landing)
          }
        },
        (game, move) => game.sides.might_be_joined_by(game.tops_after(move)),
      )
    }
    :captures(target) => {
      // Each piece that's carried pushes at most one out.
      needed = target - @captured(mover.opponent())
      empty = @empty
      @first_win(
        escapes,
        0,
        (lifted, landing) => needed <= lifted.height() and landing & ~empty != 0,
        (game, move) => needed <= move.carried() and needed <= game.opponents_spilled_by(move),
      )
    }
  }
}

// The opponent has a move unless pieces land on all of `escapes`. The other three say what might
// reach the goal: a placement on one of `closing`, a group of spreads as `first_move` describes
// them, and then one move of that group. They may pass a move that doesn't reach it, but never turn
// down one that does.
inline fn Game.first_win(
  edit self,
  escapes: Squares,
  closing: Squares,
  could_group_reach_goal: fn(Tower, Squares) -> Bool,
  could_move_reach_goal: fn(Game, Move) -> Bool,
) -> Move? {
  @first_move(
    if escapes.count_ones() > 1 { closing } else { everywhere },
    (lifted, landing) => escapes & ~landing == 0 or could_group_reach_goal(lifted, landing),
    (edit game, move) => {
      could_trap = escapes & ~move.landing() == 0
      (move.is_placement() or could_trap or could_move_reach_goal(game, move))
        and game.wins_at_once(move)
    },
  )
}

fn Game.wins_at_once(edit self, move: Move) -> Bool {
  undo = @try_move(move)
  has_won = @winner() == undo.mover
  @unmake(undo)
  has_won
}
