// Finding a move that wins at once. Most of a search's positions are at its last ply, so this rules
// out whole lines with the bitboards, and only makes the moves that are left.
part of game

// What a move has to do to have any chance of winning. Each test may pass a move that doesn't win,
// but never turns down one that does.
type Chances {
  escapes: Squares,  // The opponent has a move unless pieces land on all of these.
  gaps: road.Gaps?,
  captures_needed: Int?,
}

inline fn Game.chances(self) -> Chances {
  opponent = @turn.opponent()
  Chances {
    escapes: @placements(opponent) | @sources(opponent),
    gaps: if @rules.goal is :road { @sides.gaps(@tops(@turn)) } else { none },
    captures_needed: if @rules.goal is :captures(target) {
      target - @captured(opponent)
    } else {
      none
    },
  }
}

// Whether a move could win if it lands only on these squares, and carries no more than `lift`. Each
// piece that it carries pushes at most one out.
inline fn Chances.allow(self, landing: Squares, lift: Lift) -> Bool {
  @escapes & ~landing == 0
    or (@gaps is some(gaps) and gaps.could_be_closed_by(landing))
    or (@captures_needed is some(needed) and needed <= lift)
}

// It leaves the game as it was.
fn Game.winning_move(edit self) -> Move? {
  chances = @chances()
  var (placements, sources) = @starts()
  while board.pop_square(edit placements) is some(square) {
    move = Move.place(square)
    if chances.allow(board.only(square), 0) and @wins_at_once(move) { return move }
  }

  while board.pop_square(edit sources) is some(from) {
    lift = @lift(from)
    for direction in Direction.all {
      reach = min(lift, @rules.board.reach(from, direction))
      if not chances.allow(board.line(from, direction, reach), lift) { continue }
      for index in 0..drops.mask_count(lift, reach) {
        move = with_mask(from, direction, drops.nth_mask(lift, index))
        if @wins_at_once(move) { return move }
      }
    }
  }

  none
}

inline fn Game.wins_at_once(edit self, move: Move) -> Bool {
  mover = @turn
  undo = @make_legal(move)
  has_won = @winner() == mover
  @unmake(undo)
  has_won
}
