// Finding a move that wins at once. Most of a search's positions are at its last ply, so this rules
// out whole towers and lines with the bitboards, and only makes the moves that are left.
part of game

// Returns the first listed move that wins at once, in a game that isn't over. It leaves the game as
// it was.
fn Game.winning_move(edit self) -> Move? {
  opponent = @turn.opponent()
  escapes = @placements(opponent) | @sources(opponent)
  match @rules.goal {
    :last_move => {
      if not board.are_in_line(escapes) { return none }
      @first_win(escapes, 0, (_, _) => false, _ => false)
    }
    :road => {
      sides = @sides
      gaps = sides.gaps(@tops(@turn))
      @first_win(
        escapes,
        gaps.closing_squares(),
        (landing, _) => gaps.could_be_closed_by(landing),
        tops => sides.might_be_joined_by(tops),
      )
    }
    :captures(target) => {
      // Each piece that's carried pushes at most one out.
      needed = target - @captured(opponent)
      @first_win(escapes, 0, (_, lift) => needed <= lift, _ => true)
    }
  }
}

// The opponent has a move unless pieces land on all of `escapes`. The other three say what might
// reach the goal: a placement on one of `closing`, a spread with these squares to land on and this
// lift, and one that leaves the mover these tops. They may pass a move that doesn't reach it, but
// never turn down one that does.
inline fn Game.first_win(
  edit self,
  escapes: Squares,
  closing: Squares,
  could_reach_goal: fn(Squares, Lift) -> Bool,
  could_be_goal: fn(Squares) -> Bool,
) -> Move? {
  var placements = @placements(@turn), sources = @sources(@turn)
  if escapes.count_ones() > 1 { placements &= closing }
  while board.pop_square(edit placements) is some(square) {
    if @wins_at_once(Move.place(square)) { return Move.place(square) }
  }

  while board.pop_square(edit sources) is some(from) {
    lift = @lift(from)
    nearby = board.around(from, lift)
    if escapes & ~nearby != 0 and not could_reach_goal(nearby, lift) { continue }
    for direction in Direction.all {
      reach = min(lift, @rules.board.reach(from, direction))
      landing = board.line(from, direction, reach)
      could_trap = escapes & ~landing == 0
      if not could_trap and not could_reach_goal(landing, lift) { continue }
      for index in 0..drops.mask_count(lift, reach) {
        move = with_mask(from, direction, drops.nth_mask(lift, index))
        if (could_trap or could_be_goal(@tops_after(move))) and @wins_at_once(move) { return move }
      }
    }
  }

  none
}

// The squares that the player to move would top after a legal spread.
inline fn Game.tops_after(self, move: Move) -> Squares {
  source = @tower(move.square())
  left = source.split(move.carried()).0
  is_kept = (left.word != 1) & ((left.word ^ source.word) & 1 == 0)
  var tops = @tops(@turn) ^ (u64(Int(not is_kept)) << move.square())
  var own = (if @turn == :white { ~source.word } else { source.word }).rotate_right(move.carried())
  var ray = move.ray()
  drops.each_drop(move.drop_mask(), count => {
    ray = board.advance(ray)
    own = own.rotate_left(count)
    tops = (tops & ~board.only(board.start_of(ray))) | ((own & 1) << board.start_of(ray))
  })

  tops
}

fn Game.wins_at_once(edit self, move: Move) -> Bool {
  hint.no_inline()

  mover = @turn
  undo = @make_legal(move)
  has_won = @winner() == mover
  @unmake(undo)
  has_won
}
