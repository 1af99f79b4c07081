// Finding a move that wins at once. Most of a search's positions are at its last ply, so this rules
// out whole towers and lines with the bitboards, and only makes the moves that are left.
part of game

// Returns the first listed move that wins at once, in a game that isn't over. It leaves the game as
// it was.
fn Game.winning_move(edit self) -> Move? {
  mover = @turn
  escapes = @placements(mover.opponent()) | @sources(mover.opponent())
  match @rules.goal {
    :last_move => {
      if not board.are_in_line(escapes) { return none }
      @first_win(escapes, 0, (_, _) => false, (_, _) => false)
    }
    :road => {
      gaps = @sides.gaps(@tops(mover))
      closing = gaps.closing_squares()
      @first_win(
        escapes,
        closing,
        (lifted, landing) => {
          // With one piece of their own to carry, the mover gains only one square.
          if lifted.count(mover) == 1 {
            landing & closing != 0
          } else {
            gaps.could_be_closed_by(landing)
          }
        },
        (game, move) => game.sides.might_be_joined_by(game.tops_after(move)),
      )
    }
    :captures(target) => {
      // Each piece that's carried pushes at most one out.
      needed = target - @captured(mover.opponent())
      empty = @empty
      @first_win(
        escapes,
        0,
        (lifted, landing) => needed <= lifted.height() and landing & ~empty != 0,
        (game, move) => needed <= move.carried() and needed <= game.opponents_spilled_by(move),
      )
    }
  }
}

// The opponent has a move unless pieces land on all of `escapes`. The other three say what might
// reach the goal: a placement on one of `closing`, some spreads as `first_move` describes them, and
// then one of those. They may pass a move that doesn't reach it, but never turn down one that does.
inline fn Game.first_win(
  edit self,
  escapes: Squares,
  closing: Squares,
  could_reach_goal: fn(Tower, Squares) -> Bool,
  could_be_goal: fn(Game, Move) -> Bool,
) -> Move? {
  @first_move(
    if escapes.count_ones() > 1 { closing } else { everywhere },
    (lifted, landing) => escapes & ~landing == 0 or could_reach_goal(lifted, landing),
    (edit game, move) => {
      could_trap = escapes & ~move.landing() == 0
      (move.is_placement() or could_trap or could_be_goal(game, move)) and game.wins_at_once(move)
    },
  )
}

// Returns the first listed move that's good, in a game that isn't over. It only tries placements on
// these squares, and the spreads that are worth trying. That's asked of many spreads at once, with
// all the pieces that they could lift and all the squares that they could land on.
//
// Each tower that it looks at takes a step, and so does each move that it asks about.
inline fn Game.first_move(
  edit self,
  squares: Squares,
  is_worth_trying: fn(Tower, Squares) -> Bool,
  is_good: fn(edit Game, Move) -> Bool fails OutOfSteps,
) -> Move? {
  var placements = @placements(@turn) & squares, sources = @sources(@turn)
  while board.pop_square(edit placements) is some(square) {
    Work.spend(1)
    if is_good(edit self, Move.place(square)) { return Move.place(square) }
  }

  while board.pop_square(edit sources) is some(from) {
    Work.spend(1)
    lift = @lift(from)
    lifted = tower.of_owners(@tower(from).word, lift)
    if not is_worth_trying(lifted, board.around(from, lift)) { continue }
    for direction in Direction.all {
      reach = min(lift, @rules.board.reach(from, direction))
      var too_short = reach
      while too_short > 0 and is_worth_trying(lifted, board.line(from, direction, too_short)) {
        too_short -= 1
      }

      for index in drops.mask_count(lift, too_short)..drops.mask_count(lift, reach) {
        Work.spend(1)
        move = with_mask(from, direction, drops.nth_mask(lift, index))
        if is_good(edit self, move) { return move }
      }
    }
  }

  none
}

// The squares that the player to move would top after a legal spread.
inline fn Game.tops_after(self, move: Move) -> Squares {
  source = @tower(move.square())
  left = source.split(move.carried()).0
  is_kept = (left.word != 1) & ((left.word ^ source.word) & 1 == 0)
  var tops = @tops(@turn) ^ (u64(Int(not is_kept)) << move.square())
  @each_landing(move, (_, square, _, is_own) => {
    tops = (tops & ~board.only(square)) | (u64(Int(is_own)) << square)
  })

  tops
}

// How many of the opponent's pieces a legal spread would push out.
inline fn Game.opponents_spilled_by(self, move: Move) -> Int {
  var spilled = 0
  @each_landing(move, (_, square, count, _) => {
    base = @tower(square)
    if not @room.fits(base, count) { spilled += @spill_from(base, count).count(@turn.opponent()) }
  })

  spilled
}

// Calls visit for each square that a legal spread would land on. It's given the number of squares
// before that one, the square, how many pieces would be left there, and whether the mover's would
// be on top.
inline fn Game.each_landing(self, move: Move, visit: fn(Int, Square, Lift, Bool)) {
  word = @tower(move.square()).word
  owned = if @turn == :white { ~word } else { word }
  var own = owned.rotate_right(move.carried()), ray = move.ray(), rest = u64(move.drop_mask())
  var passed = 0
  proof {
    drops_are_left(move, 0)
    ray_advances(move, 0)
  }

  while rest != 0 {
    invariant 0 <= passed <= move.distance() and rest < 256 and rest == move.mask_after(passed)
    invariant ray == move.ray_at(passed) and (rest == 0) == (passed == move.distance())
    invariant own == owned.rotate_right(move.carried() - move.dropped_by(passed))

    proof next_landing(self, move, passed + 1, owned)
    count = rest.trailing_zeros() + 1
    ray = board.advance(ray)
    own = own.rotate_left(count)
    visit(passed, board.start_of(ray), count, own & 1 == 1)
    rest >>= count
    passed += 1
  }
}

fn Game.wins_at_once(edit self, move: Move) -> Bool {
  undo = @try_move(move)
  has_won = @winner() == undo.mover
  @unmake(undo)
  has_won
}
