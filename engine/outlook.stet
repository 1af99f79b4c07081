// Which moves might threaten a road, where the player to move can't make one at once.
//
// The move that would finish the road is a spread of a tower that the first move changes, or the
// placement of a piece that it returns to an empty hand, or else a move that could be made now.
// That last isn't enough by itself, so its road has to use a square that the first move gains.
part of game

type Outlook {
  gaps: road.Gaps,

  // The gaps that a first move has to close, if a move that could be made now takes the road on to
  // the far side, or brings it from the near side.
  early: road.Gaps,
  late: road.Gaps,

  // A placement would finish the road, if overflow returned a piece to place.
  awaits_a_piece: Bool,
}

fn Game.outlook(self) -> Outlook {
  tops = @tops(@turn)
  gaps = @sides.gaps(tops)

  // For each side, the tops and the squares that a move which extends its chains could gain.
  var extended = [tops; 4], singles = @empty, spanned = [false; 2], sources = @sources(@turn)
  while board.pop_square(edit sources) is some(from) {
    lift = @lift(from)
    if @tower(from).count(@turn) == 1 {
      singles |= board.around(from, lift)
      continue
    }

    for direction in Direction.all {
      line = board.line(from, direction, min(lift, @rules.board.reach(from, direction)))
      for side in 0..4 {
        extended[side] |= if line & gaps.by_side[side] != 0 { line } else { 0 }
      }

      for axis in 0..2 {
        spanned[axis] = spanned[axis] | gaps.are_touched_along(axis, line)
      }
    }
  }

  for side in 0..4 { extended[side] |= singles & gaps.by_side[side] }
  further = @sides.gaps_through(extended, tops)
  var early = copy further, late = copy further
  for axis in 0..2 {
    // One line can be both ends of the road, and then the first move may be anywhere between them.
    if not spanned[axis] { early.by_side[2 * axis] = gaps.by_side[2 * axis] }
    late.by_side[2 * axis + 1] = gaps.by_side[2 * axis + 1]
  }

  awaits_a_piece = @rules.overflow == :returned and gaps.closing_squares() & @empty != 0
  Outlook { gaps, early, late, awaits_a_piece }
}

// The squares that might threaten a road, by being gained on their own.
inline fn Outlook.key_squares(self) -> Squares {
  @early.closing_squares() | @late.closing_squares()
}

// A piece that's been placed can also step to a square that finishes the road.
inline fn Outlook.threatening_placements(self) -> Squares {
  @key_squares() | road.with_neighbors(@gaps.closing_squares())
}

// It may pass a spread that doesn't threaten a road, but never turns down one that does.
inline fn Game.could_threaten(self, outlook: Outlook, move: Move) -> Bool {
  if outlook.awaits_a_piece { return true }
  (left, carried) = @tower(move.square()).split(move.carried())

  // The squares that the changed towers could be spread to.
  var next: Squares = 0
  if left.top() == @turn {
    next = board.around(move.square(), lift_of(left, @rules.carry_limit))
  }

  if move.distance() == 1 {
    to = move.target()
    if board.has(outlook.key_squares(), to) or outlook.gaps.could_be_closed_by(next) { return true }

    // A tower with just one of the mover's pieces gives up its own square, and gains only one.
    nearby = @reach_after_drop(to, move.carried())
    is_lone = @tower(to).count(@turn) + carried.count(@turn) == 1
    if is_lone { return nearby & outlook.gaps.closing_squares() != 0 }
    return outlook.gaps.could_be_closed_by(nearby | board.only(to))
  }

  var gained: Squares = 0
  @each_landing(move, (square, count, is_own) => {
    if is_own {
      gained |= board.only(square)
      next |= @reach_after_drop(square, count)
    }
  })

  outlook.early.could_be_closed_by(gained)
    or outlook.late.could_be_closed_by(gained)
    or outlook.gaps.could_be_closed_by(gained | next)
}

inline fn Game.reach_after_drop(self, square: Square, count: Lift) -> Squares {
  board.around(square, min(@tower(square).height() + count, @rules.carry_limit))
}
