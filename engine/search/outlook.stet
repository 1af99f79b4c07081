// Which moves might threaten a road, where the player to move can't make one at once.
//
// The move that would finish the road is a spread of a tower that the first move changes, or the
// placement of a piece that it returns to an empty hand, or else a move that could be made now.
// That last isn't enough by itself, so its road has to use a square that the first move gains.
part of game

type Outlook {
  gaps: road.Gaps,

  // The gaps that a first move has to close, if a move that could be made now takes the road on to
  // the far side, or brings it from the near side.
  early: road.Gaps,
  late: road.Gaps,

  // A placement would finish the road, if overflow returned a piece to place.
  awaits_a_piece: Bool,
  extensions: ProofOnly<Extensions>,
  further: ProofOnly<road.Gaps>,
}

// What the moves that could be made now could add to the chains from each side.
type Extensions {
  // The tops, and the squares of each spread that would extend that side's chains.
  by_side: [Squares; 4],
  singles: Squares,                 // Where a move could gain just one square.
  spanned: [Bool; 2] = [false; 2],  // One spread would extend both sides of this axis.
}

fn Game.outlook(self) -> Outlook {
  claim @has_outlook(result)

  tops = @tops(@turn)
  gaps = @sides.gaps(tops)
  extensions = @extensions(gaps)
  further = @sides.gaps_through(extensions.with_singles(gaps), tops)
  var early = copy further, late = copy further
  for axis in 0..2 {
    // One line can be both ends of the road, and then the first move may be anywhere between them.
    if not extensions.spanned[axis] { early.by_side[2 * axis] = gaps.by_side[2 * axis] }
    late.by_side[2 * axis + 1] = gaps.by_side[2 * axis + 1]
  }

  awaits_a_piece = @rules.overflow == :returned and gaps.closing_squares() & @empty != 0
  Outlook {
    gaps,
    early,
    late,
    awaits_a_piece,
    extensions: proof_only(extensions),
    further: proof_only(further),
  }
}

inline fn Game.extensions(self, gaps: road.Gaps) -> Extensions {
  claim @is_extended(result, gaps, 0)

  var found = Extensions { by_side: [@tops(@turn); 4], singles: @empty }, sources = @sources(@turn)
  while board.pop_square(edit sources) is some(from) {
    invariant @is_extended(found, gaps, sources)

    spec before = found
    lift = @lift(from)
    if @tower(from).count(@turn) == 1 {
      found.singles |= board.around(from, lift)
    } else {
      for at, direction in Direction.all {
        invariant every done in 0..at {
          found.has_line(gaps, @longest_line(from, Direction.all[done]))
        }

        found.add_line(
          gaps,
          board.line(from, direction, min(lift, @rules.board.reach(from, direction))),
        )
      }
    }

    proof extensions_grow(self, before, found, gaps, from, sources)
  }

  found
}

inline fn Extensions.add_line(edit self, gaps: road.Gaps, line: Squares) {
  claim @includes(old self) and @has_line(gaps, line)
  claim every other: Squares {
    if (old self).has_line(gaps, other) { @has_line(gaps, other) }
  }

  for side in 0..4 {
    @by_side[side] |= if line & gaps.by_side[side] != 0 { line } else { 0 }
  }

  for axis in 0..2 {
    @spanned[axis] = @spanned[axis] | gaps.are_touched_along(axis, line)
  }
}

inline fn Extensions.with_singles(self, gaps: road.Gaps) -> [Squares; 4] {
  claim every side in 0..4 {
    result[side] == @by_side[side] | (@singles & gaps.by_side[side])
  }

  var squares = @by_side
  for side in 0..4 { squares[side] |= @singles & gaps.by_side[side] }
  squares
}

// The squares that might threaten a road, by being gained on their own.
inline fn Outlook.key_squares(self) -> Squares {
  @early.closing_squares() | @late.closing_squares()
}

// A piece that's been placed can also step to a square that finishes the road.
inline fn Outlook.threatening_placements(self) -> Squares {
  @key_squares() | road.with_neighbors(@gaps.closing_squares())
}

// It may pass a spread that doesn't threaten a road, but never turns down one that does.
inline fn Game.could_threaten(self, outlook: Outlook, move: Move) -> Bool {
  if outlook.awaits_a_piece { return true }
  next = @reach_of_rest(move)
  if move.distance() == 1 {
    to = move.target()
    if board.has(outlook.key_squares(), to) or outlook.gaps.could_be_closed_by(next) { return true }

    // A tower with just one of the mover's pieces gives up its own square, and gains only one.
    nearby = @reach_after_drop(to, move.carried())
    carried = @tower(move.square()).split(move.carried()).1
    is_lone = @tower(to).count(@turn) + carried.count(@turn) == 1
    if is_lone { return nearby & outlook.gaps.closing_squares() != 0 }
    return outlook.gaps.could_be_closed_by(nearby | board.only(to))
  }

  (gained, onward) = @reach_after_spread(move)
  outlook.early.could_be_closed_by(gained)
    or outlook.late.could_be_closed_by(gained)
    or outlook.gaps.could_be_closed_by(gained | next | onward)
}

// The squares that the mover could then spread to, from what a legal spread leaves behind.
inline fn Game.reach_of_rest(self, move: Move) -> Squares {
  left = @tower(move.square()).split(move.carried()).0
  if left.top() == @turn {
    board.around(move.square(), lift_of(left, @rules.carry_limit))
  } else {
    0
  }
}

// The squares that a legal spread gains, and those that its new towers could then be spread to.
inline fn Game.reach_after_spread(self, move: Move) -> (Squares, Squares) {
  spec is_possible = plan_of(self, move).is_possible()
  claim if is_possible { @has_reach_after(move, move.distance(), result.0, result.1) }

  var gained: Squares = 0, onward: Squares = 0
  @each_landing(move, (passed, square, count, is_own) => {
    invariant if is_possible { @has_reach_after(move, passed, gained, onward) }

    proof if is_possible { reach_grows(self, move, passed + 1, gained, onward) }
    if is_own {
      gained |= board.only(square)
      onward |= @reach_after_drop(square, count)
    }
  })

  (gained, onward)
}

inline fn Game.reach_after_drop(self, square: Square, count: Lift) -> Squares {
  board.around(square, min(@tower(square).height() + count, @rules.carry_limit))
}

// Where no move makes a road at once, the outlook passes every move after which its player could.
pub proof fn no_threat_is_missed(game: Game, first: Move, middle: Game, second: Move) {
  require game.is_sound(), game.rules.goal is :road, every move: Move { not game.makes_road(move) }
  require game.is_legal(first), middle.follows(game, first), middle.is_sound()
  require Game { ..middle, turn: game.turn }.makes_road(second)
  claim if game.outlook() returns outlook {
    if first.is_placement() {
      board.has(outlook.threatening_placements(), first.square())
    } else {
      game.could_threaten(outlook, first)
    }
  }

  threat = Threat { game, first, middle, second }
  prove first.is_placement() == (first.distance() == 0) by bits
  if game.outlook() returns outlook {
    if first.is_placement() {
      placement_is_seen(threat, outlook)
    } else if first.distance() == 1 {
      short_spread_is_seen(threat, outlook)
    } else {
      long_spread_is_seen(threat, outlook)
    }
  }
}
