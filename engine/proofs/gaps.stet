// Why a new road has to pass through a player's gaps, whether one move makes it or two.
part of road

pub spec fn is_part(part: Squares, whole: Squares) -> Bool { part & ~whole == 0 }

pub proof fn parts_join(a: Squares, b: Squares, whole: Squares) {
  claim is_part(a | b, whole) == (is_part(a, whole) and is_part(b, whole)) by bits
  claim is_part(a, a) and is_part(a, a | b) by bits
}

// A flood through these squares has nowhere further to go.
spec fn is_closed(edge: Squares, through: Squares, flood: Squares) -> Bool {
  is_part(edge | with_neighbors(flood & through), flood)
}

spec fn is_gap(edge: Squares, through: Squares, open: Squares, gap: Squares) -> Bool {
  opaque

  any flood: Squares { is_closed(edge, through, flood) and gap == flood & open }
}

proof fn flood_settles(edge: Squares, through: Squares, flood: Squares) {
  spec grown = edge | with_neighbors(flood & through)
  claim if (grown ^ flood) & through == 0 { is_closed(edge, through, grown) }

  prove if (grown ^ flood) & through == 0 { grown & through == flood & through }
}

spec fn Chain.reversed(self) -> Chain { Chain { squares: @squares.reversed() } }

proof fn chain_reverses(chain: Chain, squares: Squares) {
  require chain.is_in(squares)

  spec back = chain.reversed()
  claim back.is_in(squares) and back.first() == chain.last() and back.last() == chain.first()
}

// Where a chain first leaves these squares, or its size if it never does.
spec fn Chain.exit_from(self, squares: Squares) -> Int {
  opaque

  claim 0 <= result <= @squares.size
  claim every at in 0..result { has(squares, @squares[at]) }
  claim result == @squares.size or not has(squares, @squares[result])

  @squares.find_where(square => not has(squares, square)) else @squares.size
}

proof fn flood_follows(
  chain: Chain,
  squares: Squares,
  edge: Squares,
  through: Squares,
  flood: Squares,
  at: Int,
) {
  require chain.is_in(squares), has(edge, chain.first()), is_closed(edge, through, flood)
  require 0 <= at < chain.squares.size,
    every earlier in 0..at { has(through, chain.squares[earlier]) }
  claim has(flood, chain.squares[at])
  decreases at

  if at > 0 { flood_follows(chain, squares, edge, through, flood, at - 1) }
}

proof fn exit_is_a_gap(
  chain: Chain,
  squares: Squares,
  edge: Squares,
  through: Squares,
  open: Squares,
  gap: Squares,
  at: Int,
) {
  require chain.is_in(squares), has(edge, chain.first()), is_gap(edge, through, open, gap)
  require 0 <= at < chain.squares.size,
    every earlier in 0..at { has(through, chain.squares[earlier]) }
  require has(open, chain.squares[at])
  claim has(gap, chain.squares[at])

  prove every flood: Squares {
    if is_closed(edge, through, flood) { has(flood, chain.squares[at]) }
  } by {
    flood_follows(chain, squares, edge, through, flood, at)
  }
}

spec fn Chain.is_road(self, board: Board, axis: Int, squares: Squares) -> Bool {
  edges = sides_of(board).edges()
  0 <= axis < 2 and @joins(edges[2 * axis], edges[2 * axis + 1], squares)
}

proof fn road_has_an_axis(board: Board, chain: Chain, squares: Squares) {
  require chain.is_in(squares)
  claim (chain.is_road(board, 0, squares) or chain.is_road(board, 1, squares))
    == (spans(chain.first() / 8, chain.last() / 8, board.rows)
      or spans(chain.first() % 8, chain.last() % 8, board.columns))
  claim if chain.is_road(board, 0, squares) or chain.is_road(board, 1, squares) {
    has_road(board, squares)
  }

  roads_join_ends(board, chain, squares)
}

proof fn road_is_a_chain(board: Board, squares: Squares) {
  require has_road(board, squares)
  claim any chain: Chain {
    chain.is_road(board, 0, squares) or chain.is_road(board, 1, squares)
  }

  prove every chain: Chain {
    if chain.is_in(squares) { are_ends_right(board, chain, squares) }
  } by {
    roads_join_ends(board, chain, squares)
  }
}

// A road that isn't among the old squares leaves them somewhere.
proof fn road_leaves(board: Board, chain: Chain, axis: Int, squares: Squares, known: Squares) {
  require chain.is_road(board, axis, squares), not has_road(board, squares & known)
  claim chain.exit_from(known) < chain.squares.size
  claim chain.reversed().exit_from(known) < chain.squares.size

  if chain.exit_from(known) == chain.squares.size {
    road_has_an_axis(board, chain, squares & known)
  }
}

pub proof fn roads_stay(board: Board, part: Squares, whole: Squares) {
  require is_part(part, whole)
  claim if has_road(board, part) { has_road(board, whole) }
}

// Going from one side, the first square of a road that isn't among `known`.
spec fn Chain.first_outside(self, known: Squares) -> Int { @squares.get(@exit_from(known)) else -1 }

proof fn first_outside_is_a_gap(
  board: Board,
  chain: Chain,
  side: Int,
  squares: Squares,
  known: Squares,
  gaps: Gaps,
  through: [Squares; 4],
  tops: Squares,
) {
  spec sides = sides_of(board)

  require 0 <= side < 4, chain.is_in(squares), has(sides.edges()[side], chain.first())
  require sides.has_gaps(gaps, through, tops), is_part(squares, board.squares)
  require is_part(tops, known),
    is_part(known, through[side]),
    chain.exit_from(known) < chain.squares.size

  spec square = chain.first_outside(known)
  claim has(gaps.by_side[side], square) and has(squares, square) and not has(known, square)

  exit_is_a_gap(
    chain,
    squares,
    sides.edges()[side],
    through[side],
    board.squares & ~tops,
    gaps.by_side[side],
    chain.exit_from(known),
  )
}

proof fn chain_closes_gaps(
  board: Board,
  chain: Chain,
  axis: Int,
  tops: Squares,
  gaps: Gaps,
  added: Squares,
  squares: Squares,
) {
  require sides_of(board).has_gaps(gaps, [tops; 4], tops), not has_road(board, tops)
  require is_part(squares, board.squares & (tops | added)), chain.is_road(board, axis, squares)
  claim gaps.are_touched_along(axis, added)

  road_leaves(board, chain, axis, squares, tops)
  chain_reverses(chain, squares)
  first_outside_is_a_gap(board, chain, 2 * axis, squares, tops, gaps, [tops; 4], tops)
  first_outside_is_a_gap(
    board,
    chain.reversed(),
    2 * axis + 1,
    squares,
    tops,
    gaps,
    [tops; 4],
    tops,
  )

  // The road's first new square is both an added one and a gap.
  touching(added, gaps.by_side[2 * axis], chain.first_outside(tops))
}

proof fn touching(a: Squares, b: Squares, square: Int) {
  claim if has(a, square) and has(b, square) { a & b != 0 }
}

// Where there was no road, one that some added squares make passes `could_be_closed_by`.
pub proof fn new_road_closes_gaps(
  board: Board,
  tops: Squares,
  gaps: Gaps,
  added: Squares,
  squares: Squares,
) {
  require sides_of(board).has_gaps(gaps, [tops; 4], tops), not has_road(board, tops)
  require is_part(squares, board.squares & (tops | added)), has_road(board, squares)
  claim gaps.could_be_closed_by(added)

  road_is_a_chain(board, squares)
  prove every chain: Chain {
    if chain.is_road(board, 0, squares) or chain.is_road(board, 1, squares) {
      gaps.could_be_closed_by(added)
    }
  } by {
    chain_closes_gaps(
      board,
      chain,
      if chain.is_road(board, 0, squares) { 0 } else { 1 },
      tops,
      gaps,
      added,
      squares,
    )
  }
}

pub proof fn one_square_closes(gaps: Gaps, square: board.Square) {
  claim gaps.could_be_closed_by(board.only(square)) == board.has(gaps.closing_squares(), square)
}

// What's known before two moves: the tops, their gaps, the squares that a second move could extend
// each side's chains through, and the gaps beyond those.
pub spec data Prospects {
  board: Board,
  tops: Squares,
  gaps: Gaps,
  extended: [Squares; 4],
  further: Gaps,
}

// Whether `extended` allows for a second move that gains some of these squares.
pub spec fn Prospects.allow_for(self, second: Squares) -> Bool {
  sides_of(@board).has_gaps(@gaps, [@tops; 4], @tops)
    and sides_of(@board).has_gaps(@further, @extended, @tops)
    and every side in 0..4 {
      is_part(@tops, @extended[side])
        and (second & @gaps.by_side[side] == 0 or is_part(second, @extended[side]))
    }
}

// The first move's squares bridge the further gaps, and have one end of the road too, unless the
// second move has both.
pub spec fn Prospects.are_met(self, axis: Int, first: Squares, second: Squares) -> Bool {
  require 0 <= axis < 2

  @further.are_touched_along(axis, first)
    and (first & (@gaps.by_side[2 * axis] | @gaps.by_side[2 * axis + 1]) != 0
      or (@gaps.are_touched_along(axis, second) and second.count_ones() > 1))
}

// From either side, a road reaches the first move's squares through a further gap. Its first new
// square is a gap too, and belongs to one move or the other.
proof fn side_is_met(
  prospects: Prospects,
  chain: Chain,
  side: Int,
  first: Squares,
  second: Squares,
  squares: Squares,
) {
  spec board = prospects.board
  spec tops = prospects.tops
  spec gaps = prospects.gaps
  spec further = prospects.further

  require 0 <= side < 4, chain.is_in(squares), has(sides_of(board).edges()[side], chain.first())
  require prospects.allow_for(second), is_part(squares, board.squares & (tops | first | second))
  require chain.exit_from(tops | second) < chain.squares.size

  spec end = chain.first_outside(tops)
  claim first & further.by_side[side] != 0 and chain.exit_from(tops) < chain.squares.size
  claim first & gaps.by_side[side] != 0 or (second & gaps.by_side[side] != 0 and has(second, end))

  first_outside_is_a_gap(board, chain, side, squares, tops, gaps, [tops; 4], tops)
  touching(first, gaps.by_side[side], end)
  touching(second, gaps.by_side[side], end)
  known = if has(second, end) { tops | second } else { tops }
  bridge = chain.first_outside(known)
  parts_join(tops, second, prospects.extended[side])
  first_outside_is_a_gap(board, chain, side, squares, known, further, prospects.extended, tops)
  prove not has(tops, bridge) and not has(second, bridge)
  prove has(first, bridge)
}

// A road whose first and last new squares are the same one doesn't need what's between them.
proof fn road_is_cut_short(
  board: Board,
  chain: Chain,
  axis: Int,
  squares: Squares,
  tops: Squares,
  second: Squares,
) {
  require chain.is_road(board, axis, squares), chain.exit_from(tops) < chain.squares.size
  require chain.reversed().exit_from(tops) < chain.squares.size
  require has(second, chain.first_outside(tops)),
    chain.first_outside(tops) == chain.reversed().first_outside(tops)
  claim has_road(board, squares & (tops | second))

  from = chain.exit_from(tops)
  to = chain.squares.size - 1 - chain.reversed().exit_from(tops)
  prove every at in to + 1..chain.squares.size { has(tops, chain.squares[at]) }

  short = Chain { squares: chain.squares[..from] + chain.squares[to..] }
  prove chain.squares[from] == chain.squares[to]
  prove short.is_in(squares & (tops | second))
  road_has_an_axis(board, short, squares & (tops | second))
}

proof fn two_squares(squares: Squares, a: board.Square, b: board.Square) {
  claim if has(squares, a) and has(squares, b) and a != b { squares.count_ones() > 1 } by bits
}

proof fn chain_meets_prospects(
  prospects: Prospects,
  chain: Chain,
  axis: Int,
  first: Squares,
  second: Squares,
  squares: Squares,
) {
  spec board = prospects.board
  spec tops = prospects.tops

  require prospects.allow_for(second), is_part(squares, board.squares & (tops | first | second))
  require chain.is_road(board, axis, squares), not has_road(board, squares & (tops | second))

  claim prospects.are_met(axis, first, second)

  back = chain.reversed()
  road_leaves(board, chain, axis, squares, tops | second)
  chain_reverses(chain, squares)
  side_is_met(prospects, chain, 2 * axis, first, second, squares)
  side_is_met(prospects, back, 2 * axis + 1, first, second, squares)
  if has(second, chain.first_outside(tops)) and has(second, back.first_outside(tops)) {
    two_squares(second, chain.first_outside(tops), back.first_outside(tops))
    if chain.first_outside(tops) == back.first_outside(tops) {
      road_is_cut_short(board, chain, axis, squares, tops, second)
    }
  }
}

// A road that two moves make, and that the second doesn't make alone.
pub proof fn road_meets_prospects(
  prospects: Prospects,
  first: Squares,
  second: Squares,
  squares: Squares,
) {
  spec board = prospects.board
  spec tops = prospects.tops

  require prospects.allow_for(second), is_part(squares, board.squares & (tops | first | second))
  require has_road(board, squares), not has_road(board, squares & (tops | second))

  spec is_met = prospects.are_met(0, first, second) or prospects.are_met(1, first, second)
  claim is_met

  road_is_a_chain(board, squares)
  prove every chain: Chain {
    if chain.is_road(board, 0, squares) or chain.is_road(board, 1, squares) { is_met }
  } by {
    chain_meets_prospects(
      prospects,
      chain,
      if chain.is_road(board, 0, squares) { 0 } else { 1 },
      first,
      second,
      squares,
    )
  }
}

pub proof fn gaps_are_not_tops(sides: Sides, gaps: Gaps, through: [Squares; 4], tops: Squares) {
  require sides.has_gaps(gaps, through, tops)
  claim every side in 0..4 { gaps.by_side[side] & tops == 0 }
}
