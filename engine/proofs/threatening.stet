// Why the outlook never rules out a move that threatens a road.
part of game

spec fn Extensions.includes(self, other: Extensions) -> Bool {
  is_part(other.singles, @singles)
    and (every side in 0..4 { is_part(other.by_side[side], @by_side[side]) })
    and every axis in 0..2 { @spanned[axis] or not other.spanned[axis] }
}

spec fn Extensions.has_line(self, gaps: road.Gaps, line: Squares) -> Bool {
  (every side in 0..4 {
    line & gaps.by_side[side] == 0 or is_part(line, @by_side[side])
  })
    and (@spanned[0] or not gaps.are_touched_along(0, line))
    and (@spanned[1] or not gaps.are_touched_along(1, line))
}

spec fn Game.longest_line(self, from: Square, direction: Direction) -> Squares {
  board.line(from, direction, min(@lift(from), @rules.board.reach(from, direction)))
}

spec fn Game.is_extended_from(self, found: Extensions, gaps: road.Gaps, from: Square) -> Bool {
  opaque

  if @tower(from).count(@turn) == 1 {
    is_part(board.around(from, @lift(from)), found.singles)
  } else {
    every direction in Direction.all { found.has_line(gaps, @longest_line(from, direction)) }
  }
}

// Whether these allow for every move but the spreads from the squares that are `left`.
spec fn Game.is_extended(self, found: Extensions, gaps: road.Gaps, left: Squares) -> Bool {
  is_part(@empty, found.singles)
    and (every side in 0..4 { is_part(@tops(@turn), found.by_side[side]) })
    and every from in 0..64 {
      not board.has(@sources(@turn), from)
        or board.has(left, from)
        or @is_extended_from(found, gaps, from)
    }
}

proof fn extension_stays(
  game: Game,
  before: Extensions,
  found: Extensions,
  gaps: road.Gaps,
  from: Square,
) {
  require found.includes(before), game.is_extended_from(before, gaps, from)
  claim game.is_extended_from(found, gaps, from)

  prove every line: Squares {
    if before.has_line(gaps, line) { found.has_line(gaps, line) }
  }
}

proof fn extensions_grow(
  game: Game,
  before: Extensions,
  found: Extensions,
  gaps: road.Gaps,
  from: Square,
  left: Squares,
) {
  require found.includes(before), game.is_extended(before, gaps, left | board.only(from))
  require game.is_extended_from(found, gaps, from)
  claim game.is_extended(found, gaps, left)

  prove every other in 0..64 {
    if game.is_extended_from(before, gaps, other) { game.is_extended_from(found, gaps, other) }
  } by {
    extension_stays(game, before, found, gaps, other)
  }
}

spec fn Game.has_outlook(self, outlook: Outlook) -> Bool {
  opaque

  tops = @tops(@turn)
  gaps = outlook.gaps.by_side
  further = outlook.further.by_side
  spanned = outlook.extensions.spanned
  @sides.has_gaps(outlook.gaps, [tops; 4], tops)
    and @sides.has_gaps(outlook.further, outlook.extensions.with_singles(outlook.gaps), tops)
    and @is_extended(outlook.extensions, outlook.gaps, 0)
    and outlook.awaits_a_piece
      == (@rules.overflow == :returned and outlook.gaps.closing_squares() & @empty != 0)
    and every axis in 0..2 {
      outlook.early.by_side[2 * axis]
          == (if spanned[axis] { further[2 * axis] } else { gaps[2 * axis] })
        and outlook.early.by_side[2 * axis + 1] == further[2 * axis + 1]
        and outlook.late.by_side[2 * axis] == further[2 * axis]
        and outlook.late.by_side[2 * axis + 1] == gaps[2 * axis + 1]
    }
}

spec fn Game.has_reach_after(
  self,
  move: Move,
  steps: Int,
  gained: Squares,
  onward: Squares,
) -> Bool {
  opaque

  every step in 1..steps + 1 {
    square = move.square_at(step)
    count = move.drop_at(step)
    not 0 <= count <= 8
      or @tower(move.square()).piece(move.carried() - move.dropped_by(step)) != @turn
      or (board.has(gained, square) and is_part(@reach_after_drop(square, count), onward))
  }
}

proof fn reach_grows(game: Game, move: Move, step: Int, gained: Squares, onward: Squares) {
  require game.has_reach_after(move, step - 1, gained, onward), 0 <= move.drop_at(step) <= 8

  spec square = move.square_at(step)
  spec more = game.reach_after_drop(square, move.drop_at(step))
  claim if game.tower(move.square()).piece(move.carried() - move.dropped_by(step)) == game.turn {
    game.has_reach_after(move, step, gained | board.only(square), onward | more)
  } else {
    game.has_reach_after(move, step, gained, onward)
  }

  prove every part: Squares {
    if is_part(part, onward) { is_part(part, onward | more) }
  } by bits

  prove is_part(more, onward | more) by bits
}

// Two moves by one player, the second of which makes a road. No move makes one at once.
spec data Threat { game: Game, first: Move, middle: Game, second: Move }

// The position after the first move, if its player could move again.
spec fn Threat.again(self) -> Game { Game { ..@middle, turn: @game.turn } }

spec fn Threat.road(self) -> Squares { @again().tops_if(@second) }

spec fn Threat.is_real(self) -> Bool {
  opaque

  @game.is_sound()
    and @game.rules.goal is :road
    and (every move: Move { not @game.makes_road(move) })
    and @game.is_legal(@first)
    and @middle.follows(@game, @first)
    and @middle.is_sound()
    and @again().makes_road(@second)
}

proof fn threat_is_of_gains(threat: Threat) {
  require threat.is_real()

  spec game = threat.game
  spec again = threat.again()
  spec tops = game.tops(game.turn)
  claim game.is_sound()
    and game.is_legal(threat.first)
    and threat.middle.follows(game, threat.first)
  claim again.is_sound() and again.is_legal(threat.second) and again.rules == game.rules
  claim again.tops(game.turn) == game.tops_if(threat.first)
  claim road.has_road(game.rules.board, threat.road()) and not road.has_road(game.rules.board, tops)
  claim is_part(
    threat.road(),
    game.rules.board.squares & (tops | game.gains(threat.first) | again.gains(threat.second)),
  )

  tops_are_foreseen(game, threat.first, threat.middle)
  tops_are_on_board(game, threat.first)
  tops_are_on_board(again, threat.second)
}

// Any road that's made from these squares closes the gaps.
proof fn threat_closes_gaps(threat: Threat, outlook: Outlook, added: Squares, squares: Squares) {
  spec game = threat.game

  require threat.is_real(), game.has_outlook(outlook), road.has_road(game.rules.board, squares)
  require is_part(squares, game.rules.board.squares & (game.tops(game.turn) | added))

  claim outlook.gaps.could_be_closed_by(added)

  threat_is_of_gains(threat)
  road.new_road_closes_gaps(game.rules.board, game.tops(game.turn), outlook.gaps, added, squares)
}

// Whether the outlook has allowed for a second move that gains these squares.
spec fn Outlook.allows_for(self, second: Squares) -> Bool {
  (second.count_ones() <= 1 and is_part(second, @extensions.singles))
    or @extensions.has_line(@gaps, second)
}

// A road that needs both moves, where the second is one that the outlook allowed for.
proof fn first_move_is_key(threat: Threat, outlook: Outlook) {
  spec game = threat.game
  spec first = game.gains(threat.first)
  spec second = threat.again().gains(threat.second)

  require threat.is_real(), game.has_outlook(outlook), outlook.allows_for(second)
  require not road.has_road(game.rules.board, threat.road() & (game.tops(game.turn) | second))

  claim outlook.early.could_be_closed_by(first) or outlook.late.could_be_closed_by(first)

  prospects = road.Prospects {
    board: game.rules.board,
    tops: game.tops(game.turn),
    gaps: outlook.gaps,
    extended: outlook.extensions.with_singles(outlook.gaps),
    further: outlook.further,
  }

  threat_is_of_gains(threat)
  prove every side in 0..4 {
    is_part(prospects.tops, prospects.extended[side])
      and (second & outlook.gaps.by_side[side] == 0 or is_part(second, prospects.extended[side]))
  } by {
    side_is_extended(
      prospects.tops,
      second,
      outlook.gaps.by_side[side],
      outlook.extensions.by_side[side],
      outlook.extensions.singles,
    )
  }

  road.road_meets_prospects(prospects, first, second, threat.road())
}

proof fn side_is_extended(
  tops: Squares,
  second: Squares,
  gap: Squares,
  lines: Squares,
  singles: Squares,
) {
  spec extended = lines | (singles & gap)
  claim if is_part(tops, lines) { is_part(tops, extended) } by bits
  claim if is_part(second, lines) { is_part(second, extended) } by bits
  claim if second.count_ones() <= 1 and is_part(second, singles) and second & gap != 0 {
    is_part(second, extended)
  } by bits
}

// The outlook allows for a spread that's no longer than one that could be made now.
proof fn spread_is_allowed_for(game: Game, outlook: Outlook, again: Game, move: Move) {
  spec from = move.square()

  require game.has_outlook(outlook),
    game.is_sound(),
    again.is_sound(),
    again.is_legal(move),
    not move.is_placement()
  require again.rules == game.rules, again.turn == game.turn, game.tower(from).top() == game.turn
  require again.lift(from) <= game.lift(from),
    again.tower(from).count(game.turn) <= game.tower(from).count(game.turn)

  claim outlook.allows_for(again.gains(move))

  square_on_spread(again, move, from)
  bitboards_are_true(game, from, game.turn)
  board.neighbors_are_known(game.rules.board, from)
  prove game.is_extended_from(outlook.extensions, outlook.gaps, from)
  if game.tower(from).count(game.turn) == 1 {
    lone_piece_gains(again, move)
    gains_are_around(again, move, game.lift(from))
  } else {
    gains_are_in_line(
      again,
      move,
      min(game.lift(from), game.rules.board.reach(from, move.direction())),
    )
    part_of_line(
      outlook.extensions,
      outlook.gaps,
      game.longest_line(from, move.direction()),
      again.gains(move),
    )
  }
}

proof fn part_of_line(found: Extensions, gaps: road.Gaps, line: Squares, part: Squares) {
  require found.has_line(gaps, line), is_part(part, line)
  claim found.has_line(gaps, part)
}

proof fn placement_gains(game: Game, move: Move) {
  require move.is_placement()
  claim game.gains(move) == board.only(move.square())
  claim game.tops_if(move) == game.tops(game.turn) | board.only(move.square())

  part_by_squares(board.only(move.square()), game.gains(move))
  part_by_squares(game.tops_if(move), game.tops(game.turn) | board.only(move.square()))
  part_by_squares(game.tops(game.turn) | board.only(move.square()), game.tops_if(move))
}

spec fn Outlook.is_closed_by(self, first: Squares) -> Bool {
  @early.could_be_closed_by(first) or @late.could_be_closed_by(first)
}

// The second move spreads a tower that the first didn't change.
proof fn old_tower_finishes(threat: Threat, outlook: Outlook) {
  spec game = threat.game
  spec move = threat.second

  require threat.is_real(), game.has_outlook(outlook), not move.is_placement()
  require threat.middle.tower(move.square()) == game.tower(move.square())

  claim outlook.is_closed_by(game.gains(threat.first))

  again = threat.again()
  alone = threat.road() & (game.tops(game.turn) | again.gains(move))
  threat_is_of_gains(threat)
  prove game.is_legal(move) and not game.makes_road(move)
  spread_is_allowed_for(game, outlook, again, move)
  part_by_squares(alone, game.tops_if(move))
  road.roads_stay(game.rules.board, alone, game.tops_if(move))
  first_move_is_key(threat, outlook)
}

// The second move is a placement, perhaps of a piece that the first returned to an empty hand.
proof fn placement_finishes(threat: Threat, outlook: Outlook) {
  spec game = threat.game
  spec first = game.gains(threat.first)
  spec square = threat.second.square()

  require threat.is_real(), game.has_outlook(outlook), threat.second.is_placement()

  claim outlook.is_closed_by(first) or (outlook.awaits_a_piece and not threat.first.is_placement())

  tops = game.tops(game.turn)
  alone = threat.road() & (tops | board.only(square))
  threat_is_of_gains(threat)
  placement_gains(threat.again(), threat.second)
  emptied_square(game, threat.first, threat.middle, square)
  bitboards_are_true(game, square, game.turn)
  if square == threat.first.square() {
    // It's back on the square that the first move left, so the road needs only that move's gains.
    prove board.has(tops, square)
    road.roads_stay(game.rules.board, alone, tops)
    gap_is_not_a_top(game, outlook, square)
    first_move_is_key(threat, outlook)
  } else if road.has_road(game.rules.board, alone) {
    road.roads_stay(game.rules.board, alone, game.tops_if(threat.second))
    prove not game.makes_road(threat.second) and game.in_hand(game.turn) == 0
    threat_closes_gaps(threat, outlook, board.only(square), alone)
    road.one_square_closes(outlook.gaps, square)
  } else {
    first_move_is_key(threat, outlook)
  }
}

proof fn gap_is_not_a_top(game: Game, outlook: Outlook, square: Square) {
  require game.has_outlook(outlook), board.has(game.tops(game.turn), square)
  claim outlook.extensions.has_line(outlook.gaps, board.only(square))

  road.gaps_are_not_tops(game.sides, outlook.gaps, [game.tops(game.turn); 4], game.tops(game.turn))
}

// A square that's empty after a move was empty before, unless the move started there.
proof fn emptied_square(start: Game, move: Move, game: Game, square: Square) {
  require start.is_sound(),
    start.is_legal(move),
    game.follows(start, move),
    game.tower(square).is_empty()
  claim if square == move.square() {
    not move.is_placement()
  } else {
    start.tower(square).is_empty()
  }

  tower_is_foreseen(start, move, game, square)
  if not move.is_placement() {
    spread_is_possible(start, move)
    if 0 < move.steps_to(square) <= move.distance() {
      spread.step_fits(plan_of(start, move), move.steps_to(square))
    }
  }
}

// The second move spreads what the first left behind.
proof fn left_tower_finishes(threat: Threat, outlook: Outlook) {
  spec game = threat.game
  spec from = threat.first.square()
  spec next = game.reach_of_rest(threat.first)

  require threat.is_real(), game.has_outlook(outlook)
  require not threat.first.is_placement(),
    not threat.second.is_placement(),
    threat.second.square() == from

  claim outlook.is_closed_by(game.gains(threat.first)) or outlook.gaps.could_be_closed_by(next)

  again = threat.again()
  alone = threat.road() & (game.tops(game.turn) | again.gains(threat.second))
  threat_is_of_gains(threat)
  tower_is_foreseen(game, threat.first, threat.middle, from)
  square_on_spread(game, threat.first, from)
  tower.cutting(game.tower(from), threat.first.carried())
  prove next == board.around(from, again.lift(from))
  tower.cutting_keeps_counts(game.tower(from), threat.first.carried(), game.turn)
  tower.count_is_of_pieces(game.tower(from).upper(threat.first.carried()), game.turn)
  if road.has_road(game.rules.board, alone) {
    gains_are_around(again, threat.second, again.lift(from))
    threat_closes_gaps(threat, outlook, next, alone)
  } else {
    spread_is_allowed_for(game, outlook, again, threat.second)
    first_move_is_key(threat, outlook)
  }
}

// The second move spreads a tower that the first one landed on.
proof fn new_tower_finishes(threat: Threat, outlook: Outlook, added: Squares) {
  spec game = threat.game
  spec from = threat.second.square()
  spec step = threat.first.steps_to(from)

  require threat.is_real(), game.has_outlook(outlook)
  require not threat.first.is_placement(),
    not threat.second.is_placement(),
    0 < step <= threat.first.distance()

  claim from == threat.first.square_at(step)
    and game.is_gained(threat.first, from)
    and 1 <= threat.first.drop_at(step) <= 8
  claim is_part(
    threat.again().gains(threat.second),
    game.reach_after_drop(from, threat.first.drop_at(step)),
  )
  claim if is_part(
    game.gains(threat.first) | game.reach_after_drop(from, threat.first.drop_at(step)),
    added,
  ) {
    outlook.gaps.could_be_closed_by(added)
  }

  threat_is_of_gains(threat)
  tower_is_foreseen(game, threat.first, threat.middle, from)
  square_on_spread(game, threat.first, from)
  spread_is_possible(game, threat.first)
  spread.step_fits(plan_of(game, threat.first), step)
  gains_are_around(
    threat.again(),
    threat.second,
    min(game.tower(from).height() + threat.first.drop_at(step), game.rules.carry_limit),
  )
  if is_part(
    game.gains(threat.first) | game.reach_after_drop(from, threat.first.drop_at(step)),
    added,
  ) {
    threat_closes_gaps(threat, outlook, added, threat.road())
  }
}

// The first move gains one square, and the second moves the only piece that the mover has there.
proof fn lone_piece_finishes(threat: Threat, outlook: Outlook) {
  spec game = threat.game
  spec again = threat.again()
  spec from = threat.second.square()
  spec last = threat.second.square_at(threat.second.distance())

  require threat.is_real(), game.has_outlook(outlook), not threat.second.is_placement()
  require game.gains(threat.first) == board.only(from), again.tower(from).count(game.turn) <= 1

  claim board.has(outlook.gaps.closing_squares(), last)
    and again.gains(threat.second) == board.only(last)

  threat_is_of_gains(threat)
  lone_piece_gains(again, threat.second)
  threat_closes_gaps(threat, outlook, board.only(last), threat.road())
}

proof fn placement_is_seen(threat: Threat, outlook: Outlook) {
  spec game = threat.game
  spec square = threat.first.square()

  require threat.is_real(), game.has_outlook(outlook), threat.first.is_placement()

  claim board.has(outlook.threatening_placements(), square)

  second = threat.second
  threat_is_of_gains(threat)
  placement_gains(game, threat.first)
  road.one_square_closes(outlook.early, square)
  road.one_square_closes(outlook.late, square)
  if second.is_placement() {
    placement_finishes(threat, outlook)
  } else if second.square() == square {
    prove threat.again().tower(square) == Tower.single(game.turn)
    lone_piece_finishes(threat, outlook)
    spread_is_possible(threat.again(), second)
    square_on_spread(threat.again(), second, square)
    spread.step_is_on_line(plan_of(threat.again(), second), 1)
    square_on_spread(threat.again(), second, second.square_at(1))
    step_is_to_neighbor(outlook.gaps.closing_squares(), square, second.direction())
  } else {
    old_tower_finishes(threat, outlook)
  }
}

proof fn step_is_to_neighbor(squares: Squares, from: Square, direction: Direction) {
  require board.has_step(u64.max_value(), from, direction, 1)
  claim 0 <= from + direction.step < 64
    and if board.has(squares, from + direction.step) {
      board.has(road.with_neighbors(squares), from)
    }
}

// A spread of one step gains just its target.
proof fn short_spread_gains(game: Game, move: Move, middle: Game) {
  require game.is_sound(), game.is_legal(move), move.distance() == 1, middle.follows(game, move)

  spec to = move.target()
  claim not move.is_placement()
    and game.gains(move) == board.only(to)
    and to == move.square_at(1)
    and move.drop_at(1) == move.carried()
  claim middle.tower(to).count(game.turn)
    <= game.tower(to).count(game.turn)
      + game.tower(move.square()).upper(move.carried()).count(game.turn)

  plan = plan_of(game, move)
  first_step(plan)
  drops_are_left(move, 1)
  spread.step_is_on_line(plan, 1)
  part_by_squares(game.gains(move), board.only(to))
  part_by_squares(board.only(to), game.gains(move))
  tower_is_foreseen(game, move, middle, to)
  spread.step_keeps_counts(plan, 1, game.turn)
  tower.cutting(plan.source(), 0)
  tower.cutting_keeps_counts(plan.source(), move.carried(), game.turn)
  tower.count_is_of_pieces(plan.spilled(1), game.turn)
}

proof fn closing_grows(gaps: road.Gaps, part: Squares, whole: Squares) {
  require is_part(part, whole)
  claim if gaps.could_be_closed_by(part) { gaps.could_be_closed_by(whole) }
}

proof fn short_spread_is_seen(threat: Threat, outlook: Outlook) {
  spec game = threat.game
  spec move = threat.first

  require threat.is_real(), game.has_outlook(outlook), move.distance() == 1

  claim game.could_threaten(outlook, move)

  to = move.target()
  from = threat.second.square()
  short_spread_gains(game, move, threat.middle)
  tower.cutting(game.tower(move.square()), move.carried())
  road.one_square_closes(outlook.early, to)
  road.one_square_closes(outlook.late, to)
  square_on_spread(game, move, from)
  if threat.second.is_placement() {
    placement_finishes(threat, outlook)
  } else if from == move.square() {
    left_tower_finishes(threat, outlook)
  } else if move.steps_to(from) == 1 {
    nearby = game.reach_after_drop(to, move.carried())
    prove from == to and is_part(board.only(to) | nearby, nearby | board.only(to))
    new_tower_finishes(threat, outlook, nearby | board.only(to))
    if threat.middle.tower(to).count(game.turn) <= 1 { lone_piece_finishes(threat, outlook) }
  } else {
    tower_is_foreseen(game, move, threat.middle, from)
    old_tower_finishes(threat, outlook)
  }
}

proof fn long_spread_is_seen(threat: Threat, outlook: Outlook) {
  spec game = threat.game
  spec move = threat.first

  require threat.is_real(), game.has_outlook(outlook), move.distance() > 1

  claim game.could_threaten(outlook, move)

  from = threat.second.square()
  next = game.reach_of_rest(move)
  (gained, onward) = game.reach_after_spread(move)
  threat_is_of_gains(threat)
  spread_is_possible(game, move)
  prove every square in 0..64 {
    not game.is_gained(move, square) or board.has(gained, square)
  } by {
    square_on_spread(game, move, square)
    if game.is_gained(move, square) { spread.step_fits(plan_of(game, move), move.steps_to(square)) }
  }

  part_by_squares(game.gains(move), gained)
  if threat.second.is_placement() {
    placement_finishes(threat, outlook)
  } else if from == move.square() {
    left_tower_finishes(threat, outlook)
    closing_grows(outlook.gaps, next, gained | next | onward)
  } else if 0 < move.steps_to(from) <= move.distance() {
    new_tower_finishes(threat, outlook, gained | next | onward)
    nearby = game.reach_after_drop(from, move.drop_at(move.steps_to(from)))
    prove is_part(nearby, onward)
    prove is_part(game.gains(move) | nearby, gained | next | onward)
  } else {
    tower_is_foreseen(game, move, threat.middle, from)
    old_tower_finishes(threat, outlook)
  }
}
