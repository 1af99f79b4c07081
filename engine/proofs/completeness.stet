// Why a game's list has just its legal moves, each once and in order.
part of game

spec fn rank_of(code: u16) -> Int {
  opaque

  move.of_code(code).rank()
}

// The ranks rise, from at least `low` to less than `high`.
spec fn are_ranked(codes: [u16], low: Int, high: Int) -> Bool {
  opaque

  low <= high
    and (every code in codes { low <= rank_of(code) < high })
    and every later in 0..codes.size {
      every earlier in 0..later { rank_of(codes[earlier]) < rank_of(codes[later]) }
    }
}

proof fn ranked_lists_join(
  first: [u16],
  second: [u16],
  low: Int,
  middle: Int,
  next: Int,
  high: Int,
) {
  require are_ranked(first, low, middle), middle <= next, are_ranked(second, next, high)
  claim are_ranked(first + second, low, high)
}

spec fn ray_rank(ray: Int) -> Int { 64 + 4096 * ray }

proof fn placements_are_ranked(squares: Squares) {
  claim are_ranked(placement_codes(squares), squares.trailing_zeros(), 64)
  decreases squares

  if squares != 0 {
    first = squares.trailing_zeros()
    rest = masks.clear_first_set_bit(squares)
    placements_are_ranked(rest)
    prove rank_of(Move.place(first).code) == first
  }
}

proof fn next_bit_is_higher(squares: Squares) {
  require squares != 0
  claim squares.trailing_zeros() < masks.clear_first_set_bit(squares).trailing_zeros() by bits
}

proof fn masks_are_ranked(lift: Lift, reach: drops.Distance, earlier: Int, later: Int) {
  require 0 <= earlier < later < drops.mask_count(lift, reach)
  claim drops.rank_of(drops.nth_mask(lift, earlier)) < drops.rank_of(drops.nth_mask(lift, later))
  decreases later

  drops.table_is_in_order(lift, reach, later)
  if earlier < later - 1 { masks_are_ranked(lift, reach, earlier, later - 1) }
}

proof fn ray_is_ranked(ray: u8, lift: Lift, reach: drops.Distance) {
  spec codes = ray_codes(ray, lift, reach)
  claim are_ranked(codes, ray_rank(ray), ray_rank(ray + 1))

  prove every index, code in codes {
    rank_of(code) == ray_rank(ray) + drops.rank_of(drops.nth_mask(lift, index))
      and ray_rank(ray) <= rank_of(code) < ray_rank(ray + 1)
  } by {
    drops.table_has_no_others(lift, reach, index)
  }

  prove every later in 0..codes.size {
    every earlier in 0..later { rank_of(codes[earlier]) < rank_of(codes[later]) }
  } by {
    masks_are_ranked(lift, reach, earlier, later)
  }
}

proof fn tower_is_ranked(reaches: Reaches, from: Square, lift: Lift, count: Int) {
  require 0 <= count <= 4
  claim are_ranked(
    tower_codes(reaches, from, lift, count),
    ray_rank(4 * from),
    ray_rank(4 * from + count),
  )
  decreases count

  if count > 0 {
    ray = 4 * from + count - 1
    tower_is_ranked(reaches, from, lift, count - 1)
    ray_is_ranked(u8(ray), lift, reaches[ray])
  }
}

proof fn spreads_are_ranked(
  towers: [Tower; 64],
  reaches: Reaches,
  limit: CarryLimit,
  sources: Squares,
) {
  claim are_ranked(
    spread_codes(towers, reaches, limit, sources),
    ray_rank(4 * sources.trailing_zeros()),
    ray_rank(256),
  )
  decreases sources

  if sources != 0 {
    from = sources.trailing_zeros()
    lift = lift_of(towers[from], limit)
    rest = masks.clear_first_set_bit(sources)
    next_bit_is_higher(sources)
    tower_is_ranked(reaches, from, lift, 4)
    spreads_are_ranked(towers, reaches, limit, rest)
  }
}

pub proof fn moves_are_in_order(game: Game) {
  spec codes = game.move_codes()
  claim every later in 0..codes.size {
    every earlier in 0..later {
      move.of_code(codes[earlier]).rank() < move.of_code(codes[later]).rank()
    }
  }

  (placements, sources) = game.starts()
  spreads = spread_codes(game.towers, game.rules.board.reaches, game.rules.carry_limit, sources)
  placements_are_ranked(placements)
  spreads_are_ranked(game.towers, game.rules.board.reaches, game.rules.carry_limit, sources)
  ranked_lists_join(
    placement_codes(placements),
    spreads,
    placements.trailing_zeros(),
    64,
    ray_rank(4 * sources.trailing_zeros()),
    ray_rank(256),
  )
}

proof fn placements_have(squares: Squares, found: Move) {
  claim placement_codes(squares).has(found.code)
    == (found == Move.place(found.square()) and board.has(squares, found.square()))
  decreases squares

  if squares != 0 { placements_have(masks.clear_first_set_bit(squares), found) }
}

proof fn ray_has(ray: u8, lift: Lift, reach: drops.Distance, found: Move) {
  spec codes = ray_codes(ray, lift, reach)
  spec is_on_ray = found.ray() == ray and drops.is_within(found.drop_mask(), lift, reach)
  claim codes.has(found.code) == is_on_ray

  if codes.find(found.code) is some(index) {
    drops.table_has_no_others(lift, reach, index)
  } else if is_on_ray {
    drops.table_has_them_all(lift, reach, found.drop_mask())
  }
}

proof fn tower_has(reaches: Reaches, from: Square, lift: Lift, count: Int, found: Move) {
  require 0 <= count <= 4
  claim tower_codes(reaches, from, lift, count).has(found.code)
    == (4 * from <= found.ray() < 4 * from + count
      and drops.is_within(found.drop_mask(), lift, reaches[found.ray()]))
  decreases count

  if count > 0 {
    ray = 4 * from + count - 1
    tower_has(reaches, from, lift, count - 1, found)
    ray_has(u8(ray), lift, reaches[ray], found)
  }
}

proof fn spreads_have(
  towers: [Tower; 64],
  reaches: Reaches,
  limit: CarryLimit,
  sources: Squares,
  found: Move,
) {
  spec lift = lift_of(towers[found.square()], limit)
  claim spread_codes(towers, reaches, limit, sources).has(found.code)
    == (board.has(sources, found.square())
      and drops.is_within(found.drop_mask(), lift, reaches[found.ray()]))

  decreases sources

  if sources != 0 {
    from = sources.trailing_zeros()
    tower_has(reaches, from, lift_of(towers[from], limit), 4, found)
    spreads_have(towers, reaches, limit, masks.clear_first_set_bit(sources), found)
  }
}

pub proof fn legal_moves_are_listed(game: Game, found: Move) {
  require game.is_sound()
  claim game.move_codes().has(found.code) == (found.is_well_formed() and game.is_legal(found))

  (placements, sources) = game.starts()
  placements_have(placements, found)
  spreads_have(game.towers, game.rules.board.reaches, game.rules.carry_limit, sources, found)
  bitboards_are_true(game, found.square(), game.turn)
  board.lines_are_measured(game.rules.board, found.square(), found.direction(), found.distance())
  board.neighbors_are_known(game.rules.board, found.square())
  prove found.is_placement() == (found.distance() == 0) by bits
}

proof fn sources_are_batchable(game: Game) {
  require game.is_sound()

  spec reaches = game.rules.board.reaches
  claim are_batchable(game.towers, reaches, game.rules.carry_limit, game.starts().1)

  prove every from in 0..64 {
    if board.has(game.sources(game.turn), from) {
      0 < tower_codes(reaches, from, game.lift(from), 4).size <= batch_size
    }
  } by {
    source_is_batchable(game, from)
  }
}

proof fn source_is_batchable(game: Game, from: Square) {
  require game.is_sound(), board.has(game.sources(game.turn), from)

  spec reaches = game.rules.board.reaches
  spec lift = game.lift(from)
  claim 0 < tower_codes(reaches, from, lift, 4).size <= batch_size

  bitboards_are_true(game, from, game.turn)
  board.neighbors_are_known(game.rules.board, from)
  tower_sizes(reaches, from, lift)
  drops.table_counts(lift, reaches[4 * from], reaches[4 * from + 2])
}

proof fn starts_have_moves(game: Game) {
  require game.is_sound()
  claim game.move_codes().is_empty() == (game.starts().0 | game.starts().1 == 0)

  sources_are_batchable(game)
}
