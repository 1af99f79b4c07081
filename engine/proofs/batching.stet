// The list of codes that a Moves hands out, however it's cut into batches.
part of game

spec fn placement_codes(squares: Squares) -> [u16] {
  decreases squares

  if squares == 0 { return [] }
  [Move.place(squares.trailing_zeros()).code] + placement_codes(masks.clear_first_set_bit(squares))
}

spec fn code_of(ray: Int, mask: DropMask) -> u16 { (u16.wrap(ray) <<% 8) | u16(mask) }

spec fn ray_codes(ray: Int, lift: Lift, reach: drops.Distance) -> [u16] {
  opaque

  claim result.size == drops.mask_count(lift, reach)
  claim every index, code in result { code == code_of(ray, drops.nth_mask(lift, index)) }

  range_list(0, drops.mask_count(lift, reach))
    .map(index => code_of(ray, drops.nth_mask(lift, index)))
}

// A tower's spreads in its first `count` directions.
spec fn tower_codes(reaches: Reaches, from: Square, lift: Lift, count: Int) -> [u16] {
  if count <= 0 or count > 4 { return [] }
  ray = 4 * from + count - 1
  tower_codes(reaches, from, lift, count - 1) + ray_codes(ray, lift, reaches[ray])
}

spec fn spread_codes(
  towers: [Tower; 64],
  reaches: Reaches,
  limit: CarryLimit,
  sources: Squares,
) -> [u16] {
  decreases sources

  if sources == 0 { return [] }
  from = sources.trailing_zeros()
  tower_codes(reaches, from, lift_of(towers[from], limit), 4)
    + spread_codes(towers, reaches, limit, masks.clear_first_set_bit(sources))
}

spec fn are_batchable(
  towers: [Tower; 64],
  reaches: Reaches,
  limit: CarryLimit,
  sources: Squares,
) -> Bool {
  opaque

  every from in 0..64 {
    if board.has(sources, from) {
      0 < tower_codes(reaches, from, lift_of(towers[from], limit), 4).size <= batch_size
    }
  }
}

proof fn clearing_a_bit(squares: Squares) {
  spec rest = masks.clear_first_set_bit(squares)
  claim (squares == 0) == (squares.count_ones() == 0) by bits
  claim if squares != 0 { rest.count_ones() == squares.count_ones() - 1 } by bits
  claim if squares != 0 {
    squares.trailing_zeros() < 64 and board.has(squares, squares.trailing_zeros())
  } by bits

  claim every square in 0..64 {
    board.has(rest, square) == (board.has(squares, square) and square > squares.trailing_zeros())
  } by bits

  claim every square in 0..64 {
    if board.has(squares, square) { square >= squares.trailing_zeros() }
  } by bits
}

proof fn placements_are_counted(squares: Squares) {
  claim placement_codes(squares).size == squares.count_ones()
  decreases squares

  clearing_a_bit(squares)
  if squares != 0 { placements_are_counted(masks.clear_first_set_bit(squares)) }
}

proof fn spreads_are_few(
  towers: [Tower; 64],
  reaches: Reaches,
  limit: CarryLimit,
  sources: Squares,
) {
  claim spread_codes(towers, reaches, limit, sources).size
    <= max_tower_spreads * sources.count_ones()
  decreases sources

  clearing_a_bit(sources)
  if sources != 0 {
    from = sources.trailing_zeros()
    tower_sizes(reaches, from, lift_of(towers[from], limit))
    spreads_are_few(towers, reaches, limit, masks.clear_first_set_bit(sources))
  }
}

proof fn first_is_batchable(
  towers: [Tower; 64],
  reaches: Reaches,
  limit: CarryLimit,
  sources: Squares,
) {
  require sources != 0, are_batchable(towers, reaches, limit, sources)

  spec from = sources.trailing_zeros()
  claim from < 64
    and 0 < tower_codes(reaches, from, lift_of(towers[from], limit), 4).size <= batch_size
  claim are_batchable(towers, reaches, limit, masks.clear_first_set_bit(sources))

  clearing_a_bit(sources)
}

proof fn tower_sizes(reaches: Reaches, from: Square, lift: Lift) {
  spec up = drops.mask_count(lift, reaches[4 * from])
  spec right = drops.mask_count(lift, reaches[4 * from + 1])
  spec down = drops.mask_count(lift, reaches[4 * from + 2])
  spec left = drops.mask_count(lift, reaches[4 * from + 3])
  claim tower_codes(reaches, from, lift, 1).size == up
  claim tower_codes(reaches, from, lift, 2).size == up + right
  claim tower_codes(reaches, from, lift, 3).size == up + right + down
  claim tower_codes(reaches, from, lift, 4).size == up + right + down + left
}
