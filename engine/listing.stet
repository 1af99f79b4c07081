// Listing the legal moves.
part of game

// The moves of one position, produced as they're asked for. It has its own copy of the little that
// it needs, so a loop over it may make and unmake moves in the game.
pub type Moves {
  board: Board,
  lifts: [u8; 64],

  // The squares that haven't been started on.
  placements: Squares,
  sources: Squares,

  // The line that's being listed, and how far that has got. It starts as one that's finished.
  from: Square = 0,
  direction: Int = last_direction,
  next_mask: u8 = 0,
  mask_count: u8 = 0,
}

const last_direction = 3

// Returns each legal move once: the placements, and then the spreads.
pub inline fn Game.moves(self) -> Moves {
  claim never allocates

  (placements, sources) = @starts()
  var lifts = [u8(0); 64], rest = sources
  while board.pop_square(edit rest) is some(square) { lifts[square] = u8(@lift(square)) }
  Moves { board: @rules.board, lifts, placements, sources }
}

pub Moves is Iterator {
  inline fn next(edit self) -> Move? {
    claim never allocates

    if board.pop_square(edit @placements) is some(square) { return Move.place(square) }
    while @next_mask == @mask_count {
      if @direction < last_direction {
        @direction += 1
      } else {
        @from = try board.pop_square(edit @sources)
        @direction = 0
      }

      @next_mask = 0
      @mask_count = drops.mask_count(@lifts[@from], @board.reach(@from, Direction.all[@direction]))
    }

    mask = drops.nth_mask(@lifts[@from], @next_mask)
    @next_mask += 1
    with_mask(@from, Direction.all[@direction], mask)
  }
}

// Counts the legal moves without listing them.
pub fn Game.move_count(self) -> Int {
  claim never allocates

  (placements, sources) = @starts()
  var count = placements.count_ones(), rest = sources
  while board.pop_square(edit rest) is some(square) {
    lift = @lift(square)
    for direction in Direction.all {
      count += drops.mask_count(lift, @rules.board.reach(square, direction))
    }
  }

  count
}

// The squares that the player to move can place a piece on, and those they can spread from.
inline fn Game.starts(self) -> (Squares, Squares) {
  if @goal_winner() is none { (@placements(@turn), @sources(@turn)) } else { (0, 0) }
}

// Where a player could place a piece, in a game that isn't over.
inline fn Game.placements(self, player: Player) -> Squares {
  if @in_hand(player) > 0 { @empty_squares() } else { 0 }
}

// The towers that a player could spread, in a game that isn't over.
inline fn Game.sources(self, player: Player) -> Squares {
  @tops(player) & @rules.board.with_a_neighbor
}

// The most pieces that can be lifted from a square.
inline fn Game.lift(self, square: Square) -> Lift {
  min(@tower(square).height(), @rules.carry_limit)
}
