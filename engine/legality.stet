// Which moves are legal, and why the others are refused.
part of game

pub type IllegalMove =
  | game_is_over
  | off_board
  | hand_is_empty
  | square_is_taken
  | not_own_tower
  | over_carry_limit
  | tower_too_short

pub IllegalMove is Shown {
  fn text(self) -> Text {
    match self {
      :game_is_over => "a player has already reached the goal"
      :off_board => "that goes over an edge or into a hole"
      :hand_is_empty => "the player has no pieces in hand"
      :square_is_taken => "a piece can only be placed on an empty square"
      :not_own_tower => "only the owner of a tower's top piece can spread it"
      :over_carry_limit => "that lifts more pieces than the carrying limit"
      :tower_too_short => "that lifts more pieces than the tower has"
    }
  }
}

// The rules' own test of a move, with none of the code's shortcuts.
pub spec fn Game.is_legal(self, move: Move) -> Bool {
  stack = @tower(move.square())
  if not @is_open() or not @rules.board.has(move.square()) { return false }
  if move.is_placement() { return stack.is_empty() and @in_hand(@turn) > 0 }

  stack.top() == @turn
    and move.carried() <= min(stack.height(), @rules.carry_limit)
    and @rules.board.has_line(move.square(), move.direction(), move.distance())
}

// Says why the player to move can't make this move, or returns none if it's legal.
pub inline fn Game.refusal(self, move: Move) -> IllegalMove? {
  claim if @is_sound() { (result is none) == @is_legal(move) }

  if @is_won() { return :game_is_over }
  is_legal = if move.is_placement() { @can_place(move.square()) } else { @can_spread(move) }
  if is_legal { none } else { @fault_in(move) }
}

inline fn Game.can_place(self, square: Square) -> Bool {
  board.has(@empty, square) and @in_hand(@turn) > 0
}

// This isn't inline, so that an importer doesn't have to prove its shift and its indexes again.
fn Game.can_spread(self, move: Move) -> Bool {
  claim if @is_sound() and @is_open() and not move.is_placement() { result == @is_legal(move) }

  proof board.lines_are_measured(@rules.board, move.square(), move.direction(), move.distance())
  proof tower.room_for(Tower.empty(), move.carried(), @rules.height_limit)
  source = @tower(move.square())

  // These keep the proof quick.
  prove if @is_sound() and source.height() > 0 { @rules.board.has(move.square()) }
  prove if source.height() > 0 {
    (source.top() == @turn) == ((source.word ^ u64(Int(@turn))) & 1 == 0)
  }

  (source.word ^ u64(Int(@turn))) & 1 == 0
    and source.has_at_least(move.carried())
    and move.distance() <= @rules.board.reach_of(move.ray())
    and @room.is_within_carry(move.carried())
}

// Says what's wrong with a move that can't be made.
fn Game.fault_in(self, move: Move) -> IllegalMove {
  if not @rules.board.has(move.square()) { return :off_board }
  if move.is_placement() {
    return if @in_hand(@turn) == 0 { :hand_is_empty } else { :square_is_taken }
  }

  source = @tower(move.square())
  if source.top() != @turn { return :not_own_tower }
  if move.carried() > @rules.carry_limit { return :over_carry_limit }
  if source.has_at_least(move.carried()) { :off_board } else { :tower_too_short }
}
