// How a game ends.
part of game

// Whether the player has reached the goal, going by the position alone.
pub spec fn Game.has_goal(self, player: Player) -> Bool {
  match @rules.goal {
    :last_move => false
    :road => road.has_road(@rules.board, @tops(player))
    :captures(target) => @captured(player.opponent()) >= target
  }
}

pub spec fn Game.is_open(self) -> Bool { not @has_goal(:white) and not @has_goal(:black) }

// Returns the winner, or none if the game goes on. It's over exactly when there are no legal moves.
pub inline fn Game.winner(self) -> Player? {
  claim never allocates
  claim if @is_sound() and @has_goal(@turn.opponent()) { result == @turn.opponent() }
  claim if @is_sound() and @has_goal(@turn) and not @has_goal(@turn.opponent()) { result == @turn }
  claim if @is_sound() and @is_open() {
    result == if @move_codes().is_empty() { @turn.opponent() } else { none }
  }

  proof if @is_sound() { starts_have_moves(self) }
  if @goal_winner() is some(winner) { return winner }
  if @placements(@turn) | @sources(@turn) != 0 { none } else { @turn.opponent() }
}

// Whether a player has reached the goal. All but the first test is kept out of a caller's loop, by
// being `simd`.
inline fn Game.is_won(self) -> Bool {
  claim if @is_sound() { result == not @is_open() }

  if @is_known_open { return false }
  @has_goal_winner()
}

simd fn Game.has_goal_winner(self) -> Bool { @goal_winner() is not none }

inline fn Game.goal_winner(self) -> Player? {
  spec mover = @turn.opponent()
  claim if @is_sound() {
    result == if @has_goal(mover) { mover } else if @has_goal(@turn) { @turn } else { none }
  }

  proof road.roads_are_found(@rules.board, @tops(:white))
  proof road.roads_are_found(@rules.board, @tops(:black))
  if @is_known_open or not @is_near_goal() { none } else { @find_goal_winner() }
}

// A quick test that's true of every position in which a goal has been reached, and of few others.
inline fn Game.is_near_goal(self) -> Bool {
  match @rules.goal {
    :last_move => false
    :road => @sides.might_be_joined_by(@tops(:white)) or @sides.might_be_joined_by(@tops(:black))
    :captures(target) => max(@captured(:white), @captured(:black)) >= target
  }
}

// A move can reach the goal for either player. If it does for both, the one who made it wins.
fn Game.find_goal_winner(self) -> Player? {
  mover = @turn.opponent()
  if @has_reached_goal(mover) { mover } else if @has_reached_goal(@turn) { @turn } else { none }
}

inline fn Game.has_reached_goal(self, player: Player) -> Bool {
  match @rules.goal {
    :last_move => false
    :road => @sides.are_joined_by(@tops(player))
    :captures(target) => @captured(player.opponent()) >= target
  }
}
