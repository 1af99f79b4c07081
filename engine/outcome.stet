// How a game ends.
part of game

// Returns the winner, or none if the game goes on. It's over exactly when there are no legal moves.
pub inline fn Game.winner(self) -> Player? {
  claim never allocates

  if @goal_winner() is some(winner) { return winner }
  if @placements(@turn) | @sources(@turn) != 0 { none } else { @turn.opponent() }
}

// Whether a player has reached the goal. All but the first test is kept out of a caller's loop, by
// being `simd`.
inline fn Game.is_won(self) -> Bool {
  if @is_known_open { return false }
  @has_goal_winner()
}

simd fn Game.has_goal_winner(self) -> Bool { @goal_winner() is not none }

inline fn Game.goal_winner(self) -> Player? {
  if @is_known_open or not @is_near_goal() { none } else { @find_goal_winner() }
}

// A quick test that's true of every position in which a goal has been reached, and of few others.
inline fn Game.is_near_goal(self) -> Bool {
  match @rules.goal {
    :last_move => false
    :road => @sides.might_be_joined_by(@tops(:white)) or @sides.might_be_joined_by(@tops(:black))
    :captures(target) => max(@captured(:white), @captured(:black)) >= target
  }
}

// A move can reach the goal for either player. If it does for both, the one who made it wins.
fn Game.find_goal_winner(self) -> Player? {
  mover = @turn.opponent()
  if @has_reached_goal(mover) { mover } else if @has_reached_goal(@turn) { @turn } else { none }
}

inline fn Game.has_reached_goal(self, player: Player) -> Bool {
  match @rules.goal {
    :last_move => false
    :road => @sides.are_joined_by(@tops(player))
    :captures(target) => @captured(player.opponent()) >= target
  }
}
