// How a game ends.
part of game

// Returns the winner, or none if the game goes on. It's over exactly when there are no legal moves.
pub inline fn Game.winner(self) -> Player? {
  claim never allocates

  if @goal_winner is not none { return @goal_winner }
  can_move = @placements() | (@sources() & @rules.board.with_a_neighbor) != 0
  if can_move { none } else { @turn.opponent() }
}

// A move can reach the goal for either player. If it does for both, the one who made it wins.
inline fn Game.find_goal_winner(self) -> Player? {
  mover = @turn.opponent()
  if @has_reached_goal(mover) { mover } else if @has_reached_goal(@turn) { @turn } else { none }
}

inline fn Game.has_reached_goal(self, player: Player) -> Bool {
  match @rules.goal {
    :last_move => false
    :road => road.exists(@rules.board, @tops(player))
    :captures(target) => @captured(player.opponent()) >= target
  }
}
