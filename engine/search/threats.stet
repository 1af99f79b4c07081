// Threats to finish a road, and the few moves that can stop one.
part of game

// Returns a move that would win at once if it were the opponent's turn, in a game that isn't over.
inline fn Game.threat(edit self) -> Move? {
  @turn = @turn.opponent()
  threat = @winning_move()
  @turn = @turn.opponent()
  threat
}

// A move that neither wins at once nor lands on one of these squares lets the opponent win.
inline fn Game.parries(edit self) -> Squares {
  if @rules.goal is :road { @parries_of(@threat()) } else { everywhere }
}

// A threat still makes its road unless a piece covers where it starts, or a square of that road
// which it doesn't land on itself.
inline fn Game.parries_of(edit self, threat: Move?) -> Squares {
  move = threat else return everywhere
  start = board.only(move.square())
  @turn = @turn.opponent()
  tops = if move.is_placement() { @tops(@turn) | start } else { @tops_after(move) }
  @turn = @turn.opponent()
  path = @sides.road_in(tops)
  if path == 0 { everywhere } else { start | (path & ~move.landing()) }
}

// Returns the first listed move that lands on one of these squares and is good.
inline fn Game.first_parry(
  edit self,
  parries: Squares,
  is_good: fn(edit Game, Move) -> Bool fails OutOfSteps,
) -> Move? {
  @first_move(parries, (_, landing) => landing & parries != 0, is_good)
}

inline fn lands_on(move: Move, squares: Squares) -> Bool {
  (if move.is_placement() { board.only(move.square()) } else { move.landing() }) & squares != 0
}

// Whether a player with these tops and placements can safely pass, if no road threatens them. A
// placement gives the opponent no new road, and one move can't cover tops that aren't in a line.
inline fn can_wait(tops: Squares, placements: Squares) -> Bool {
  placements != 0 and not board.are_in_line(tops)
}
