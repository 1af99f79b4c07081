// Finding forced wins, by making and unmaking moves on one copy of the game.
//
// Nothing is guessed or looked up by a hash, so the answers are exact.
part of game

// A ply is one move by either player. Against the best defense, the game lasts `plies` of them,
// counting `move`. That's even only if the defender is left with nothing but moves that lose at
// once.
pub data ForcedWin { move: Move, plies: u8 }

// Returns a quickest win that the player to move can force within `max_plies`, or none if there
// isn't one or the game is over. The time that it takes grows exponentially with the depth.
pub fn Game.forced_win(self, max_plies: u8) -> ForcedWin? {
  claim never allocates

  if @winner() is not none { return none }
  var search = Search { game: self, attacker: @turn }
  for plies in 1..=max_plies {
    if search.good_move(plies) is some(move) { return ForcedWin { move, plies } }
  }

  none
}

// Returns a forced win played out to the end, against a defense that lasts as long as any can.
pub fn Game.winning_line(self, max_plies: u8) -> List<Move>? {
  win = try @forced_win(max_plies)
  var search = Search { game: self, attacker: @turn }, line = List<Move>()
  for left in reverse 1..=win.plies {
    // The attacker wins in the plies that are left, and the defender survives one fewer.
    horizon = if search.game.turn == @turn { left } else { left - 1 }
    found = if horizon == 0 { search.game.moves().first() } else { search.good_move(horizon) }
    move = found else panic("the win takes exactly {win.plies} plies")
    _ = search.game.make_legal(move)
    line.push(move)
  }

  line
}

type Search {
  game: Game,
  attacker: Player,

  // The move that was last found to be good, for each number of plies left. Positions at one depth
  // are much alike, so it's often good again.
  killers: [Move?; 256] = [none; 256],
}

// Returns a move that gets the player to move what they want from the next `plies`. The attacker
// wants to win in that time, and the defender only not to lose.
fn Search.good_move(edit self, plies: u8) -> Move? {
  require plies > 0

  // A win at once is cheap to look for, and it's all that the attacker can use a last ply for.
  if @game.turn == @attacker {
    if @game.winning_move() is some(move) { return move }
    if plies == 1 { return none }
  }

  killer = @killers[plies]
  if killer is some(move) and @game.refusal(move) is none and @is_good(move, plies) { return move }
  for move in @game.moves() {
    if move != killer and @is_good(move, plies) {
      @killers[plies] = move
      return move
    }
  }

  none
}

inline fn Search.is_good(edit self, move: Move, plies: u8) -> Bool {
  require plies > 1 or (plies == 1 and @game.turn != @attacker)

  mover = @game.turn
  undo = @game.make_legal(move)
  is_good = match @game.winner() {
    some(winner) => winner == mover
    none if plies == 1 => true  // The defender has lasted.
    // allow(may-not-terminate): each call has one ply fewer, so there are at most 255.
    none => @good_move(plies - 1) is none
  }

  @game.unmake(undo)
  is_good
}
