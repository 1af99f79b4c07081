// Playing out a forced win. Where several lines are as good, the order in which this tries moves
// decides which one a caller gets, so it doesn't share the order that search.stet is tuned to.
part of game

// Returns a forced win played out to the end, against a defense that lasts as long as any can.
pub fn Game.winning_line(self, max_plies: u8) -> List<Move>? {
  win = try @forced_win(max_plies)
  var playout = Playout { game: self, attacker: @turn }, line = List<Move>()
  for left in reverse 1..=win.plies {
    // The attacker wins in the plies that are left, and the defender survives one fewer.
    horizon = if playout.game.turn == @turn { left } else { left - 1 }
    found = if horizon == 0 { playout.game.moves().first() } else { playout.good_move(horizon) }
    move = found else panic("the win takes exactly {win.plies} plies")
    _ = playout.game.make_legal(move)
    line.push(move)
  }

  line
}

type Playout {
  game: Game,
  attacker: Player,

  // The move that was last found to be good, for each number of plies left. Positions at one depth
  // are much alike, so it's often good again.
  killers: [Move?; 256] = [none; 256],
}

// Returns a move that gets the player to move what they want from the next `plies`. The attacker
// wants to win in that time, and the defender only not to lose.
fn Playout.good_move(edit self, plies: u8) -> Move? {
  require plies > 0

  // A win at once is cheap to look for, and it's all that the attacker can use a last ply for.
  if @game.turn == @attacker {
    if @game.winning_move() is some(move) { return move }
    if plies == 1 { return none }
  }

  killer = @killers[plies]
  if killer is some(move) and @game.refusal(move) is none and @is_good(move, plies) { return move }
  for move in @game.moves() {
    if move != killer and @is_good(move, plies) {
      @killers[plies] = move
      return move
    }
  }

  none
}

inline fn Playout.is_good(edit self, move: Move, plies: u8) -> Bool {
  require plies > 1 or (plies == 1 and @game.turn != @attacker)

  mover = @game.turn
  undo = @game.make_legal(move)
  is_good = match @game.winner() {
    some(winner) => winner == mover
    none if plies == 1 => true  // The defender has lasted.
    // allow(may-not-terminate): each call has one ply fewer, so there are at most 255.
    none => @good_move(plies - 1) is none
  }

  @game.unmake(undo)
  is_good
}
