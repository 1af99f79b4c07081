// What's known about each move of a position. Judging and solving both answer in this form.
import ./move { Move }
import ./tower { Player }

pub type Plies = Int where it >= 0

// How a game goes for the player to move, if the winner hurries and the loser holds out. In a draw
// neither player can force a win, and what's open wasn't settled within the depth.
pub type Verdict = win(Plies) | loss(Plies) | draw | open

pub Verdict is Shown {
  fn text(self) -> Text {
    match self {
      :win(plies) => "win in {plies}"
      :loss(plies) => "loss in {plies}"
      :draw => "draw"
      :open => "open"
    }
  }
}

// The verdict is for the player who makes the move, and its plies count the move.
pub data MoveVerdict { move: Move, verdict: Verdict }

pub data Answer {
  turn: Player,      // The verdicts are for this player.
  verdict: Verdict,  // That of the best move, or a win or a loss in 0 if the game is over.
  best: Move?,
  moves: List<MoveVerdict>,
}

// Returns the player who has won or can force a win, or none for a draw or an open position.
pub fn Answer.winner(self) -> Player? { @verdict.winner(@turn) }

internal fn Verdict.winner(self, turn: Player) -> Player? {
  match self {
    :win(_) => turn
    :loss(_) => turn.opponent()
    :draw | :open => none
  }
}

// The verdict on a game that's over.
pub fn at_end(turn: Player, winner: Player) -> Verdict {
  if winner == turn { :win(0) } else { :loss(0) }
}

// Turns the verdict on a position into the verdict on a move that leads there.
internal fn Verdict.a_ply_earlier(self) -> Verdict {
  match self {
    :win(plies) => :loss(plies + 1)
    :loss(plies) => :win(plies + 1)
    :draw | :open => self
  }
}

// Gives a position the verdict of its best move, which is the first listed among equals.
pub fn answer_of(turn: Player, winner: Player?, take moves: List<MoveVerdict>) -> Answer {
  claim result.turn == turn and result.moves == old moves
  claim if winner is some(player) {
    result.winner() == player and result.best is none and (result.verdict is :win(0) | :loss(0))
  }

  claim if winner is none { result.has_best() }

  if winner is some(player) {
    return Answer { turn, verdict: at_end(turn, player), best: none, moves }
  }

  best = moves[first_best(moves)]
  Answer { turn, verdict: best.verdict, best: best.move, moves }
}

fn first_best(moves: [MoveVerdict]) -> Int {
  require moves.size > 0
  claim is_first_best(moves, result)

  var best = 0
  for at in 1..moves.size {
    if moves[at].verdict.is_better_than(moves[best].verdict) { best = at }
  }

  best
}

pub spec fn Answer.has_best(self) -> Bool {
  any at in 0..@moves.size {
    is_first_best(@moves, at) and @best == @moves[at].move and @verdict == @moves[at].verdict
  }
}

// No move is worth more than this one, and each that's listed before it is worth less.
spec fn is_first_best(moves: [MoveVerdict], best: Int) -> Bool {
  0 <= best < moves.size and every at, each in moves {
    worth(each.verdict) + Int(at < best) <= worth(moves[best].verdict)
  }
}

// Any win is worth more than 0 and any loss less, since the plies fit in an Int.
spec fn worth(verdict: Verdict) -> Int {
  match verdict {
    :win(plies) => Int.max_value() + 1 - plies
    :draw | :open => 0
    :loss(plies) => plies - Int.max_value() - 1
  }
}

fn Verdict.is_better_than(self, other: Verdict) -> Bool {
  match (self, other) {
    (:win(plies), :win(others)) => plies < others
    (:loss(plies), :loss(others)) => plies > others
    (:win(_), _) | (_, :loss(_)) => true
    else => false
  }
}
