// Small games that are solved outright, by working back from their ends. That shares no idea with
// the package's search, and gives the right answer at any depth.
import towers { ForcedWin, Game, Move, MoveVerdict, Player, Verdict }

// Who wins against the best defense, and how long that takes.
data Outcome { winner: Player, plies: Int }

data Position { game: Game, next: List<(Move, Size)> = [], outcome: Outcome? = none }

// Returns every position that play can reach, with its forced win of up to `max_plies`.
pub fn solve(start: Game, max_plies: u8) -> List<(Game, ForcedWin?)> {
  var positions = reachable(start)
  for plies in 1..=max_plies { _ = settle(edit positions, plies) }
  positions.map(position => (position.game, quickest_win(position, positions)))
}

pub data Solved { game: Game, verdict: Verdict, moves: List<MoveVerdict> }

// Returns every position that play can reach, with verdicts of any length.
pub fn solve_fully(start: Game) -> List<Solved> {
  var positions = reachable(start), plies = 1
  while settle(edit positions, plies) { plies += 1 }

  positions.map(position => {
    turn = position.game.turn
    moves = position.next.map(((move, at)) => {
      MoveVerdict { move, verdict: verdict_for(turn, positions[at].outcome, 1) }
    })

    Solved { game: position.game, verdict: verdict_for(turn, position.outcome, 0), moves }
  })
}

fn verdict_for(player: Player, outcome: Outcome?, extra_plies: Int) -> Verdict {
  Outcome { winner, plies } = outcome else return :draw
  if winner == player { :win(plies + extra_plies) } else { :loss(plies + extra_plies) }
}

// Finds the outcomes that take just this many plies, and returns whether there were any.
fn settle(edit positions: List<Position>, plies: Int) -> Bool {
  outcomes = positions.map(position => position.outcome)
  for edit position in positions {
    if position.outcome is not none { continue }
    mover = position.game.turn
    if position.next.any(((_, at)) => outcomes[at]?.winner == mover) {
      position.outcome = Outcome { winner: mover, plies }
    } else if position.next.all(((_, at)) => outcomes[at] is not none) {
      position.outcome = Outcome { winner: mover.opponent(), plies }
    }
  }

  positions.any(position => position.outcome?.plies == plies)
}

fn quickest_win(position: Position, positions: [Position]) -> ForcedWin? {
  outcome = try position.outcome
  if outcome.winner != position.game.turn or outcome.plies == 0 { return none }

  wanted = Outcome { ..outcome, plies: outcome.plies - 1 }
  (move, _) = position.next.first_where(((_, at)) => positions[at].outcome == wanted)
    else panic("some move led to that outcome")
  ForcedWin { move, plies: u8(outcome.plies) }
}

// Only the games that are over have an outcome so far.
fn reachable(start: Game) -> List<Position> {
  var positions: List<Position> = [Position { game: start }], at = 0
  var numbers = Map<List<u64>, Size>.of_pairs([(key_of(start), 0)])
  while at < positions.size {
    game = positions[at].game
    positions[at].outcome = game.winner().map(winner => Outcome { winner, plies: 0 })
    for move in game.moves() {
      var after = copy game
      _ = after.make(move) catch _ { panic("{move} was listed") }
      number = numbers.get_or_insert(key_of(after), positions.size)
      if number == positions.size { positions.push(Position { game: after }) }
      positions[at].next.push((move, number))
    }

    at += 1
  }

  positions
}

fn key_of(game: Game) -> List<u64> {
  var key: List<u64> = [u64(Int(game.turn)), u64(game.in_hand(:white)), u64(game.in_hand(:black))]
  for square in 0..64 {
    if game.rules.board.has(square) { key.push(game.tower(square).word) }
  }

  key
}
