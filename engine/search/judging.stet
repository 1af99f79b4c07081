// Judging every move, a ply deeper at a time, with the search that finds forced wins.
part of game

// The answer has every win and loss within `depth` plies, and no others. The steps include any that
// went on a depth that wasn't finished.
pub data Judgment { answer: Answer, depth: u8, steps: Int }

// Gives each legal move a win or a loss if it has one within `max_plies`, and leaves it open if
// not. If that would take more than `max_steps`, the answer is that of the last depth to finish.
pub fn Game.judge(self, max_plies: u8, max_steps: Limit = Int.max_value()) -> Judgment {
  claim result.depth <= max_plies and result.steps <= max_steps
  claim are_within(result.answer.moves, result.depth)
  claim if @winner() is none { result.answer.has_best() }

  var moves = List<MoveVerdict>(), budget = Budget { left: max_steps }
  moves.reserve(@move_count())
  for move in @moves() { moves.push(MoveVerdict { move, verdict: :open }) }

  depth = @settle(edit moves, max_plies, edit budget)
  Judgment { answer: answer_of(@turn, @winner(), moves), depth, steps: max_steps - budget.left }
}

// Each move is open, or wins or loses within the depth. None is a draw.
spec fn are_within(moves: [MoveVerdict], depth: Int) -> Bool {
  every each in moves {
    match each.verdict {
      :win(plies) | :loss(plies) => 1 <= plies <= depth
      :draw => false
      :open => true
    }
  }
}

// Returns the greatest depth that it finished. The search never sees either limit, so it takes the
// same steps in the same order whatever they are.
fn Game.settle(self, edit moves: [MoveVerdict], max_plies: u8, edit budget: Budget) -> u8 {
  proved require are_within(moves, 0)
  claim never allocates
  claim result <= max_plies
  claim are_within(moves, result)

  var game = copy self, killers = starting_killers()
  for plies in 1..=max_plies {
    invariant are_within(moves, plies - 1)

    if moves.all(each => each.verdict is not :open) { break }
    with Work = edit budget {
      game.deepen(edit moves, plies, edit killers) catch _ {
        reopen(edit moves, plies)
        return plies - 1
      }
    }
  }

  max_plies
}

// Settles the moves that win or lose in just this many plies, given that the quicker ones are.
fn Game.deepen(edit self, edit moves: [MoveVerdict], plies: u8, edit killers: Killers) {
  require plies > 0
  claim if are_within(old moves, plies) { are_within(moves, plies) }

  for edit each in moves {
    if each.verdict is :open { each.verdict = @verdict_in(plies, each.move, edit killers) }
  }
}

// Forgets what was found at a depth that wasn't finished.
fn reopen(edit moves: [MoveVerdict], plies: u8) {
  claim if are_within(old moves, plies) { are_within(moves, plies - 1) }

  for edit each in moves {
    if each.verdict == :win(plies) or each.verdict == :loss(plies) { each.verdict = :open }
  }
}

// The verdict on a move that's open at one ply fewer.
fn Game.verdict_in(edit self, plies: u8, move: Move, edit killers: Killers) -> Verdict {
  require plies > 0
  claim if succeeds {
    result == :win(plies) or result == :loss(plies) or result == :open
  }

  if not @is_lasting(move, plies, edit killers) { return :loss(plies) }
  wins = if plies == 1 { @wins_at_once(move) } else { @is_forcing(move, plies, edit killers) }
  if wins { :win(plies) } else { :open }
}
