// Judging every move, a ply deeper at a time, with the search that finds forced wins.
part of game

// The answer has every win and loss within `depth` plies, and no others.
pub data Judgment { answer: Answer, depth: u8 }

// Gives each legal move a win or a loss if it has one within `max_plies`, and leaves it open if
// not.
pub fn Game.judge(self, max_plies: u8) -> Judgment {
  var moves = List<MoveVerdict>()
  moves.reserve(@move_count())
  for move in @moves() { moves.push(MoveVerdict { move, verdict: :open }) }

  with Work = Unlimited {} {
    @settle(edit moves, max_plies) catch _ { work.has_no_limit() }
  }

  Judgment { answer: answer_of(@turn, @winner(), moves), depth: max_plies }
}

fn Game.settle(self, edit moves: [MoveVerdict], max_plies: u8) {
  claim never allocates

  var game = copy self, killers: Killers = [Move.place(0); 256]
  for plies in 1..=max_plies {
    for edit each in moves {
      if each.verdict is :open {
        each.verdict = game.verdict_in(plies, each.move, edit killers)
      }
    }
  }
}

// The verdict on a move that's open at one ply fewer.
fn Game.verdict_in(edit self, plies: u8, move: Move, edit killers: Killers) -> Verdict {
  require plies > 0

  if not @is_lasting(move, plies, edit killers) { return :loss(plies) }
  wins = if plies == 1 { @wins_at_once(move) } else { @is_forcing(move, plies, edit killers) }
  if wins { :win(plies) } else { :open }
}
