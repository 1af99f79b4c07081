// Verdicts as they're defined, by trying every sequence of moves on the package's public calls.
import towers { Game, Move, MoveVerdict, Verdict }

// A win scores this much less its plies, a loss the negative of that, and an open move 0.
const decisive = 1000

pub fn plain_verdicts(start: Game, max_plies: u8) -> List<MoveVerdict> {
  var game = copy start
  start.moves().map(move => {
    score = score_of(edit game, move, 1, max_plies, -decisive, decisive)
    verdict: Verdict = if score == 0 {
      :open
    } else if score > 0 {
      :win(decisive - score)
    } else {
      :loss(decisive + score)
    }

    MoveVerdict { move, verdict }
  })
}

// Scores the move at this ply for its player, by alpha-beta. A score between the bounds is exact.
fn score_of(edit game: Game, move: Move, ply: Int, max_plies: Int, low: Int, high: Int) -> Int {
  if ply > max_plies { return 0 }

  mover = game.turn
  undo = game.make(move) catch _ { panic("{move} was listed") }
  var score = high
  if game.winner() is some(winner) {
    score = if winner == mover { decisive - ply } else { ply - decisive }
  } else if ply == max_plies {
    score = 0
  } else {
    for reply in game.moves() {
      // allow(may-not-terminate): each call is a ply deeper, so there are at most 255.
      score = min(score, -score_of(edit game, reply, ply + 1, max_plies, -score, -low))
      if score <= low { break }
    }
  }

  game.unmake(undo)
  score
}
