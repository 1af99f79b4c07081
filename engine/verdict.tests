// The moves are placements on squares 0, 1, 2 and so on.
fn best_of(verdicts: [Verdict]) -> (Int?, Verdict) {
  moves =
    List.filled_by(verdicts.size, at => MoveVerdict { move: Move.place(at), verdict: verdicts[at] })
  answer = answer_of(:white, none, moves)
  (answer.best?.square(), answer.verdict)
}

test "verdicts print in words" {
  verdicts: List<Verdict> = [:win(3), :loss(2), :draw, :open]
  expect verdicts.map(each => "{each}") == ["win in 3", "loss in 2", "draw", "open"]
}

test "the best move is the quickest win, or else one that doesn't lose, or else the longest loss" {
  neither = each(Verdict.draw, Verdict.open)
  expect best_of([:loss(9), neither, :win(5), :win(2), :win(3), :win(2)]) == (3, :win(2))
  expect best_of([:loss(9), neither, :loss(1000), neither]) == (1, neither)
  expect best_of([:loss(1), :loss(4), :loss(2), :loss(4)]) == (1, :loss(4))
}

test "a game that's over has its winner, whoever is to move" {
  (turn, winner) = (each(Player.all), each(Player.all))
  answer = answer_of(turn, winner, [])
  expect answer.winner() == winner and answer.best is none
  expect answer.verdict == if turn == winner { :win(0) } else { :loss(0) }
}
