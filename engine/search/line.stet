// Playing out a forced win, with the search that found it.
part of game

// Returns a forced win played out to the end, against a defense that lasts as long as any can.
// Where several moves are as good, each player makes the one that's listed first.
pub fn Game.winning_line(self, max_plies: u8) -> List<Move>? {
  win = try @forced_win(max_plies)
  with Work = Unlimited {} {
    @line_of(win) catch _ { work.has_no_limit() }
  }
}

fn Game.line_of(self, win: ForcedWin) -> List<Move> {
  var game = copy self, killers = starting_killers(), line: List<Move> = [win.move]
  _ = game.make_legal(win.move)
  for left in reverse 1..win.plies {
    found = if game.turn == @turn {
      game.quickest_attack(left, edit killers)
    } else {
      game.longest_defense(left, edit killers)
    }

    move = found else panic("the win takes exactly {win.plies} plies")
    _ = game.make_legal(move)
    line.push(move)
  }

  line
}

// These two return the first listed of the best moves, where the attacker's quickest win ends the
// game in just this many plies.
fn Game.quickest_attack(edit self, plies: u8, edit killers: Killers) -> Move? {
  if plies == 1 { @winning_move() } else { @first_forcing_move(plies, edit killers) }
}

fn Game.longest_defense(edit self, plies: u8, edit killers: Killers) -> Move? {
  if plies == 1 { return @moves().first() }
  @first_move(
    everywhere,
    (_, _) => true,
    (edit game, move) => game.is_lasting(move, plies - 1, edit killers),
  )
}
