// A search on the package's public calls, with no shortcut but its killer moves.
import towers { ForcedWin, Game, Move, Player }

type PlainSearch { game: Game, attacker: Player, killers: [Move?; 256] = [none; 256] }

pub fn plain_forced_win(game: Game, max_plies: u8) -> ForcedWin? {
  var search = PlainSearch { game, attacker: game.turn }
  for plies in 1..=max_plies {
    if search.good_move(plies) is some(move) { return ForcedWin { move, plies } }
  }

  none
}

pub fn plain_winning_line(game: Game, max_plies: u8) -> List<Move>? {
  win = try plain_forced_win(game, max_plies)
  var search = PlainSearch { game, attacker: game.turn }, line = List<Move>()
  for left in reverse 1..=win.plies {
    horizon = if search.game.turn == game.turn { left } else { left - 1 }
    found = search.game.moves().first_where(move => horizon == 0 or search.is_good(move, horizon))
    move = found else panic("the win takes exactly {win.plies} plies")
    _ = search.game.make(move)
    line.push(move)
  }

  line
}

fn PlainSearch.good_move(edit self, plies: u8) -> Move? {
  if @game.turn == @attacker {
    for move in @game.moves() {
      if @is_good(move, 1) { return move }
    }

    if plies == 1 { return none }
  }

  killer = @killers[plies]
  if killer is some(move) and @game.refusal(move) is none and @is_good(move, plies) { return move }
  for move in @game.moves() {
    if move != killer and @is_good(move, plies) {
      @killers[plies] = move
      return move
    }
  }

  none
}

fn PlainSearch.is_good(edit self, move: Move, plies: u8) -> Bool {
  mover = @game.turn
  undo = @game.make(move)
  is_good = match @game.winner() {
    some(winner) => winner == mover
    none if plies == 1 => mover != @attacker
    // allow(may-not-terminate): each call has one ply fewer, so there are at most 255.
    none => @good_move(plies - 1) is none
  }

  @game.unmake(undo)
  is_good
}
