import towers { Game }

// Makes and unmakes every sequence of moves up to a depth, and returns how many moves that took.
pub fn walk(edit game: Game, depth: Int) -> Int {
  claim never allocates

  var made = 0
  for move in game.moves() {
    undo = game.make(move)

    // allow(may-not-terminate): each call has a smaller depth, and the last is 1.
    made += if depth > 1 { 1 + walk(edit game, depth - 1) } else { 1 }
    game.unmake(undo)
  }

  made
}
