// A designer's question: does it matter where overflow goes? This solves one position both ways.
import towers { Board, Game, Overflow, Player, Rules }

const max_plies = 5

// Each tower is written from the bottom up. Both hands are empty.
const puzzle = """
  ww  .  . w
  bb  bw b .
  bwb .  w .
  .   bw . .
  """

fn show(game: Game) {
  for line in game.diagram().lines() { Console.print("    {line}") }
  pieces = Player.all.map(side => "{side} holds {game.in_hand(side)}, lost {game.captured(side)}")
  Console.print("    {pieces.join("; ")}\n")
}

fn solve(overflow: Overflow) {
  rules = Rules {
    board: Board.rectangle(4, 4),
    pieces: 7,
    carry_limit: 3,
    height_limit: 3,
    overflow,
  }

  var game = Game.set_up(rules, puzzle)
  Console.print("Overflow is {overflow}, and {game.turn} has {game.move_count()} moves.")
  show(game)

  line = game.winning_line(max_plies) else {
    Console.print("There's no forced win within {max_plies} plies.")
    return
  }

  for move in line {
    Console.print("{game.turn} plays {move}")
    _ = game.make(move)
    show(game)
  }

  Console.print("That's a forced win in {line.size} plies: {game.turn} has no move left.\n")
}

fn main() {
  for overflow in Overflow.all { solve(overflow) }
}
