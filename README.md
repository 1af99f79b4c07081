# towers

An engine for two-player games of splitting and spreading stacks, in which buried pieces matter as much as the tops. You choose the board and the limits. It lists the legal moves, makes and unmakes them without allocating, and finds short forced wins.

Add it to a Stet program with `stet add DIR games/towers`, where DIR is this folder.

```stet
import games/towers { Board, Game, Move, Rules }

fn main() {
  rules = Rules {
    board: Board.rectangle(3, 3),
    pieces: 6,
    carry_limit: 3,
    height_limit: 3,
    overflow: :captured,  // Or :returned.
    goal: :road,
  }

  // Each tower is written from the bottom up. Game.new(rules) starts with an empty board.
  var game = Game.set_up(rules, ". . .\nwww b .\n. . b")

  for move in game.moves() {
    undo = game.make(move)
    if game.winner() == :white { Console.print("{move} wins") }  // 2a2>11 wins
    game.unmake(undo)
  }

  var opening = Game.new(rules)
  for name in ["b2", "a1"] { _ = opening.make(Move.parse(name) else panic("that's a move")) }
  if opening.forced_win(7) is some(win) {
    Console.print("{win.move} wins in {win.plies} plies")  // c2 wins in 7 plies
  }
}
```

demo/main.stet solves a puzzle under both overflow rules. Build and run it with `stet build demo/main.stet -o tmp/demo && tmp/demo`.

## The game

White starts. A move is one of these:

- **Place** a piece from your hand on an empty square.
- **Spread** a tower that you top. Lift pieces off it, up to the carrying limit, and carry them in a straight line, up, down, left or right. Drop at least one on each square, lowest pieces first. An edge or a hole ends the line.

If a tower grows past the height limit, its bottom pieces overflow. A player who has no legal move loses.

| Rule | Choices |
|-|-|
| `board` | `Board.rectangle(columns, rows)`, up to 8 by 8, or a drawing with holes, as in `Board.parse("# . #\n. . .")` |
| `pieces` | How many each player starts with |
| `carry_limit` | 1 to 8. To check a number from outside, use `CarryLimit.of(n)` |
| `height_limit` | 1 to 63, and likewise `HeightLimit.of(n)` |
| `overflow` | `:captured` takes the pieces out of the game, and `:returned` gives them back to their owners |
| `goal` | `:last_move`, the default, adds no other way to win. With `:road` you also win by joining opposite sides of the board with your tops, and with `:captures(n)` once your opponent has lost n pieces |

Moves are written as in Tak, with a1 at the bottom left. `c3` is a placement, and `3c3>12` lifts three pieces from c3 and drops one and then two to the right. The other directions are `<`, `+` for up and `-` for down. In code, that spread is `Move.spread(towers.square_at(2, 2), :right, [1, 2])`.

## A Game's calls

| Call | What it does |
|-|-|
| `moves()`, `move_count()` | Lists the legal moves, or counts them. You may make and unmake moves while you loop over the list. `moves().get(n)` picks one without listing those before it |
| `make(move)` | Makes a move and returns its Undo. An illegal move fails with the reason, which `refusal(move)` gives beforehand |
| `unmake(undo)` | Takes back the latest move, as far back as you've kept Undos. Any other Undo panics, and `is_latest(undo)` tests for that |
| `winner()` | The winner, or none while the game goes on |
| `forced_win(max_plies)` | The first move and the length of a quickest forced win for the player to move. A ply is one move by either player |
| `winning_line(max_plies)` | That win played out against the longest defense, as a List |
| `tower(square)` | A Tower, with `height()`, `top()`, `piece(depth)`, `count(player)` and its raw `word` |
| `tops(player)`, `empty_squares()` | Bitboards, in which a square is bit `8 * row + column` |
| `turn`, `on_board(player)`, `in_hand(player)`, `captured(player)` | Who moves next, and where a player's own pieces are |
| `diagram()`, `is_same_position(other)` | Draws the board as `set_up` reads it, or compares two games |

## Speed

A tower is a u64 with a bit for each piece's owner and a marker bit beyond the last, so white, black, black is `0b1_011`. A move is 16 bits, 8 of which are a drop mask from a table that's made at build time. A Game is a plain value of about 1 KB, an Undo is 56 bytes, and a list of moves takes 2 KB of the stack.

These are from bench/main.stet and bench/trial.stet, on one core of a recent x86-64 server:

| Work | Speed |
|-|-|
| Listing, making and unmaking moves, 5 by 5 | 110 million moves a second |
| The same, 8 by 8 with every tower 63 high | 30 million moves a second |
| Playing random games and unmaking them, 4 by 4 to 8 by 8 | 14 million plies a second |
| Searching 5 plies deep, in a 5 by 5 road game | 0.15 ms a position |
| The same, 7 plies deep | 2.5 ms a position |
| Searching 9 plies deep, 4 by 4 to the last move | 1 ms a position |

`make` doesn't look for a road. That's left until you ask for the winner or the moves, or make another move.

A search's time grows exponentially with its depth, and it has no time limit of its own. `winning_line` plays a win out with a plainer search than `forced_win` finds it with, and can take several times as long.

## What's proved

- Cutting a tower in two, or putting some pieces of one on another, loses no piece and keeps their order. A tower that overflows keeps its top pieces in order. That a spread cuts in the right places, and where the overflow goes, is only tested.
- `make` refuses just the moves that `refusal` objects to, and a refused move changes nothing. That `refusal` follows the game's rules is only tested.
- `moves`, `move_count`, `make`, `unmake`, `winner` and `forced_win` never allocate.
- One step of the search for a road reaches just a square's four neighbors, and never wraps around an edge.

## What's only tested

The tests compare the package with a plain model that keeps lists of pieces, on random boards, limits and positions. They check that:

- Each player's pieces on the board, in hand and captured add up to the starting number, no tower is too tall, and the bitboards match the towers.
- Carried pieces land in order, and the right ones overflow.
- Unmaking a move restores the whole position.
- Every legal move is listed exactly once, in a fixed order, and an illegal one is refused for the right reason. The drop masks are checked for every carry and distance.
- The winner is right, and the search finds exactly the forced wins that trying every move finds. It picks the same move and line as a plain search does.
- A move that the search skips as no threat of a road isn't one, and one that it skips as no answer to a threat does lose.

Indexes and sums that aren't proved safe are checked at run time. So is each Undo, against a 64-bit hash of the game so far.
