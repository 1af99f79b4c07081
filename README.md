# towers

This is a Stet package for designers of two-player stacking games like Tak, in which buried pieces matter as much as the tops. You choose the board, the limits and the goal. The package lists the legal moves, makes and unmakes them, and finds short forced wins. It can also judge each move of a position as a win or a loss, and solve a small game outright.

## Finding a forced win

Make a new program and add the package to it, with the path of this folder in place of DIR:

```sh
stet new puzzle tool empty
cd puzzle
stet add DIR games/towers
```

Put this in src/main.stet:

```stet
import games/towers { Board, Game, Rules }

fn main() {
  rules = Rules {
    board: Board.rectangle(3, 3),
    pieces: 6,
    carry_limit: 3,
    height_limit: 3,
    overflow: :captured,
    goal: :road,
  }

  // The rows run from the top down, and each tower is written from the bottom up.
  var game = Game.set_up(rules, ". . .\nwww b .\n. . b")
  Console.print("{game.turn} has {game.move_count()} moves")
  for move in game.moves() {
    undo = game.make(move)
    if game.winner() == :white { Console.print("{move} wins at once") }
    game.unmake(undo)
  }

  game = Game.set_up(rules, ". . .\n. w .\nb . .")
  if game.forced_win(7) is some(win) { Console.print("{win.move} wins in {win.plies} plies") }
}
```

Then `stet run` prints:

```text
white has 18 moves
2a2>11 wins at once
c2 wins in 7 plies
```

`2a2>11` lifts two pieces from a2 and drops one on each of the next two squares to the right. `c2` places a piece, and a ply is one move by either player. For a larger search, run `stet build` and then tmp/main, which is optimized.

The rest of this page has [what's proved](#whats-proved), [the limits](#limits), [the game's rules](#the-game), [the calls](#a-games-calls), [judging and solving](#judging-and-solving) and [the speeds](#speed). demo/main.stet is a longer example, which `stet run demo/main.stet` runs from this folder.

## What's proved

These hold on every board and under all rules, for a game that starts from `Game.new` or `Game.set_up`, and is changed by `make` and by unmaking its own latest move. proved.stet states SPEC.md's four rules on the real calls.

- **The totals.** Each player's pieces on the board, in hand and captured add up to the starting number. No tower is too tall or off the board, and the bitboards show who really tops each one.
- **The order.** A spread leaves the top pieces of its tower along its line in the order that they had, as many on each square as `drops()` says. A tower that's then too tall loses its bottom pieces, which are captured or returned as the rules say. No other square changes. A placement changes one square and one hand.
- **An exact undo.** Unmaking a move restores every tower and the rest of the position, however many moves are made and then unmade.
- **The moves.** `moves()` gives every legal move and no other, in its fixed order, and none twice. `get`, `first`, `count` and `move_count` agree with that list. `make` and `refusal` accept just the legal moves, and a refused move changes nothing.
- **The winner.** `winner()` is right, and a game has no moves once a goal is reached. A road is found just where a chain of a player's tops joins opposite sides.
- **Threats of a road.** The search's quick test for a move that threatens a road misses no threat, as long as the player can't make a road at once.
- **The best move.** An answer's `best` is the best of the moves that it lists, going by their verdicts, and the first among equals. The answer has that move's verdict.
- **Limits on the work.** Judging reports no greater depth and no more steps than it was allowed. It calls no move a draw, or a win or a loss beyond the depth that it reports. Solving never holds more positions than its limit.
- **Positions are told apart.** Solving stores each position as a few bytes, called its key. Under the same rules, two positions have the same key just if they're the same position, or with `count_mirrors_once`, the same or mirror images. Looking up a key never finds a different one, and a solution refuses a game with other rules.
- **No allocation.** `moves`, `move_count`, `make`, `unmake`, `winner` and `forced_win` never allocate, and nor does `judge`'s search, once the list for its answer is made. That's checked in this package's own native builds, and not again in your program.
- **No panic in play.** A loop over the moves never panics. Nor do `make` and `unmake`, leaving aside their code for overflow, which has no such proof.

The proofs are about calls that return. It isn't proved that every call ends, or that searching, judging and solving never panic.

## What's only tested

- **Forced wins.** It's only tested that a forced win holds, that none is missed, and which move and line are picked. They're compared with a plain search and a plain solver, to 9 plies on 3 by 3, 7 on 5 by 5 and 5 on 8 by 8. Road wins with an even length of four or more plies are rare, so only about 280 are tried, nearly all on boards of four or five squares.
- **Verdicts.** It's only tested that an answer lists every legal move, that each verdict is right to the ply, and that judging, solving and the forced win agree. They're compared with the plain solver on small games, and with trying every move, to 7 plies on 3 by 3, 5 on 5 by 5 and 3 on 8 by 8.
- **Judging's steps.** Tests check that judging counts its work, and stops just when the steps run out.
- **What a solution covers.** Tests check that solving succeeds whenever the game fits, that it stores and finds its keys correctly, and that it counts and covers just the right positions. They also check that counting mirror images once changes no answer.
- **Text and reasons.** Tests check that `Board.parse`, `Game.set_up`, `Move.spread` and `Move.parse` build what they were given, that diagrams and names read back, and which reason a refused move gets.
- **The rules as a whole.** The proofs could share a misreading of the rules, so random games are also compared with a plain model that keeps lists of pieces.
- **Mistakes and warnings.** Tests check that games which start almost alike refuse each other's Undos. They also check that `stet check` doesn't warn your program about the package, however many calls it makes to list, count, make and unmake moves, and in whatever order.

## Limits

- **Sizes.** A board is at most 8 by 8, and a player has at most 4,294,967,295 pieces. `carry_limit` is 1 to 8, and `height_limit` is 1 to 63. To check a number from outside, use `CarryLimit.of(n)` or `HeightLimit.of(n)`. A search goes at most 255 plies deep.
- **A goal can be out of reach.** Returned pieces don't count as lost, so no move reaches a goal of `:captures(n)` if `overflow` is `:returned`. Rules with a goal that can't be reached are accepted with no warning, and the game is then played just as under `:last_move`.
- **A search's time grows exponentially with its depth,** even in a tiny game, and a rare position takes dozens of times as long as the usual one. `forced_win` and `winning_line` can't be stopped, so where that matters, use `judge` and give it `max_steps`. A step has taken up to 15 times as long in one game as in another.
- **Solving's limit is on positions, and not on memory.** It takes about 70 bytes for each position that it meets on 3 by 3, and up to 700 on 8 by 8 with every tower 63 high. Once they've all been found, it also needs 4 bytes for each of their moves, until it returns. Its time follows the moves too. Positions are numbered in 32 bits, so it would panic at about 4.3 billion of them.
- **The check on an Undo only catches mistakes,** such as an Undo that's out of turn or from another game. It compares a 64-bit hash of the game so far. Two hashes can match by rare chance, and starts can be built on purpose to pass the check. One game then accepts the other's Undo, with no panic, and can gain or lose pieces. No proof or test above covers it after that.
- **Some indexes and sums are checked at run time,** in code such as that for overflow, reading text and searching. `stet add` and `stet release` count those checks.

## The game

There are two players, and white starts. A move is one of these:

- **Place** a piece from your hand on an empty square.
- **Spread** a tower that you top. Lift pieces off it, up to the carrying limit, and carry them in a straight line, up, down, left or right. Drop at least one on each square, lowest pieces first. An edge or a hole ends the line.

If a tower grows past the height limit, its bottom pieces overflow. A player who has no legal move loses.

| Rule | Choices |
|-|-|
| `board` | `Board.rectangle(columns, rows)`, or a drawing with holes, as in `Board.parse("# . #\n. . .")` |
| `pieces` | How many each player starts with |
| `carry_limit` | The most pieces that a spread can lift |
| `height_limit` | The most pieces that a tower can hold |
| `overflow` | `:captured` takes the pieces out of the game, and `:returned` gives them back to their owners |
| `goal` | `:last_move`, the default, adds no other way to win. With `:road` you also win by joining opposite sides of the board with your tops, and with `:captures(n)` once your opponent has lost n pieces |

Moves are written as in Tak, with a1 at the bottom left. `c3` is a placement, and `3c3>12` lifts three pieces from c3 and drops one and then two to the right. The other directions are `<`, `+` for up and `-` for down. In code, that spread is `Move.spread(towers.square_at(2, 2), :right, [1, 2])`.

## A Game's calls

| Call | What it does |
|-|-|
| `Game.new(rules)`, `Game.set_up(rules, diagram, turn, captured)` | Starts from an empty board, or from a diagram. The last two arguments can be left out |
| `moves()`, `move_count()` | Lists the legal moves, or counts them. You may make and unmake moves while you loop over the list. `moves().get(n)` picks one without listing those before it |
| `make(move)` | Makes a move and returns its Undo. An illegal move fails with the reason, which `refusal(move)` gives beforehand |
| `unmake(undo)` | Takes back the latest move, as far back as you've kept Undos. It panics on an Undo that fails `is_latest(undo)` |
| `winner()` | The winner, or none while the game goes on |
| `forced_win(max_plies)` | The first move and the length of a quickest forced win for the player to move. A ply is one move by either player |
| `winning_line(max_plies)` | That win played out against the longest defense, as a List |
| `judge(max_plies, max_steps)` | A verdict on every move, to that depth. `max_steps` limits the work, and can be left out |
| `solve(max_positions, count_mirrors_once)` | A Solution, with the verdicts for every position that play can reach. `count_mirrors_once` is false if it's left out |
| `tower(square)` | A Tower, with `height()`, `top()`, `piece(depth)`, `count(player)` and its raw `word` |
| `tops(player)`, `empty_squares()` | Bitboards, in which a square is bit `8 * row + column` |
| `turn`, `on_board(player)`, `in_hand(player)`, `captured(player)` | Who moves next, and where a player's own pieces are |
| `diagram()`, `is_same_position(other)` | Draws the board as `set_up` reads it, or compares two games |

## Judging and solving

```stet
import games/towers { Board, Game, Rules }

fn main() {
  rules = Rules {
    board: Board.rectangle(3, 3),
    pieces: 4,
    carry_limit: 2,
    height_limit: 2,
    overflow: :captured,
    goal: :road,
  }

  // Does this puzzle have one solution, and which moves lose?
  puzzle = Game.set_up(rules, "b bw wb\n. . .\n. . w", captured: [1, 1])
  judgment = puzzle.judge(4, max_steps: 1_000_000)
  Console.print("To depth {judgment.depth}, it's a {judgment.answer.verdict}")  // 4, win in 3
  for each in judgment.answer.moves {
    // b3-: loss in 1, then 2b3-11: loss in 2, then 2b3<: win in 3
    if each.verdict is not :open { Console.print("{each.move}: {each.verdict}") }
  }

  // Is this variant won, lost or endless?
  var game = Game.new(Rules { ..rules, pieces: 3, goal: :captures(2) })
  solution = game.solve(1_000_000)
  Console.print("{solution.draw_count()} of {solution.position_count()} draw")  // 1948 of 174352

  opening = solution.answer(game)
  if opening.best is some(move) {
    Console.print("{move}: {opening.verdict}")  // b2: win in 27
    _ = game.make(move)
    Console.print("{game.turn}: {solution.answer(game).verdict}")  // black: loss in 26
  }
}
```

Both give an Answer, whose verdicts are for the player to move. A Verdict is `:win(plies)`, `:loss(plies)`, `:draw` or `:open`. The plies count the move itself, with the winner hurrying and the loser holding out, so a move that loses at once is a loss in 1.

| An Answer's | What it is |
|-|-|
| `moves` | Each legal `move` with its `verdict`, in the order of `moves()` |
| `best` | The quickest win, or else a draw or an open move, or else the longest loss. Among equals it's the first listed |
| `verdict` | The best move's verdict. A game that's over is a win or a loss in 0, with no moves and no `best` |
| `winner()`, `turn` | The player who has won or can force a win, if any, and the player to move |

**Judging** works on any game. It finds every win and loss within the depth, and leaves the other moves open, never drawn. It goes one ply deeper at a time. If the steps run out, the Judgment's `answer` is exactly that of the last `depth` to finish, and at depth 0 every move is open. Its `steps` says how many it used.

A **step** is looking over one tower for its spreads, considering one move, or making one move and later unmaking it. No clock is read, so a request always gets the same answer and steps, and more steps never give a smaller depth. Listing the answer's own moves is free.

**Solving** covers every position that legal moves can reach, including the first and those where the game is over. Positions differ if any piece, a hand, a count of captures or the turn does, and mirror images count separately unless you ask otherwise. If there are more than `max_positions`, it fails with TooManyPositions. Nothing is open, and a win may have any length. A draw means that neither player can force a win, however long play lasts. It's only a verdict, and doesn't end the game.

| A Solution's call | What it does |
|-|-|
| `answer(game)` | Looks up a position, whether it was played to or set up. It fails with NotCovered's `:other_rules` or `:other_position` |
| `position_count()`, `win_count(player)`, `draw_count()` | Counts all the positions, those that a player wins, and those that draw |

### Counting mirror images once

With `solve(max_positions, count_mirrors_once: true)`, a position and its mirror images are one, both toward the limit and in the solution's counts. The solution covers every position that play can reach, and the mirror images of those. So on a board with no holes, solving after an opening in one corner answers for the other corners too. An answer is still about the position as you gave it, with all of its own moves in their usual order. Judging and `forced_win` have no such option.

A position's mirror images have its towers flipped left to right, top to bottom, or both. Where there are as many columns as rows, they also include the quarter turns and the flips along a diagonal. Each tower moves whole. The hands, the captures and the turn stay as they are, and colors are never swapped. On a board with holes, only the flips and turns that take every hole to a hole count, since any other changes how the position plays.

## Speed

A tower is a u64 with a bit for each piece's owner and a marker bit beyond the last, so white, black, black is `0b1_011`. A move is 16 bits, a Game is a plain value of about 1 KB, an Undo is 56 bytes, and a list of moves takes 2 KB of the stack.

These were all measured on one core of the same x86-64 server, most of them by the programs in bench/ and tests/large/. They're from its better runs, and some took half as long again.

| Work | Speed |
|-|-|
| Listing, making and unmaking moves, 5 by 5 | 110 million moves a second |
| The same, 8 by 8 with every tower 63 high | 30 million moves a second |
| Playing random games and unmaking them, 4 by 4 to 8 by 8 | 14 million plies a second |
| Searching 5 plies deep, in a 5 by 5 road game | 0.15 ms a position |
| The same, 7 plies deep | 2.5 ms a position |
| Searching 9 plies deep, 4 by 4 to the last move | 1 ms a position |
| A step of judging, in 31 games of 2 by 2 to 8 by 8 | 6 to 17 ns |
| Judging 5 plies, at 100 positions of a 5 by 5 road game | Up to 4 ms |
| Solving a 3 by 3 game of 924,506 positions and 10 million moves | 2.1 s and 100 MB |
| Solving a 3 by 3 road game of 3,841,544 positions | 11 s and 405 MB |
| The same with mirror images counted once, which leaves 499,594 | 1.6 s and 55 MB |

Counting mirror images once leaves as few as an eighth of the positions on a square board, and a quarter on any other. `winning_line` takes little longer than `forced_win`. `make` doesn't look for a road, which is left until you ask for the winner or the moves, or make another move.
