# towers

An engine for two-player games of splitting and spreading stacks, in which buried pieces matter as much as the tops. You choose the board and the limits. It lists the legal moves, makes and unmakes them without allocating, and finds short forced wins. It also judges every move of a position, and solves small games outright.

Add it to a Stet program with `stet add DIR games/towers`, where DIR is this folder.

```stet
import games/towers { Board, Game, Move, Rules }

fn main() {
  rules = Rules {
    board: Board.rectangle(3, 3),
    pieces: 6,
    carry_limit: 3,
    height_limit: 3,
    overflow: :captured,  // Or :returned.
    goal: :road,
  }

  // Each tower is written from the bottom up. Game.new(rules) starts with an empty board.
  var game = Game.set_up(rules, ". . .\nwww b .\n. . b")

  for move in game.moves() {
    undo = game.make(move)
    if game.winner() == :white { Console.print("{move} wins") }  // 2a2>11 wins
    game.unmake(undo)
  }

  var opening = Game.new(rules)
  for name in ["b2", "a1"] { _ = opening.make(Move.parse(name) else panic("that's a move")) }
  if opening.forced_win(7) is some(win) {
    Console.print("{win.move} wins in {win.plies} plies")  // c2 wins in 7 plies
  }
}
```

demo/main.stet solves a puzzle under both overflow rules. Build and run it with `stet build demo/main.stet -o tmp/demo && tmp/demo`.

## The game

White starts. A move is one of these:

- **Place** a piece from your hand on an empty square.
- **Spread** a tower that you top. Lift pieces off it, up to the carrying limit, and carry them in a straight line, up, down, left or right. Drop at least one on each square, lowest pieces first. An edge or a hole ends the line.

If a tower grows past the height limit, its bottom pieces overflow. A player who has no legal move loses.

| Rule | Choices |
|-|-|
| `board` | `Board.rectangle(columns, rows)`, up to 8 by 8, or a drawing with holes, as in `Board.parse("# . #\n. . .")` |
| `pieces` | How many each player starts with |
| `carry_limit` | 1 to 8. To check a number from outside, use `CarryLimit.of(n)` |
| `height_limit` | 1 to 63, and likewise `HeightLimit.of(n)` |
| `overflow` | `:captured` takes the pieces out of the game, and `:returned` gives them back to their owners |
| `goal` | `:last_move`, the default, adds no other way to win. With `:road` you also win by joining opposite sides of the board with your tops, and with `:captures(n)` once your opponent has lost n pieces |

Returned pieces don't count as lost, so no move reaches a goal of `:captures(n)` if `overflow` is `:returned`. Rules with a goal that can't be reached are accepted with no warning, and the game is then played to the last move, just as under `:last_move`.

Moves are written as in Tak, with a1 at the bottom left. `c3` is a placement, and `3c3>12` lifts three pieces from c3 and drops one and then two to the right. The other directions are `<`, `+` for up and `-` for down. In code, that spread is `Move.spread(towers.square_at(2, 2), :right, [1, 2])`.

## A Game's calls

| Call | What it does |
|-|-|
| `moves()`, `move_count()` | Lists the legal moves, or counts them. You may make and unmake moves while you loop over the list. `moves().get(n)` picks one without listing those before it |
| `make(move)` | Makes a move and returns its Undo. An illegal move fails with the reason, which `refusal(move)` gives beforehand |
| `unmake(undo)` | Takes back the latest move, as far back as you've kept Undos. It panics on an Undo that fails `is_latest(undo)`, a check for mistakes that [has a limit](#whats-checked-at-run-time) |
| `winner()` | The winner, or none while the game goes on |
| `forced_win(max_plies)` | The first move and the length of a quickest forced win for the player to move. A ply is one move by either player |
| `winning_line(max_plies)` | That win played out against the longest defense, as a List |
| `judge(max_plies, max_steps)` | A verdict on every move, to that depth. `max_steps` limits the work, and can be left out |
| `solve(max_positions, count_mirrors_once)` | A Solution, with the verdicts for every position that play can reach. `count_mirrors_once` is false if it's left out |
| `tower(square)` | A Tower, with `height()`, `top()`, `piece(depth)`, `count(player)` and its raw `word` |
| `tops(player)`, `empty_squares()` | Bitboards, in which a square is bit `8 * row + column` |
| `turn`, `on_board(player)`, `in_hand(player)`, `captured(player)` | Who moves next, and where a player's own pieces are |
| `diagram()`, `is_same_position(other)` | Draws the board as `set_up` reads it, or compares two games |

## Judging and solving

```stet
import games/towers { Board, Game, Rules }

fn main() {
  rules = Rules {
    board: Board.rectangle(3, 3),
    pieces: 4,
    carry_limit: 2,
    height_limit: 2,
    overflow: :captured,
    goal: :road,
  }

  // Does this puzzle have one solution, and which moves lose?
  puzzle = Game.set_up(rules, "b bw wb\n. . .\n. . w", captured: [1, 1])
  judgment = puzzle.judge(4, max_steps: 1_000_000)
  Console.print("To depth {judgment.depth}, it's a {judgment.answer.verdict}")  // 4, win in 3
  for each in judgment.answer.moves {
    // b3-: loss in 1, then 2b3-11: loss in 2, then 2b3<: win in 3
    if each.verdict is not :open { Console.print("{each.move}: {each.verdict}") }
  }

  // Is this variant won, lost or endless?
  var game = Game.new(Rules { ..rules, pieces: 3, goal: :captures(2) })
  solution = game.solve(1_000_000)
  Console.print("{solution.draw_count()} of {solution.position_count()} draw")  // 1948 of 174352

  opening = solution.answer(game)
  if opening.best is some(move) {
    Console.print("{move}: {opening.verdict}")  // b2: win in 27
    _ = game.make(move)
    Console.print("{game.turn}: {solution.answer(game).verdict}")  // black: loss in 26
  }
}
```

Both give an Answer, whose verdicts are for the player to move. A Verdict is `:win(plies)`, `:loss(plies)`, `:draw` or `:open`. The plies count the move itself, with the winner hurrying and the loser holding out, so a move that loses at once is a loss in 1.

| An Answer's | What it is |
|-|-|
| `moves` | Each legal `move` with its `verdict`, in the order of `moves()` |
| `best` | The quickest win, or else a draw or an open move, or else the longest loss. Among equals it's the first listed |
| `verdict` | The best move's verdict. A game that's over is a win or a loss in 0, with no moves and no `best` |
| `winner()`, `turn` | The player who has won or can force a win, if any, and the player to move |

**Judging** works on any game, to a depth of up to 255. It finds every win and loss within the depth, and leaves the other moves open, never drawn. It goes one ply deeper at a time. If the steps run out, the Judgment's `answer` is exactly that of the last `depth` to finish, and at depth 0 every move is open. Its `steps` says how many it used.

A **step** is one of these, at any position in the search:

- Looking over one tower, for the spreads that it has.
- Considering one move, which a quick test often rules out.
- Making one move, and later unmaking it.

No clock is read, so a request always gets the same answer and steps, and more steps never give a smaller depth. Listing the answer's own moves is free.

**Solving** covers every position that legal moves can reach, including the first and those where the game is over. Positions differ if any piece, a hand, a count of captures or the turn does, and mirror images count separately unless you ask otherwise. If there are more than `max_positions`, it fails with TooManyPositions. Nothing is open, and a win may have any length. A draw means that neither player can force a win, however long play lasts. It's only a verdict, and doesn't end the game.

| A Solution's call | What it does |
|-|-|
| `answer(game)` | Looks up a position, whether it was played to or set up. It fails with NotCovered's `:other_rules` or `:other_position` |
| `position_count()`, `win_count(player)`, `draw_count()` | Counts all the positions, those that a player wins, and those that draw |

### Counting mirror images once

```stet
import games/towers { Board, Game, Move, Rules }

fn opened(rules: Rules, name: Str) -> Game {
  var game = Game.new(rules)
  _ = game.make(Move.parse(name) else panic("that's a move"))
  game
}

fn main() {
  rules = Rules {
    board: Board.rectangle(3, 3),
    pieces: 3,
    carry_limit: 2,
    height_limit: 2,
    overflow: :captured,
    goal: :captures(2),
  }

  solution = opened(rules, "a1").solve(100_000, count_mirrors_once: true)
  Console.print("{solution.position_count()} positions")  // 23633 positions

  // Solving one corner answers for all four.
  reply = solution.answer(opened(rules, "c3"))
  if reply.best is some(move) { Console.print("{move}: {reply.verdict}") }  // b2: win in 21
}
```

A position's mirror images have its towers flipped left to right, top to bottom, or both. Where there are as many columns as rows, they also include the quarter turns and the flips along a diagonal. Each tower moves whole. The hands, the captures and the turn stay as they are, and colors are never swapped. On a board with holes, only the flips and turns that take every hole to a hole count, since any other changes how the position plays.

With `count_mirrors_once: true`:

- A position and its mirror images are one, both toward `max_positions` and in the solution's counts.
- The solution covers every position that play can reach, and the mirror images of those.
- An answer is about the position as you gave it, with all of its own moves in their usual order.

Judging and `forced_win` have no such option.

## Speed

A tower is a u64 with a bit for each piece's owner and a marker bit beyond the last, so white, black, black is `0b1_011`. A move is 16 bits, 8 of which are a drop mask from a table that's made at build time. A Game is a plain value of about 1 KB, an Undo is 56 bytes, and a list of moves takes 2 KB of the stack.

These are from bench/main.stet and bench/trial.stet, on one core of a recent x86-64 server:

| Work | Speed |
|-|-|
| Listing, making and unmaking moves, 5 by 5 | 110 million moves a second |
| The same, 8 by 8 with every tower 63 high | 30 million moves a second |
| Playing random games and unmaking them, 4 by 4 to 8 by 8 | 14 million plies a second |
| Searching 5 plies deep, in a 5 by 5 road game | 0.15 ms a position |
| The same, 7 plies deep | 2.5 ms a position |
| Searching 9 plies deep, 4 by 4 to the last move | 1 ms a position |

`make` doesn't look for a road. That's left until you ask for the winner or the moves, or make another move.

A search's time grows exponentially with its depth, even in a tiny game, and `forced_win` can't be stopped. Use `judge` where that matters. `winning_line` takes little longer than `forced_win`, and test/pace.sh checks that.

These are from a machine that's about half as fast, and test/large.sh checks the times loosely:

| Work | Speed |
|-|-|
| A step of judging, 2 by 2 to 8 by 8 | Usually 15 to 45 ns, and between 5 and 75 in every game tried |
| Judging 5 plies, in a 5 by 5 road game | Usually 2 to 10 ms, and 0.3 s for the slowest of 8,000 positions |
| Solving a 3 by 3 game of 924,506 positions and 10 million moves | 4 s and 103 MB |

Counting mirror images once leaves as few as an eighth of the positions on a square board, and a quarter on any other. A 3 by 3 road game of 3,841,544 positions takes 11 s and 405 MB. With the option it has 499,594, and takes 1.6 s and 55 MB.

Solving's memory follows the positions that it meets, and not its limit. It takes about 70 bytes for each on 3 by 3, and up to 700 on 8 by 8 with every tower 63 high. Once they've all been found, it also needs 4 bytes for each of their moves, until it returns. Its time follows the moves too, so a game with many to a position costs more: 832,244 positions with a tower of 63 on a 3 by 3 board with holes took 8 s and 184 MB. Positions are numbered in 32 bits, so it would panic at about 4.3 billion of them.

## What's proved

These hold on every board and under all rules, for a game that starts from `Game.new` or `Game.set_up`, and is changed by `make` and by unmaking its own latest move. proved.stet states SPEC.md's four rules on the real calls, and engine/proofs/ has the lemmas.

- **The totals.** Each player's pieces on the board, in hand and captured add up to the starting number. No tower is too tall or off the board, and the bitboards show who really tops each one.
- **The order.** A spread lifts the top of its tower, and leaves those pieces along its line in the order that they had, as many on each square as `drops()` says. A tower that's then too tall loses its bottom pieces, which are captured or returned as the rules say. No other square changes. A placement changes one square and one hand.
- **An exact undo.** Unmaking a move restores every tower and the rest of the position, however many moves are made and then unmade.
- **The list.** `moves()` gives every legal move and no other, in its fixed order, and none twice. `get`, `first`, `count` and `move_count` agree with that list.
- **Legal moves.** `make` and `refusal` accept just the legal moves, and a refused move changes nothing. Which reason they give is only tested.
- **The winner.** `winner()` is right, and a game has no moves once a goal is reached. A road is found just where a chain of a player's tops joins opposite sides.
- **Threats of a road.** To save time, the search has a quick test for whether a move threatens a road. As long as the player can't make a road at once, that test misses no threat.
- **The best move.** An answer's `best` is the best of the moves that it lists, going by their verdicts, and the first among equals. The answer has that move's verdict.
- **Judging's limits.** It reports no greater depth and no more steps than it was allowed. No move is called a draw, or a win or a loss beyond the depth that's reported. That it counts all its work, and stops just when the steps run out, is only tested.
- **Solving's limit.** Solving never holds more positions than its limit. That it succeeds whenever the game fits is only tested.
- **Other rules.** A solution refuses a game with other rules. That it covers just the right positions is only tested.
- **Positions are told apart.** Solving stores each position as a few bytes, called its key. Under the same rules, two positions have the same key just if they're the same position, or with `count_mirrors_once`, the same or mirror images. Looking up a key never finds a different one. That solving stores, finds and reads back its keys correctly is only tested.
- **No allocation.** `moves`, `move_count`, `make`, `unmake`, `winner` and `forced_win` never allocate, and nor does `judge`'s search, once the list for its answer is made. That's checked in this package's own native builds, and not again in your program.

None of that proves that a forced win or a verdict is right, or that an answer lists every legal move. Those are only tested.

The proofs are about calls that return, and it isn't proved that every call ends. A loop over the moves is proved never to panic, and so are `make` and `unmake`, except in the code that handles overflow. Searching, judging and solving have no such proof.

## What's only tested

- **The search's answers.** That a forced win holds, that none is missed, and which move and line are picked:
  - `stet test` compares it with trying every move, on random boards, limits and positions.
  - test/deep_wins.sh compares it to 9 plies with fourteen small games that are solved outright, which have about 4,000 wins of an even length. It also compares it with a plain search, to 9 plies on 3 by 3, 7 on 5 by 5 and 5 on 8 by 8. slow/deep_wins.sh does 20 times as much. Wins of four or more plies with an even length are rare in road games. It tries about 280, nearly all on boards of four or five squares.
  - A move that it skips as no win in three plies leaves the defender a safe reply, and one that it skips as no answer to a threat does lose.
- **The verdicts.** That they're right, to the ply, and that judging, solving and the forced win agree:
  - `stet test` compares judging with trying every move and with `forced_win`, and solving with a plain solver, on random games. It also stops judging at each step of two searches, and at random steps of others.
  - test/deep_verdicts.sh compares every verdict of the fourteen small games with the plain solver's, and judges a sample of their positions to 9 plies. It also compares judging with trying every move, to 7 plies on 3 by 3, 5 on 5 by 5 and 3 on 8 by 8. slow/deep_verdicts.sh does more.
  - test/large.sh solves games of up to 3,841,544 positions, and one with a win in 100,001. It checks that a step takes roughly as long on any board.
- **Counting mirror images once.** That mirror images play alike, so that the option changes no answer, and that the counts, the limit and what's covered are exact. `stet test` compares random games, with and without holes, with the plain solver and with flipped diagrams. test/deep_verdicts.sh compares the count and every verdict of the fourteen small games, and test/large.sh checks that the option saves time. Its memory was measured by hand.
- **Reading and writing.** That `Board.parse`, `Game.set_up`, `Move.spread` and `Move.parse` build the board, position or move that they were given, and that diagrams and names read back.
- **The rules as a whole.** The proofs could share a misreading of the rules, so random games are also compared with a plain model that keeps lists of pieces.

## What's checked at run time

Each Undo is checked against a 64-bit hash of the game so far. That catches a caller's mistake, such as an Undo that's out of turn or from another game, and no more. Two hashes can match by rare chance, and starts can be built on purpose to pass the check. One game then accepts the other's Undo, with no panic, and is no longer sound: it can gain or lose pieces, and nothing above covers it. tests/undos.tests has two such starts, which leave white with 97 pieces of 100. That games which start almost alike have different hashes is tested.

Indexes and sums that aren't proved safe are checked too. None of those is in the code that your program inlines to list, count, make or unmake moves, however many of those calls a function has and in whatever order, so `stet check` doesn't warn you about the package. test/importer.sh and test/openings.sh test that. `stet add` and `stet release` do count the checks in its other code, such as that for overflow, reading text and searching.
