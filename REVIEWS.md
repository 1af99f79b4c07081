# Reviews

## 2027-01-09, of a317104

**No bug found.**

### What I tried
All of it was from a program that imports the package, which isn't committed.

- **Solving,** against a separate solver in C++ that keeps towers as strings. About 24,000 random games of up to 20,000 positions were solved with and without `count_mirrors_once`, at the exact limit and at one less. They had every goal, either turn, pieces already captured, and boards of up to 8 by 8 with holes, symmetric or not. The counts and 716,000 answers or refusals matched, move for move.
- **Judging, `forced_win` and `winning_line`,** against that program, on 310,000 positions to as many as 11 plies. Each was also judged with exactly its steps, and with half of them. Another 149,000 positions, with towers of up to 63, were judged and searched against a plain search, to as many as 12 plies. Nothing differed.
- **Times.** A step of judging took 3 to 28 ns in 733 games. The ticket's case 6 took 2.5 s and 53 MB with the option, and 12 s and 396 MB without.
- **The edges.** 0 and 4,294,967,295 pieces, a 1 by 1 board, limits of 0 and of the largest Int, and depth 255 in several tasks at once. All 32,512 moves of a full 8 by 8 board were named, read back, made and unmade.
- **Odd text** for moves, boards and diagrams, and README.md's three programs, which print what it says.

### Known gaps, for the owner to decide
README.md or NOTES.md names each of these, so none is counted as a bug.

1. **`forced_win` can't be stopped, even in a game that's quick to solve.** Take the empty 3 by 3 board with 3 pieces, carry 2, height 2, overflow captured and a goal of 2 captures. `solve` finds its win in 27 in 0.2 s. I stopped `forced_win(27)` and `winning_line(27)` after 4 minutes between them. On 2 by 2 with 2 pieces, carry 2, height 2, overflow returned and last move, `forced_win(31)` takes 8 s, and each 4 more plies take about ten times as long. `judge` has no limit either, unless it's given one.
2. **A goal that can't be reached gets no warning.** That 2 by 2 game with `:captures(1)` has 429 positions and 265 draws, just as it does with `:last_move`. A designer who forgets to change `overflow` gets verdicts on a game that they didn't mean.
3. **Solving's limit is on positions, and not memory.** A limit of a million took 674 MB before it failed, on 8 by 8 with every tower 63 high. A generous limit on a large game would run out of memory before it's refused.
4. **Two starts can be built to share a hash.** I chose two 63-high towers on 2 by 2 to cancel the hash of another two. After `a1+` in both games, one accepted the other's Undo with no panic, and white then had 97 of 100 pieces. It takes both built positions and a caller that mixes up its Undos.
5. **Mirror images on a board with holes,** which is the open question in NOTES.md. On `. . # .`, `w . # b` wins in 1 and its flip `b . # w` has already lost, so the solution is right to refuse the flip. I'd keep that rule.

## 2027-01-09, a second review, of 0c8c550

**One small bug, in what an importing program is told.** I found no wrong answer, panic or stall.

### The bug
**A program that calls `make` several times in one function gets an unproved guard from the package.**

- **Input.** Add the package to a new program, and run `stet check` on this:

  ```stet
  import games/towers { Board, Game, Move, Rules }

  fn main() {
    board = Board.rectangle(3, 3)
    var game = Game.new(Rules { board, pieces: 6, carry_limit: 3, height_limit: 3, overflow: :captured })
    _ = game.make(Move.parse("a1") else panic("move"))
    _ = game.make(Move.parse("b1") else panic("move"))
    _ = game.make(Move.parse("c1") else panic("move"))
    _ = game.make(Move.parse("a2") else panic("move"))
    _ = game.make(Move.parse("b2") else panic("move"))
    Console.print(game.diagram())
  }
  ```
- **The right answer.** No guard of the package's is left. README.md ends by saying that no unproved index or sum "is in the code that your program inlines to list, count, make or unmake moves, and test/importer.sh sees to that".
- **What it did.** It printed "1 unproved guard in `games/towers` could panic". With `-v`, that's "engine/tower.stet:97:26: warning: unproved: This arithmetic may overflow. This is in package `games/towers`. Its author needs to fix it." The release's report counts the guard too. My own test program got the same warning from one `make` in a longer function. test/importer.sh still passes.
- **The harm is small.** The program prints the right board, and releases even under `must only panic explicitly`. `stet prove --thorough` proves the guard, so it can't fail.

### What I tried
I looked where the first review hadn't, from programs that aren't committed.

- **Every position of five tiny boards,** reachable or not, with white to move: 13 million, under each goal and with 0 to 2 pieces in each hand. `judge` and `forced_win` matched a plain search, to 3 plies on 3 by 2, 5 on 3 by 3, and 7 or 8 on 2 by 2, 3 by 1 and 4 by 1.
- **Positions bred toward long wins with one solution,** where a bad shortcut would show: 182,000, on boards of up to 8 by 8 and to as many as 10 plies. Each move's verdict agreed with judging the position after it, and the best with `forced_win`.
- **Positions bred to be slow.** `winning_line` took at most about 4 times as long as `forced_win` in 13,000 wins, apart from those found in microseconds. A step of judging took at most 75 ns in 135,000 positions. Five plies of a 5 by 5 road game took at most 0.14 s in 183,000 positions from random play, including towers of up to 63 allowed.
- **Reasons for refusing a move.** For all 65,344 moves that can be built, in 2,983 positions, `make` and `refusal` agreed, and each reason was true.
- **Other builds.** Optimized, `--dev`, `--min`, `--no-avx512`, JavaScript and Wasm builds gave the same verdicts, steps, counts and random games from 1,953 positions, and each searched to depth 255. The package's tests pass as JavaScript and as Wasm, and `stet release` passes.
- **Using a solution.** Eight tasks shared one with mirror images counted once, and followed `best` in 16,000 games. Each ended with the winner and on the ply that it had said, or ran 200 plies if it was a draw.
- **Memory.** 1,000 solves, half of which failed at their limit, left the peak at 13 MB. In an importing program, where README.md says that allocation isn't checked, a heap log sampled nothing in 9,000 moves and searches.

I have nothing to add to the five gaps above.
