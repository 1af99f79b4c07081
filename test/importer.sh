#!/bin/sh
# A program that imports the package isn't told of unproved guards in it. The package's inline
# functions are checked as part of their callers, so only such a program can show this.
set -e
. test/shared/new_importer.sh

# Each call has a function of its own, where nothing is known about its arguments.
cat > src/main.stet <<'PROGRAM'
import games/towers { Board, Game, Move, Moves, Rules, Undo }

fn make(edit game: Game, move: Move) -> Undo { game.make(move) }

fn unmake(edit game: Game, undo: Undo) {
  if game.is_latest(undo) { game.unmake(undo) }
}

fn pick(edit moves: Moves, n: Int) {
  Console.print("{moves.count()} {moves.get(n) == moves.first()} {moves.next() is none}")
}

fn describe(game: Game, move: Move, depth: Int) {
  stack = game.tower(move.square())
  Console.print("{game.move_count()} {game.winner() is none} {game.refusal(move) is none}")
  Console.print("{game.tops(game.turn)} {stack.count(game.turn)} {stack.piece(depth) is none}")
}

fn ask(game: Game, max_plies: u8, limit: towers.Limit) {
  Console.print("{game.judge(max_plies, limit).answer.verdict}")
  Console.print("{game.solve(limit).answer(game).verdict}")
  Console.print("{game.solve(limit, count_mirrors_once: true).answer(game).verdict}")
}

fn main() {
  board = Board.rectangle(3, 3)
  var game = Game.new(Rules { board, pieces: 6, carry_limit: 3, height_limit: 3, overflow: :captured })
  var moves = game.moves()
  pick(edit moves, 1)
  describe(game, Move.place(0), 0)
  ask(game, 3, 1000)
  undo = make(edit game, Move.place(0))
  unmake(edit game, undo)
}
PROGRAM

check
if grep 'deps/games.towers/.*unproved' report; then exit 1; fi

# The search for a function's proofs has a limit, so a long enough caller keeps any inlined guard
# that needs a search. This one uses the search up, and then makes every call that could be inlined.
cat > src/main.stet <<PROGRAM
import games/towers { Board, Game, Move, Moves, Rules, Undo }

fn stir(edit word: u64) { word = word *% 77 }

inline fn tire_the_prover(edit word: u64) {
  stir(edit word)
  if word > 3 { word = word << (word.trailing_zeros() % 9) }
}

inline fn easy_to_prove(word: u64) -> u8 { u8(word.count_ones()) }

fn call_all(edit game: Game, edit moves: Moves, move: Move, undo: Undo, n: towers.Height) {
  var word = game.empty_squares()
$(yes '  tire_the_prover(edit word)' | head -n 20000)
  Console.print("{easy_to_prove(word)}")

  Console.print("{moves.count()} {moves.get(n) == moves.first()} {moves.next() is none}")
  Console.print("{game.move_count()} {game.winner() is none} {game.refusal(move) is none}")
  if game.is_latest(undo) { game.unmake(undo) }
  for listed in game.moves() {
    made = game.make(listed)
    game.unmake(made)
  }

  (square, player, board) = (move.square(), game.turn.opponent(), game.rules.board)
  Console.print("{game.tops(player)} {game.in_hand(player)} {game.captured(player)}")
  Console.print("{board.has(square)} {board.reach(square, move.direction())} {Move.place(n)}")
  Console.print("{move.is_placement()} {move.drop_mask()} {move.carried()} {move.distance()}")

  (stack, other) = (game.tower(square), game.tower(n))
  Console.print("{stack.height()} {stack.count(player)} {stack.top() == stack.piece(n)}")
  Console.print("{stack.is_empty()} {stack.has_at_least(n)} {stack.split(n)}")
  Console.print("{stack.with_top_of(other, n)} {other.with_piece(player)}")
  Console.print("{towers.Tower.empty()} {towers.Tower.single(player)}")
}

fn main() {
  board = Board.rectangle(3, 3)
  var game = Game.new(Rules { board, pieces: 6, carry_limit: 3, height_limit: 3, overflow: :captured })
  var moves = game.moves()
  undo = game.make(Move.place(0))
  call_all(edit game, edit moves, Move.place(1), undo, 0)
}
PROGRAM

types=$(sed -n 's/^pub type \([A-Za-z]*\) .*/\1/p' "$package/towers.stet" | paste -s -d '|' -)
inlined=$(cat "$package"/engine/*.stet "$package"/engine/*/*.stet |
  sed -En "s/^pub inline fn ($types)\.([a-z_]*).*/\2/p")
for name in $inlined; do
  grep -qF ".$name(" src/main.stet || { echo "call_all has to call $name"; exit 1; }
done

check
grep -q 'unproved.*u8(word.count_ones())' report || { echo "the search wasn't used up"; exit 1; }

# The report also notes a match on the goal, whose guard the prover knows to hold.
if grep '^deps/games.towers/' report | grep -v 'is known to hold'; then exit 1; fi
