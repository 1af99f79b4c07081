#!/bin/sh
# A program that imports the package isn't told of unproved guards in it. The package's inline
# functions are checked as part of their callers, so only such a program can show this.
set -e
package=$PWD
folder=$(mktemp -d)
trap 'rm -rf "$folder"' EXIT
cd "$folder"
stet new . tool empty > /dev/null
stet add "$package" games/towers > /dev/null

# Each call has a function of its own, where nothing is known about its arguments.
cat > src/main.stet <<'PROGRAM'
import games/towers { Board, Game, Move, Moves, Rules, Undo }

fn make(edit game: Game, move: Move) -> Undo { game.make(move) }

fn unmake(edit game: Game, undo: Undo) {
  if game.is_latest(undo) { game.unmake(undo) }
}

fn pick(edit moves: Moves, n: Int) {
  Console.print("{moves.count()} {moves.get(n) == moves.first()} {moves.next() is none}")
}

fn describe(game: Game, move: Move, depth: Int) {
  stack = game.tower(move.square())
  Console.print("{game.move_count()} {game.winner() is none} {game.refusal(move) is none}")
  Console.print("{game.tops(game.turn)} {stack.count(game.turn)} {stack.piece(depth) is none}")
}

fn ask(game: Game, max_plies: u8, limit: towers.Limit) {
  Console.print("{game.judge(max_plies, limit).answer.verdict}")
  Console.print("{game.solve(limit).answer(game).verdict}")
  Console.print("{game.solve(limit, count_mirrors_once: true).answer(game).verdict}")
}

fn main() {
  board = Board.rectangle(3, 3)
  var game = Game.new(Rules { board, pieces: 6, carry_limit: 3, height_limit: 3, overflow: :captured })
  var moves = game.moves()
  pick(edit moves, 1)
  describe(game, Move.place(0), 0)
  ask(game, 3, 1000)
  undo = make(edit game, Move.place(0))
  unmake(edit game, undo)
}
PROGRAM

stet check -v > report 2>&1 || { cat report; exit 1; }
if grep 'deps/games.towers/.*unproved' report; then exit 1; fi
