#!/bin/sh
# Programs that import the package and play through an opening, with a statement for each move.
# Each has to print the right answers, and checking it has to say nothing about the package.
set -e
. test/shared/new_importer.sh

# These print parts of a program's main. The Undo of the nth move is undo_n.
make_each() {
  after=$1
  shift
  made=0
  for move; do
    made=$((made + 1))
    echo "  undo_$made = game.make(Move.parse(\"$move\") else panic(\"that's a move\"))"
    echo "  $after"
  done
}

ignoring_undos() { sed 's/undo_[0-9]* =/_ =/'; }
draw() { echo '  Console.print(game.diagram().words().list().join(" "))'; }

unmake_all() {
  for n in $(seq "$made" -1 1); do echo "  game.unmake(undo_$n)"; done
  draw
}

# Takes a title, the rules, the rest of main, and the lines that it should print.
failed=0
try() {
  cat > src/main.stet <<PROGRAM
import games/towers { Board, Game, Move, Rules }

fn main() {
  var game = Game.new(Rules { $2 })
$3
}
PROGRAM
  title=$1
  shift 3
  check
  if grep 'games.towers' report; then echo "$title: it's warned of the package"; failed=1; fi

  stet build > report 2>&1 || { cat report; exit 1; }
  tmp/main > printed
  printf '%s\n' "$@" | diff - printed || { echo "$title: the answers are wrong"; failed=1; }
}

small='board: Board.rectangle(3, 3), pieces: 6, carry_limit: 3, height_limit: 3, overflow: :captured'
roads='board: Board.rectangle(5, 5), pieces: 21, carry_limit: 5, height_limit: 5, overflow: :returned'
empty_small='. . . . . . . . .'
count='Console.print("{game.move_count()}")'
describe='Console.print("{game.move_count()} {game.moves().count()}")
  Console.print("{game.winner() is none} {game.moves().get(0) is not none}")'

try 'five placements' "$small" "$(make_each '' a1 b1 c1 a2 b2 | ignoring_undos; draw)" \
  '. . . b w . w b w'

try 'two counts' "$small" "$(make_each "$count" a1 b1 | ignoring_undos)" 8 9

try 'every question' "$small" "$(make_each "$describe" a1 b1 c1 a2 b2; unmake_all)" \
  '8 8' 'true true' '9 9' 'true true' '9 9' 'true true' '9 9' 'true true' '10 10' 'true true' \
  "$empty_small"

try 'spreads' "$small" \
  "$(make_each '' a1 b1 c1 a2 b2 a2- 'c1<' '2a1>' b2- c3 3b1+12 'c3<'; draw; unmake_all)" \
  '. bwb . . w . . . .' "$empty_small"

try 'a road' "$roads, goal: :road" "$(make_each '' a1 a5 b1 b5 c1 c5 d1 d5 e1; draw; unmake_all)" \
  'b b b b . . . . . . . . . . . . . . . . w w w w w' \
  '. . . . . . . . . . . . . . . . . . . . . . . . .'

exit $failed
