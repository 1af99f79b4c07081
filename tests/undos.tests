// The check on an Undo. It's only told from another game's by a hash, and no claim covers that.
import random
import towers { Board, Game, HeightLimit, Move, Overflow, Player, Rules, Undo }
import ./helpers { counts, play, row_rules, rules_of, sketch }

test "an Undo only fits the position that its move led to" {
  var game = Game.new(row_rules(3)), other = Game.new(Rules { ..row_rules(3), pieces: 9 })
  first = play(edit game, "a1")
  second = play(edit game, "b1")
  foreign = play(edit other, "a1")
  expect game.is_latest(second) and not game.is_latest(first)

  game.unmake(second)
  expect game.is_latest(first) and not game.is_latest(second) and not game.is_latest(foreign)
}

test "an Undo fits a copy or a replay of its game, but not the same position reached another way" {
  rules = rules_of(Board.rectangle(3, 1), 2, 1, 1, :captured, :last_move)
  var game = Game.new(rules), replayed = Game.new(rules)
  for name in ["a1", "b1"] { _ = play(edit game, name) }
  undo = play(edit game, "a1>")
  for name in ["a1", "b1", "a1>"] { _ = play(edit replayed, name) }

  var other = each(copy game, copy replayed)
  other.unmake(undo)
  expect sketch(other) == "w b ." and other.turn == :white
  expect counts(other, :white) == (1, 1, 0) and counts(other, :black) == (1, 1, 0)
  expect sketch(game) == ". w ."

  var shortcut = Game.set_up(rules, "w b .")
  _ = play(edit shortcut, "a1>")
  expect shortcut.is_same_position(game) and not shortcut.is_latest(undo)
}

test "an Undo doesn't fit a game whose overflow went elsewhere" {
  rules = Rules { ..row_rules(3), height_limit: 1 }
  var game = Game.set_up(rules, "w b .")
  var other = Game.set_up(Rules { ..rules, overflow: :returned }, "w b .")
  _ = play(edit game, "a1>")
  expect not game.is_latest(play(edit other, "a1>"))
}

// The hole's bit and the height limit's lowest once canceled out in the hash of the start.
test "an Undo doesn't fit a game with another board and height limit" {
  rules = Rules { ..row_rules(5), board: Board.rectangle(5, 5) }
  holed = Board.parse(". . . # .\n" + ". . . . .\n".repeat(4))
  var game = Game.new(rules), other = Game.new(Rules { ..rules, board: holed, height_limit: 5 })
  _ = play(edit game, "a1")
  expect not game.is_latest(play(edit other, "a1"))
}

test "an Undo doesn't fit a game in which two buried pieces have changed places" {
  rules = Rules { ..row_rules(3), pieces: 100, height_limit: 63 }
  var game = Game.set_up(rules, ". b{"w".repeat(62)} {"w".repeat(28)}")
  var other = Game.set_up(rules, ". {"w".repeat(63)} b{"w".repeat(27)}")
  _ = play(edit game, "b1<")
  expect not game.is_latest(play(edit other, "b1<"))
}

// The cells of an 8 by 8 diagram are by square. The first is always empty, to place a piece on.
data Start {
  cells: List<Text>,
  height_limit: HeightLimit = 63,
  pieces: u32 = 200,
  overflow: Overflow = :captured,
  turn: Player = :white,
  captured: [u32; 2] = [0, 0],
}

fn diagram_of(cells: [Text]) -> Text {
  cells.chunks(8).map(row => row.join(" ")).reversed().join("\n")
}

fn Start.game(self) -> Game {
  rules = Rules {
    board: Board.parse(diagram_of(@cells.map(cell => if cell == "#" { "#" } else { "." }))),
    pieces: @pieces,
    carry_limit: 8,
    height_limit: @height_limit,
    overflow: @overflow,
  }

  Game.set_up(rules, diagram_of(@cells), @turn, @captured)
}

// It has three towers on squares that follow each other. Half of all towers fill their words.
fn random_start(edit rng: random.Rng) -> Start {
  var cells = List<Text>.filled(64, ".")
  first = 1 + rng.below(61)
  for square in first..first + 3 {
    height = min(63, 1 + rng.below(126))
    cells[square] = List.filled_by(height, _ => ["w", "b"][rng.below(2)]).join("")
  }

  Start { cells }
}

// The cells that differ from this one by a hole, a new piece, or the owner of one piece.
fn cells_near(cell: Str) -> List<Text> {
  if cell == "." { return ["#", "w", "b"] }
  List.filled_by(cell.size, at => {
    "{cell[..at]}{if cell[at] == 'w' { "b" } else { "w" }}{cell[at + 1..]}"
  })
}

// Returns this start, and those that differ from it in one way.
fn Start.with_neighbors(self) -> List<Start> {
  var starts: List<Start> = [
    self,
    Start { ..self, pieces: @pieces + 1 },
    Start { ..self, overflow: :returned },
    Start { ..self, turn: :black },
    Start { ..self, captured: [1, 0] },
    Start { ..self, captured: [0, 1] },
  ]

  tallest = @cells.map(cell => cell.size).max() else panic("there are 64 cells")
  for height_limit in tallest..63 { starts.push(Start { ..self, height_limit }) }
  for square in 1..64 {
    for cell in cells_near(@cells[square]) {
      var changed = copy self
      changed.cells[square] = cell
      starts.push(changed)
    }
  }

  starts
}

// A weak hash shows where two games are almost alike, so this compares each small change to a start
// with every other.
test "an Undo fits its own game, and none that started a little differently" (seed: u64) {
  set_time_limit(120s)
  var rng = random.new(seed)
  var games = random_start(edit rng).with_neighbors().map(start => start.game())
  var undos = List<Undo>()
  for edit game in games { undos.push(game.make(Move.place(0))) }
  for game in games { expect undos.count(undo => game.is_latest(undo)) == 1 }
}

// This is the limit that README.md gives. The second pair of towers was built to cancel the
// first's.
test "starts that were built to share a hash take each other's Undos" {
  rules = rules_of(Board.rectangle(2, 2), 100, 1, 63, :captured, :last_move)
  stacks = [
    "wwwbbbbwwwbwbbbbbbbwbwbbbwwwbwwwbwwwwwbwbwwbbwwwwbbwbwwwwbbbbww",
    "bbwwwwbwbbwwbbbwwbbwbbbbwbwwwbwwbbbbbbwbbwbwbwwbbwbwbwbwbbbbwbw",
    "wbbbbwwwbbbwwbwbwwwbwwwwwbbwwwwwbbbwwbbwwwbwwwbbbwbbwwwbwbwwwbw",
    "bwbwbbbbwbbbbwwwwwbwbbbwbwbbwbbwbbbbbbbbbwwbbbbwwbbwbwwwwwbwbbb",
  ]

  var first = Game.set_up(rules, ". .\n{stacks[0]} {stacks[1]}")
  var second = Game.set_up(rules, ". .\n{stacks[2]} {stacks[3]}")
  undo = play(edit first, "a1+")
  _ = play(edit second, "a1+")
  second.unmake(undo)
  expect second.on_board(:white) + second.in_hand(:white) + second.captured(:white) == 97
}
