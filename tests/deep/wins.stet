// Compares forced wins with the plain search and the plain solver. test/deep_wins.sh runs it.
import random
import towers { ForcedWin, Game }
import /tests/plain_search { plain_forced_win, plain_winning_line }
import /tests/plain_solver
import /tests/random_games { GoalKind, random_play }
import ./comparing { Tally, deepest, effort_asked_for, max_effort, show, small_games }

// A win is also found with no ply to spare, and isn't found with one too few.
fn compare(edit tally: Tally, game: Game, max_plies: u8, expected: ForcedWin?) {
  check_search(game, max_plies, expected)
  if expected is some(win) {
    check_search(game, win.plies, win)
    check_search(game, win.plies - 1, none)
  }

  tally.add(expected?.plies else 0)
}

fn compare_with_plain(edit tally: Tally, game: Game, max_plies: u8) {
  win = plain_forced_win(game, max_plies)
  compare(edit tally, game, max_plies, win)
  if win is none { return }

  line = game.winning_line(max_plies) else []
  expected = plain_winning_line(game, max_plies) else panic("it found a win")
  if line != expected {
    show(game)
    panic("within {max_plies} plies the line was {line}, and not {expected}")
  }
}

fn check_search(game: Game, max_plies: u8, expected: ForcedWin?) {
  found = game.forced_win(max_plies)
  if found != expected {
    show(game)
    panic("a search of {max_plies} plies gave {describe(found)}, and not {describe(expected)}")
  }
}

fn describe(win: ForcedWin?) -> Text {
  if win is some(found) { "{found.move} in {found.plies}" } else { "no win" }
}

fn compare_solved_games(effort: Int) {
  var roads = Tally {}, others = Tally {}
  for start in small_games() {
    edit tally = if start.rules.goal is :road { roads } else { others }
    for index, (game, win) in plain_solver.solve(start, deepest) {
      // Wins of an even length are rare, so none of those is passed over.
      is_even = win is some(found) and found.plies % 2 == 0
      if is_even or index % max_effort < effort { compare(edit tally, game, deepest, win) }
    }
  }

  roads.report("Solved road games", [1, 2, 3, 4, 5, 6, 7, 9], 50)
  others.report("Other solved games", [1, 2, 3, 4, 5, 6, 7, 8, 9], 200)
}

// Each setting is a board's columns and rows, a depth, and how many games the plain search can
// manage there for a unit of effort.
const deep_settings = [
  (3, 3, u8(9), 150),
  (4, 4, 7, 200),
  (6, 3, 7, 200),
  (5, 5, 7, 80),
  (6, 6, 5, 400),
  (8, 8, 5, 100),
  (8, 8, 3, 4000),
]

fn compare_deep_searches(edit rng: random.Rng, effort: Int) {
  for (columns, rows, max_plies, games) in deep_settings {
    var tally = Tally {}
    for kind in GoalKind.all {
      for _ in 0..games * effort {
        positions = random_play(edit rng, columns, rows, kind)
        game = rng.choice(positions.last_items(max_plies + 1)) else continue
        compare_with_plain(edit tally, game, max_plies)
      }
    }

    tally.report("{columns} by {rows}, to {max_plies} plies", [Int(max_plies)], 3)
  }
}

// Whether the player to move has only moves that lose at once, which is how an even win ends.
fn is_trapped(game: Game) -> Bool {
  var tried = copy game
  game.moves().all(move => {
    undo = tried.make(move) catch _ { panic("{move} was listed") }
    has_lost = tried.winner() == game.turn.opponent()
    tried.unmake(undo)
    has_lost
  })
}

const even_plies = 6

// Plays on until a player is trapped, and searches from the other player's turns before that.
fn compare_even_wins(edit rng: random.Rng, kind: GoalKind, effort: Int) {
  var tally = Tally {}
  for _ in 0..500_000 * effort {
    positions = random_play(edit rng, 2 + rng.below(4), 2 + rng.below(3), kind)
    if positions.last() is some(last) and is_trapped(last) {
      for back in 2..=min(even_plies, positions.size) by 2 {
        game = positions[positions.size - back]
        compare_with_plain(edit tally, game, even_plies)
      }
    }
  }

  tally.report("Before a trap, {kind}", [2], 20)
}

fn main() {
  effort = effort_asked_for()
  var rng = random.new(1)
  compare_solved_games(effort)
  compare_deep_searches(edit rng, effort)
  for kind in [GoalKind.road, :captures] { compare_even_wins(edit rng, kind, effort) }
}
