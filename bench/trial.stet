// A designer's trial of five variants: random games, every short sequence of moves, and searches
// for a forced win. The argument says how many rounds to run, each with new games.
//
// The answers go to standard output, and are the same on every run. The times go to the log.
import random
import towers { Board, Game, Player, Rules, Undo }
import /tests/random_games { random_move }
import ./walk { walk }

const games_per_round = 10_000
const max_game_plies = 200
const positions_to_walk = 20
const positions_to_search = 50

type Variant { title: Text, rules: Rules, walk_plies: Int, search_plies: u8 }

fn variants() -> List<Variant> {
  small_roads = Rules {
    board: Board.rectangle(5, 5),
    pieces: 21,
    carry_limit: 5,
    height_limit: 5,
    overflow: :returned,
    goal: :road,
  }

  roads = Rules {
    board: Board.rectangle(6, 6),
    pieces: 30,
    carry_limit: 6,
    height_limit: 8,
    overflow: :captured,
    goal: :road,
  }

  captures = Rules { ..roads, pieces: 18, carry_limit: 5, height_limit: 3, goal: :captures(6) }
  last_move = Rules {
    board: Board.rectangle(4, 4),
    pieces: 7,
    carry_limit: 4,
    height_limit: 4,
    overflow: :captured,
  }

  edge = ". . . . . . . .\n".repeat(3)
  ring = Board.parse(edge + ". . . # # . . .\n".repeat(2) + edge)
  large_roads = Rules { ..small_roads, board: ring, pieces: 50, carry_limit: 8, height_limit: 12 }
  [
    Variant { title: "5x5 roads", rules: small_roads, walk_plies: 4, search_plies: 7 },
    Variant { title: "6x6 roads", rules: roads, walk_plies: 3, search_plies: 5 },
    Variant { title: "6x6 captures", rules: captures, walk_plies: 3, search_plies: 5 },
    Variant { title: "4x4 last move", rules: last_move, walk_plies: 4, search_plies: 9 },
    Variant { title: "8x8 roads", rules: large_roads, walk_plies: 3, search_plies: 5 },
  ]
}

type Games { plies: Int = 0, wins: [Int; 2] = [0, 0], middles: List<Game> = [] }

// Plays random games and unmakes them, keeping the middle positions of the first few.
fn play_games(rules: Rules, edit rng: random.Rng) -> Games {
  var games = Games {}, game = Game.new(rules), undos = List<Undo>()
  for _ in 0..games_per_round {
    while undos.size < max_game_plies and game.winner() is none {
      undos.push(game.make(random_move(game, edit rng)))
    }

    games.plies += undos.size
    if game.winner() is some(winner) { games.wins[Int(winner)] += 1 }

    middle = undos.size / 2
    while undos.pop() is some(undo) {
      game.unmake(undo)
      if undos.size == middle and games.middles.size < positions_to_search {
        games.middles.push(game)
      }
    }
  }

  games
}

type Times { games: Duration = 0s, walks: Duration = 0s, searches: Duration = 0s }

Times is Shown {
  fn text(self) -> Text {
    "games {@games.ms()} ms, walks {@walks.ms()} ms, searches {@searches.ms()} ms"
  }
}

fn run_round(variant: Variant, edit rng: random.Rng, edit times: Times) {
  start = Clock.monotonic()
  var games = play_games(variant.rules, edit rng), made = 0
  played = Clock.monotonic()
  for edit game in games.middles[..positions_to_walk] {
    made += walk(edit game, variant.walk_plies)
  }

  walked = Clock.monotonic()
  wins = games.middles.filter_map(game => game.forced_win(variant.search_plies))

  times.games += played - start
  times.walks += walked - played
  times.searches += Clock.monotonic() - walked

  found = wins.map(win => "{win.move} in {win.plies}")
  Console.print("{variant.title}: {games.plies} plies, wins {games.wins}, {made} moves walked")
  Console.print("  forced wins: {found.join(", ")}")
}

fn main() {
  rounds = if Env.args() is [count] { count.to_int() else panic("that isn't a number") } else { 3 }
  var total = Times {}
  for variant in variants() {
    var rng = random.new(1), times = Times {}
    for _ in 0..rounds { run_round(variant, edit rng, edit times) }
    Log.line("{variant.title}: {times}")
    total.games += times.games
    total.walks += times.walks
    total.searches += times.searches
  }

  Log.line("in all: {total}")
}
