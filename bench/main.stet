// Times the engine on a few kinds of game. The counts that it prints are the same on every run.
import random
import towers { Board, Game, Rules }
import /tests/helpers { rules_of }
import /tests/random_games { play_on }
import ./walk { walk }

const positions_per_search = 200

// Plays random moves, and stops short of any that would end the game.
fn middle_game(rules: Rules, plies: Int, edit rng: random.Rng) -> Game {
  var game = Game.new(rules)
  for _ in 0..plies { play_on(edit game, edit rng) }
  game
}

fn time_walk(title: Str, position: Game, depth: Int) {
  var game = copy position
  start = Clock.monotonic()
  made = walk(edit game, depth)
  seconds = (Clock.monotonic() - start).float_seconds()
  rate = (F64(made) / seconds / 1e6).to_fixed(0)
  Console.print("{title}: {made.with_commas()} moves made and unmade, {rate} million a second")
}

fn time_search(title: Str, rules: Rules, opening_plies: Int, max_plies: u8) {
  var rng = random.new(1)
  games = List.filled_by(positions_per_search, _ => middle_game(rules, opening_plies, edit rng))
  start = Clock.monotonic()
  wins = games.filter_map(game => game.forced_win(max_plies))
  mean = (Clock.monotonic() - start).float_seconds() * 1000.0 / F64(games.size)
  found = "{wins.size} wins of {wins.sum(win => Int(win.plies))} plies in all"
  Console.print("{title}, {max_plies} plies deep: {found}, {mean.to_fixed(2)} ms a position")
}

fn main() {
  roads = rules_of(Board.rectangle(5, 5), 21, 5, 5, :returned, :road)
  captures = rules_of(Board.rectangle(4, 4), 14, 4, 4, :captured, :captures(4))
  last_move = rules_of(Board.rectangle(4, 4), 7, 4, 4, :captured, :last_move)
  largest = rules_of(Board.rectangle(8, 8), 64 * 63, 8, 63, :captured, :last_move)
  full_row = "{"wb".repeat(31)}w {"bw".repeat(31)}b ".repeat(4)

  var rng = random.new(1)
  time_walk("5x5 roads, from the start", Game.new(roads), 5)
  time_walk("5x5 roads, in the middle", middle_game(roads, 60, edit rng), 4)
  time_walk("8x8, every tower 63 high", Game.set_up(largest, "{full_row}\n".repeat(8)), 2)

  time_search("5x5 roads", roads, 40, 5)
  time_search("4x4 captures", captures, 40, 5)
  time_search("4x4 last move", last_move, 40, 7)
}
