// Playing a win out shouldn't take much longer than finding it. Only an optimized build can show
// that, so test/pace.sh builds and runs this.
import random
import towers { Board, Game, Rules }
import /tests/helpers { time_of }
import /tests/random_games { GoalKind, random_play }

// How many times as long as `forced_win` that `winning_line` may take.
const slowest = 3

// Each of these games has a win within `max_plies`. Returns whether their lines were quick enough.
fn keeps_pace(title: Str, games: [Game], max_plies: u8) -> Bool {
  var finding = 0s, playing = 0s
  for game in games {
    finding += time_of(() => { _ = game.forced_win(max_plies) else panic("there's a win") })
    playing += time_of(() => { _ = game.winning_line(max_plies) else panic("there's a win") })
  }

  Console.print("{title}: found in {finding.ms()} ms, and played out in {playing.ms()} ms")
  playing <= finding * slowest
}

const roads = Rules {
  board: Board.rectangle(5, 5),
  pieces: 21,
  carry_limit: 5,
  height_limit: 5,
  overflow: :returned,
  goal: :road,
}

const long_win = """
  b    . w     b    .
  wbwb b wbwww wwbw .
  .    w bb    b    w
  .    . ww    .    .
  b    . .     b    .
  """

// Each setting is a goal, a board's side, and a depth at which a search takes milliseconds.
const settings = [(GoalKind.road, 4, u8(9)), (:road, 6, 7), (:last_move, 4, 11), (:captures, 5, 5)]

const games_per_setting = 20

// Returns positions from random games whose quickest win is just this long.
fn games_won_in(edit rng: random.Rng, kind: GoalKind, side: Int, plies: u8) -> List<Game> {
  var games = List<Game>()
  while games.size < games_per_setting {
    game = rng.choice(random_play(edit rng, side, side, kind).last_items(plies)) else continue
    if game.forced_win(plies)?.plies == plies { games.push(game) }
  }

  games
}

fn main() -> u8 {
  var rng = random.new(1)
  var is_quick = keeps_pace("A road in nine plies", [Game.set_up(roads, long_win, :black)], 9)
  for (kind, side, plies) in settings {
    games = games_won_in(edit rng, kind, side, plies)
    if not keeps_pace("{kind}, {side} by {side}, {plies} plies", games, plies) { is_quick = false }
  }

  if is_quick { 0 } else { 1 }
}
