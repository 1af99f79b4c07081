// Playing a win out shouldn't take much longer than finding it. Only an optimized build can show
// that, so test/pace.sh builds and runs this.
import towers { Board, Game, Rules }

// How many times as long as `forced_win` that `winning_line` may take.
const slowest = 4

// The best of a few runs, which a busy machine seldom spoils.
fn time_of(work: fn()) -> Duration {
  var best = 24h
  for _ in 0..3 {
    start = Clock.monotonic()
    work()
    best = min(best, Clock.monotonic() - start)
  }

  best
}

// Each of these games has a win within `max_plies`. Returns whether their lines were quick enough.
fn keeps_pace(title: Str, games: [Game], max_plies: u8) -> Bool {
  var finding = 0s, playing = 0s
  for game in games {
    finding += time_of(() => { _ = game.forced_win(max_plies) else panic("there's a win") })
    playing += time_of(() => { _ = game.winning_line(max_plies) else panic("there's a win") })
  }

  Console.print("{title}: found in {finding.ms()} ms, and played out in {playing.ms()} ms")
  playing <= finding * slowest
}

const roads = Rules {
  board: Board.rectangle(5, 5),
  pieces: 21,
  carry_limit: 5,
  height_limit: 5,
  overflow: :returned,
  goal: :road,
}

const long_win = """
  b    . w     b    .
  wbwb b wbwww wwbw .
  .    w bb    b    w
  .    . ww    .    .
  b    . .     b    .
  """

fn main() -> u8 {
  game = Game.set_up(roads, long_win, :black)
  if keeps_pace("A road in nine plies", [game], 9) { 0 } else { 1 }
}
