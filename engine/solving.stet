// Solving a game outright: finding every position that play can reach, and then working back from
// those where it's over.
part of game

pub data TooManyPositions { limit: Limit }

pub TooManyPositions is Shown {
  fn text(self) -> Text { "play can reach more positions than the limit of {@limit}" }
}

pub type NotCovered = other_rules | other_position

pub NotCovered is Shown {
  fn text(self) -> Text {
    match self {
      :other_rules => "the solution is for a game with other rules"
      :other_position => "play can't reach that position from the one that was solved"
    }
  }
}

pub type Solution {
  pub readonly rules: Rules,
  mirrors: List<Mirror>,  // Those whose images count once, and so share a key.
  positions: KeySet,
  verdicts: List<Verdict>,  // By the position's number, for its player to move.
  wins: [Int; 2],
}

// Gives a verdict to every position that legal moves can reach, counting this one and those where
// the game is over. It fails if there are more than `max_positions`. With `count_mirrors_once`, a
// position and its mirror images are one, and the solution covers them all.
pub fn Game.solve(self, max_positions: Limit, count_mirrors_once: Bool = false) -> Solution
    fails TooManyPositions {
  claim if succeeds { result.position_count() <= max_positions }
  claim if succeeds and not count_mirrors_once { result.mirrors.is_empty() }
  claim if succeeds and count_mirrors_once { mirror.are_mirrors_of(result.mirrors, @rules.board) }

  var game = copy self
  mirrors: List<Mirror> = if count_mirrors_once { mirror.mirrors_of(@rules.board) } else { [] }
  (positions, arrival_counts) = game.explore(mirrors, max_positions)
  verdicts = game.work_back(positions, game.arrivals(mirrors, positions, arrival_counts))

  var wins = [0, 0]
  for number, each in verdicts {
    game.load_key(positions.keys.key(number))
    if each.winner(game.turn) is some(winner) { wins[Int(winner)] += 1 }
  }

  Solution { rules: @rules, mirrors, positions, verdicts, wins }
}

pub fn Solution.position_count(self) -> Int { @positions.count() }

// Counts the positions in which the player has won, or can force a win.
pub fn Solution.win_count(self, player: Player) -> Int { @wins[Int(player)] }

pub fn Solution.draw_count(self) -> Int { @position_count() - @wins.sum() }

// Looks up the verdicts for a position, however it was played to or set up.
pub fn Solution.answer(self, game: Game) -> Answer fails NotCovered {
  claim if game.rules != @rules { fails }
  claim if succeeds and game.winner() is none { result.has_best() }

  if game.rules != @rules { fail NotCovered.other_rules }
  if @verdict_on(game) is none { fail NotCovered.other_position }

  var tried = copy game
  moves = game.moves().map(move => {
    undo = tried.make_legal(move)
    after = @verdict_on(tried) else panic("a solution covers wherever its moves lead")
    tried.unmake(undo)
    MoveVerdict { move, verdict: after.a_ply_earlier() }
  })

  answer_of(game.turn, game.winner(), moves)
}

fn Solution.verdict_on(self, game: Game) -> Verdict? {
  var key = List<u8>()
  game.write_key(@mirrors, edit key)
  @verdicts[try @positions.find(key)]
}

// Returns the positions that play can reach from here, and how many moves lead to each. This and
// the next two use the game to stand for one position after another.
fn Game.explore(edit self, mirrors: [Mirror], max_positions: Limit) -> (KeySet, List<Int>) {
  claim if succeeds { result.0.count() <= max_positions }

  var positions = KeySet(), start = List<u8>(), next = KeyList(), number = 0
  @write_key(mirrors, edit start)
  _ = hold(edit positions, start, max_positions)

  var arrival_counts: List<Int> = [0]
  while number < positions.count() {
    @list_next(mirrors, positions, number, edit next)
    for at in 0..next.count() {
      to = hold(edit positions, next.key(at), max_positions)
      if to == arrival_counts.size { arrival_counts.push(0) }
      arrival_counts[to] += 1
    }

    number += 1
  }

  (positions, arrival_counts)
}

// Returns a position's number, and adds it if it's new.
fn hold(edit positions: KeySet, key: [u8], max_positions: Limit) -> Number {
  proved require positions.count() <= max_positions
  claim positions.count() <= max_positions

  if positions.find(key) is some(number) { return number }
  if positions.count() >= max_positions { fail TooManyPositions { limit: max_positions } }
  positions.add(key)
}

// Lists the key of where each of a position's moves leads, ready to be looked up.
fn Game.list_next(
  edit self,
  mirrors: [Mirror],
  positions: KeySet,
  number: Int,
  edit next: KeyList,
) {
  @load_key(positions.keys.key(number))
  next.clear()
  for move in @moves() {
    undo = @make_legal(move)
    next.push((edit bytes) => @write_key(mirrors, edit bytes))
    @unmake(undo)
  }

  positions.prefetch(next)
}

// Each move, as the position that it's made in. Those that lead to position n are from bounds[n] to
// bounds[n + 1]. Moves that lead to images of one position each have an entry, as `work_back`
// counts them all.
type Arrivals { origins: List<Number>, bounds: List<Int> }

// Making every move a second time saves keeping them both ways round, which would double the
// largest list.
fn Game.arrivals(
  edit self,
  mirrors: [Mirror],
  positions: KeySet,
  take counts: List<Int>,
) -> Arrivals {
  // Each bound starts at the end of its run, and comes down as the run is filled.
  var bounds = counts, total = 0, next = KeyList()
  for edit bound in bounds {
    total += bound
    bound = total
  }

  bounds.push(total)
  var origins = List.filled(total, u32(0))
  for number in 0..positions.count() {
    @list_next(mirrors, positions, number, edit next)
    for at in 0..next.count() {
      edit bound = bounds[positions.find(next.key(at)) else panic("every position was found")]
      bound -= 1
      origins[bound] = u32(number)
    }
  }

  Arrivals { origins, bounds }
}

// Positions are settled in order of their plies. So the first winning move that's found is the
// quickest, and the last losing move is the longest. Those that are never settled are draws.
fn Game.work_back(edit self, positions: KeySet, arrivals: Arrivals) -> List<Verdict> {
  var verdicts = List.filled(positions.count(), Verdict.draw), settled = Deque<Number>()
  var unsettled_moves = List<u16>()
  for number in 0..positions.count() {
    @load_key(positions.keys.key(number))
    unsettled_moves.push(u16(@move_count()))
    if @winner() is some(winner) {
      verdicts[number] = verdict.at_end(@turn, winner)
      settled.push_back(u32(number))
    }
  }

  while settled.pop_front() is some(number) {
    earlier = verdicts[number].a_ply_earlier()
    for origin in arrivals.origins[arrivals.bounds[number]..arrivals.bounds[Int(number) + 1]] {
      edit left = unsettled_moves[origin]
      if left == 0 { continue }

      // One winning move settles a position, and its other moves then don't matter.
      left = if earlier is :win(_) { 0 } else { left - 1 }
      if left == 0 {
        verdicts[origin] = earlier
        settled.push_back(origin)
      }
    }
  }

  verdicts
}
