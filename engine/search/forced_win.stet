// Finding forced wins, by making and unmaking moves on one copy of the game.
//
// A move is only passed over where it's certain to fail, and nothing is looked up by a hash, so the
// answers are exact. The order in which moves are tried below the root only affects the time.
//
// Begin here to read the search. `can_force` is the attacker's turn and `can_last` the defender's,
// and each leads to the other. The rest of this folder is best read in this order:
// - trying.stet has `first_move`, the loop over a position's moves that all the others use.
// - win_at_once.stet and win_in_three.stet are the shortcuts for the last one and three plies.
// - threats.stet and outlook.stet narrow down the moves of a road game.
// - previews.stet tells those four what a spread would do.
// - line.stet and judging.stet put the search to its other uses, `winning_line` and `judge`.
part of game

// A ply is one move by either player. Against the best defense, the game lasts `plies` of them,
// counting `move`. That's even only if the defender is left with nothing but moves that lose at
// once.
pub data ForcedWin { move: Move, plies: u8 }

// Returns a quickest win that the player to move can force within `max_plies`, or none if there
// isn't one or the game is over. The time that it takes grows exponentially with the depth.
pub fn Game.forced_win(self, max_plies: u8) -> ForcedWin? {
  claim never allocates

  with Work = Unlimited {} {
    @quickest_win(max_plies) catch _ { work.has_no_limit() }
  }
}

fn Game.quickest_win(self, max_plies: u8) -> ForcedWin? {
  if max_plies == 0 or @winner() is not none { return none }
  var game = copy self, killers = starting_killers()
  if game.winning_move() is some(move) { return ForcedWin { move, plies: 1 } }

  // A win of an even length is rare, so it's only looked for once there's one that's a ply longer.
  for even in 2..=Int(max_plies) by 2 {
    plies = u8(min(even + 1, max_plies))
    move = game.first_forcing_move(plies, edit killers) else continue
    if plies > even and game.first_forcing_move(u8(even), edit killers) is some(quicker) {
      return ForcedWin { move: quicker, plies: u8(even) }
    }

    return ForcedWin { move, plies }
  }

  none
}

// The move that was last found to be good, for each number of plies left. Positions at one depth
// are much alike, so it's often good again.
type Killers = [Move; 256]

// A killer is only a guess at what to try first, and it's only made if `refusal` accepts it. So a1
// is safe to start with, even where it's taken or a hole. Another move would give the same
// verdicts, but in a different number of steps.
inline fn starting_killers() -> Killers { [Move.place(0); 256] }

// Whether the player to move can force a win within `plies`, in a game that isn't over.
fn Game.can_force(edit self, plies: u8, edit killers: Killers) -> Bool {
  require plies > 0

  if @winning_move() is not none { return true }
  if plies == 1 { return false }

  // Where there's a quick win, finding it first saves trying other moves to the full depth.
  if @first_quick_win(min(plies, 3), edit killers) is not none { return true }
  if plies <= 3 { return false }

  killer = killers[plies]
  if @refusal(killer) is none and @is_forcing(killer, plies, edit killers) { return true }
  killers[plies] = @first_forcing_move(plies, edit killers) else return false
  true
}

// Returns the first listed move that forces a win, given that none wins at once.
fn Game.first_forcing_move(edit self, plies: u8, edit killers: Killers) -> Move? {
  if plies <= 3 { return @first_quick_win(plies, edit killers) }
  @first_parry(@parries(), (edit game, move) => game.is_forcing(move, plies, edit killers))
}

// Whether a move that doesn't win at once leads to a win within `plies`, which count the move.
fn Game.is_forcing(edit self, move: Move, plies: u8, edit killers: Killers) -> Bool {
  require plies > 1

  undo = @try_move(move)
  is_forcing = @goal_winner() is none and not @can_last(plies - 1, edit killers)
  @unmake(undo)
  is_forcing
}

// Whether the player to move can avoid losing within `plies`, in a game that isn't over.
inline fn Game.can_last(edit self, plies: u8, edit killers: Killers) -> Bool {
  // A win at once costs less to look for than a deep search does, but more than a shallow one.
  is_deep = plies > 2
  if is_deep and @winning_move() is not none { return true }

  var parries = everywhere
  if @rules.goal is :road and plies > 1 {
    threat = @threat()
    if threat is none and not is_deep and can_wait(@sources(@turn), @placements(@turn)) {
      return true
    }

    parries = @parries_of(threat)
  }

  first = if plies >= plies_worth_ranking {
    @best_defense(parries) else return false
  } else {
    killers[plies]
  }

  if @refusal(first) is none
      and lands_on(first, parries)
      and @is_lasting(first, plies, edit killers) {
    return true
  }

  found = @first_parry(
    parries,
    (edit game, move) => move != first and game.is_lasting(move, plies, edit killers),
  )
  killers[plies] = found else return not is_deep and @winning_move() is not none
  true
}

fn Game.is_lasting(edit self, move: Move, plies: u8, edit killers: Killers) -> Bool {
  undo = @try_move(move)
  is_lasting = match @winner() {
    some(winner) => winner == undo.mover
    none if plies == 1 => true
    none if plies == 2 => @winning_move() is none
    // allow(may-not-terminate): each call has fewer plies, so there are at most 255.
    none => not @can_force(plies - 1, edit killers)
  }

  @unmake(undo)
  is_lasting
}

// Every reply to a defense has to be searched, so this deep it pays to weigh up each defense first.
const plies_worth_ranking = 6

// What a threat of the defender's is worth, in replies that the attacker doesn't have.
const threat_weight = 100

// Returns the defense that seems to leave the least to search, or none if each loses within two
// plies. No move may win at once.
fn Game.best_defense(edit self, parries: Squares) -> Move? {
  var best: Move? = none, best_score = Int.min_value()
  _ = @first_parry(parries, (edit game, move) => {
    if game.score_above(best_score, move) is some(score) { (best, best_score) = (move, score) }
    false
  })

  best
}

// Returns a defense's score, unless it's no higher than `floor` or loses within two plies.
fn Game.score_above(edit self, floor: Int, defense: Move) -> Int? {
  undo = @try_move(defense)
  @spend_on_towers()
  replies = @move_count()
  is_open = replies > 0
  var score = -replies
  if is_open and @rules.goal is :road and score + threat_weight > floor {
    score += threat_weight * Int(@threat() is not none)
  }

  is_better = is_open and score > floor and @winning_move() is none
  @unmake(undo)
  if is_better { score } else { none }
}
