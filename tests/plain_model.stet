// The game as README.md words it, with a list for each tower. It shares only names and settings
// with the package, and calls none of its code.
import towers { Direction, Goal, Overflow, Player }

// A column and a row.
pub type Spot = (Int, Int)

pub type Action = place(Spot) | spread(Spot, Direction, List<Int>)

pub data Model {
  columns: Int,
  rows: Int,
  goal: Goal,
  carry_limit: Int,
  height_limit: Int,
  overflow: Overflow,
  stacks: Map<Spot, List<Player>>,  // Each is from the bottom up, and a hole has no entry.
  hands: Map<Player, Int>,
  captured: Map<Player, Int>,
  turn: Player,
}

fn other(player: Player) -> Player {
  if player == :white { :black } else { :white }
}

fn neighbor(spot: Spot, direction: Direction) -> Spot {
  (column, row) = spot
  match direction {
    :up => (column, row + 1)
    :right => (column + 1, row)
    :down => (column, row - 1)
    :left => (column - 1, row)
  }
}

// The ways to drop exactly `carried` pieces, on the squares beyond `spot`.
fn Model.ways_to_drop(self, spot: Spot, direction: Direction, carried: Int) -> List<List<Int>> {
  if carried == 0 { return [[]] }

  var ways = List<List<Int>>()
  next = neighbor(spot, direction)
  if not @stacks.has(next) { return ways }
  for first in 1..=carried {
    // allow(may-not-terminate): each call has fewer pieces to drop, and there are at most 8.
    for rest in @ways_to_drop(next, direction, carried - first) { ways.push([first] + rest) }
  }

  ways
}

pub fn Model.actions(self) -> List<Action> {
  var actions = List<Action>()
  if @has_goal(:white) or @has_goal(:black) { return actions }
  for spot, stack in @stacks {
    if stack.is_empty() and @hands[@turn] > 0 { actions.push(:place(spot)) }
    if stack.last() != @turn { continue }
    for direction in [Direction.up, :right, :down, :left] {
      for carried in 1..=min(stack.size, @carry_limit) {
        for drops in @ways_to_drop(spot, direction, carried) {
          actions.push(:spread(spot, direction, drops))
        }
      }
    }
  }

  actions
}

pub fn Model.after(self, action: Action) -> Model {
  var next = Model { ..self, turn: other(@turn) }
  match action {
    :place(spot) => {
      next.hands[@turn] -= 1
      next.stacks[spot].push(@turn)
    }
    :spread(from, direction, drops) => {
      var carried = next.stacks[from].split_off(@stacks[from].size - drops.sum()), spot = from
      for count in drops {
        spot = neighbor(spot, direction)
        for _ in 0..count { next.drop_piece(spot, carried.remove(0)) }
      }
    }
  }

  next
}

fn Model.drop_piece(edit self, spot: Spot, piece: Player) {
  @stacks[spot].push(piece)
  if @stacks[spot].size <= @height_limit { return }

  owner = @stacks[spot].remove(0)
  match @overflow {
    :captured => @captured[owner] += 1
    :returned => @hands[owner] += 1
  }
}

pub fn Model.winner(self) -> Player? {
  if @has_goal(other(@turn)) { return other(@turn) }
  if @has_goal(@turn) { return @turn }
  if @actions().is_empty() { other(@turn) } else { none }
}

pub fn Model.has_goal(self, player: Player) -> Bool {
  match @goal {
    :last_move => false
    :road => @spans(player, @columns, spot => spot.0) or @spans(player, @rows, spot => spot.1)
    :captures(target) => @captured[other(player)] >= target
  }
}

// Whether the player's tops lead from coordinate 0 to a different, last one.
fn Model.spans(self, player: Player, size: Int, coordinate: fn(Spot) -> Int) -> Bool {
  tops = @stacks.keys().filter(spot => @stacks[spot].last() == player)
  var found = tops.filter(spot => coordinate(spot) == 0), at = 0
  while at < found.size {
    for direction in Direction.all {
      next = neighbor(found[at], direction)
      if tops.has(next) and not found.has(next) { found.push(next) }
    }

    at += 1
  }

  size > 1 and found.any(spot => coordinate(spot) == size - 1)
}
