// What a spread does to the towers, a step at a time. Only the proofs use this, and making.stet and
// overflow.stet are proved to follow it. Step 1 is the first square that pieces are dropped on.
part proofs/spreading

import ./board { Square }
import ./move { Move, drops_are_left, drops_go_on }
import ./tower { Height, Player, Tower }

// The towers are those from before the move.
pub spec data Spread { towers: [Tower; 64], move: Move, height_limit: Height }

pub spec fn Spread.is_possible(self) -> Bool {
  opaque

  1 <= @move.distance() <= 7
    and @move.carried() <= @source().height()
    and 0 <= @move.square() + @move.distance() * @move.direction().step < 64
    and every stack in @towers { stack.height() <= @height_limit }
}

pub spec fn Spread.source(self) -> Tower { @towers[@move.square()] }

// The source with just the pieces that have been dropped after this many steps put back on it.
pub spec fn Spread.released(self, steps: Int) -> Tower {
  @source().below(@move.carried() - @move.dropped_by(steps))
}

// The pieces that are left on a step's square.
pub spec fn Spread.dropped(self, step: Int) -> Tower { @released(step).upper(@move.drop_at(step)) }

// The tower that they land on, and the parts of it that stay and that overflow.
pub spec fn Spread.base(self, step: Int) -> Tower { @towers[@move.square_at(step)] }

pub spec fn Spread.kept(self, step: Int) -> Tower {
  @base(step).upper(@height_limit - @move.drop_at(step))
}

pub spec fn Spread.spilled(self, step: Int) -> Tower {
  @base(step).below(@height_limit - @move.drop_at(step))
}

pub spec fn Spread.landed(self, step: Int) -> Tower { @kept(step).under(@dropped(step)) }

pub spec fn Spread.towers_after(self, steps: Int) -> [Tower] {
  claim result.size == 64

  if steps <= 0 { return @towers.with_item_at(@move.square(), @released(0)) }
  @towers_after(steps - 1).with_item_at(@move.square_at(steps), @landed(steps))
}

// How many of a player's pieces have overflowed after this many steps.
pub spec fn Spread.lost(self, steps: Int, player: Player) -> Int {
  if steps <= 0 { 0 } else { @lost(steps - 1, player) + @spilled(steps).count(player) }
}
