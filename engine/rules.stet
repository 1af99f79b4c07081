// What a designer chooses about a game.
import ./board { Board }
import ./drops { max_carry }
import ./tower { max_height }

pub type CarryLimit = Int where 1 <= it <= max_carry
pub type HeightLimit = Int where 1 <= it <= max_height

// What happens to the bottom pieces of a tower that grows past the height limit. They either leave
// the game, or go back to their owners' hands.
pub type Overflow = captured | returned

pub type CaptureTarget = Int where it >= 1

// A player who has no legal move always loses, and with `last_move` that's the only way to end. A
// road is a chain of a player's tops between opposite sides of the board. With `captures`, a player
// wins once the opponent has lost that many pieces, which never happens if overflow is returned.
pub type Goal = last_move | road | captures(CaptureTarget)

pub data Rules {
  board: Board,
  pieces: u32,  // Each player starts with this many.
  carry_limit: CarryLimit,
  height_limit: HeightLimit,
  overflow: Overflow,
  goal: Goal = :last_move,
}
