// What a designer chooses about a game.
import ./board { Board }
import ./drops { max_carry }
import ./tower { max_height }

pub type CarryLimit = Int where 1 <= it <= max_carry
pub type HeightLimit = Int where 1 <= it <= max_height

// What happens to the bottom pieces of a tower that grows past the height limit. They either leave
// the game, or go back to their owners' hands.
pub type Overflow = captured | returned

pub data Rules {
  board: Board,
  pieces: u32,  // Each player starts with this many.
  carry_limit: CarryLimit,
  height_limit: HeightLimit,
  overflow: Overflow,
}
