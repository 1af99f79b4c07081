// A game in progress. It's one plain value with no heap memory, so it's cheap to copy.
//
// To learn how moves are played, begin with making.stet. For the search, begin with
// search/forced_win.stet, and for solving, with solving.stet. The lemmas are in proofs/.
//
// An inline function's guards are proved again in each caller, and a long one runs out of search.
// So whatever an importer inlines leaves its arithmetic and loops to plain functions, which are
// proved once, here. Those are kept small enough that the compiler still merges them into callers.
part diagram, history, legality, listing, making, outcome, overflow, soundness, unmaking
part keys, solving
part search/forced_win
part search/judging
part search/line
part search/outlook
part search/previews
part search/threats
part search/trying
part search/win_at_once
part search/win_in_three
part proofs/batching
part proofs/completeness
part proofs/gains
part proofs/keying
part proofs/making
part proofs/threatening
part proofs/unmaking

import ./board { Board, Direction, Ray, Reaches, Square, Squares }
import ./drops { DropMask, Lift, block_size }
import ./key_set { KeyList, KeySet, Number }
import ./mirror { Mirror }
import ./move { Move, drops_are_left, drops_go_on, ray_advances, with_mask }
import ./road { is_part }
import ./rules { CarryLimit, Rules }
import ./spread { Spread }
import ./tower { Height, Player, Tower }
import ./verdict { Answer, MoveVerdict, Verdict, answer_of }
import ./work { Budget, Limit, OutOfSteps, Unlimited, Work }

// The arrays of two have white's entry and then black's.
pub type Game {
  pub readonly rules: Rules,
  pub readonly turn: Player,
  towers: [Tower; 64],
  empty: Squares,
  white_tops: Squares,  // Black tops the board's other squares.
  hands: [u32; 2],
  captives: [u32; 2],
  sides: road.Sides,
  room: Room,

  // A move was taken back from here, so nobody has reached the goal. Otherwise that's worked out
  // when it's asked for, and a move that's only tried never pays for finding a road.
  is_known_open: Bool,
  history: u64,  // A hash of the start and the moves since, which an Undo has to match.
}

// Starts a game with an empty board, all the pieces in hand, and white to move.
pub fn Game.new(rules: Rules) -> Game {
  claim result.is_sound() and result.rules == rules and result.turn == :white
  claim every player in Player.all { result.in_hand(player) == rules.pieces }
  claim every square in 0..64 { result.tower(square).is_empty() }

  var game = Game {
    rules,
    turn: :white,
    towers: [Tower.empty(); 64],
    empty: rules.board.squares,
    white_tops: 0,
    hands: [rules.pieces; 2],
    captives: [0; 2],
    sides: road.sides_of(rules.board),
    room: room_under(rules),
    is_known_open: false,
    history: 0,
  }

  game.restart_history()
  game
}

// A square that isn't on the board has an empty tower.
pub inline fn Game.tower(self, square: Square) -> Tower { @towers[square] }

// Returns the squares where the player's piece is on top.
pub inline fn Game.tops(self, player: Player) -> Squares {
  @white_tops ^ ((@rules.board.squares ^ @empty) * u64(Int(player)))
}

pub inline fn Game.empty_squares(self) -> Squares { @empty }

pub inline fn Game.in_hand(self, player: Player) -> Int { @hands[Int(player)] }

// Returns how many of the player's own pieces have been captured.
pub inline fn Game.captured(self, player: Player) -> Int { @captives[Int(player)] }

// Counts the player's pieces in all the towers, buried or not.
pub fn Game.on_board(self, player: Player) -> Int { @towers.sum(each => each.count(player)) }

// Whether two games are alike in every way but the moves that led there.
pub fn Game.is_same_position(self, other: Game) -> Bool {
  self == Game { ..other, history: @history, is_known_open: @is_known_open }
}

// Changes a tower and its bit in both bitboards.
fn Game.set_tower(edit self, square: Square, stack: Tower) {
  claim if (old self).has_true_bitboards() and @rules.board.has(square) { @has_true_bitboards() }

  others = ~board.only(square)
  @towers[square] = stack
  @empty = (@empty & others) | (u64(Int(stack.is_empty())) << square)
  @white_tops = (@white_tops & others) | ((~stack.word & 1) << square)
}
