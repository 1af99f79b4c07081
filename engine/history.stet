// The hash of a game's start and its moves, by which an Undo is checked.
part of game

// Whether `unmake` would accept this Undo. It compares 64-bit hashes, which catches a caller's
// mistake. Starts can be built to pass it with each other's Undos, and a game that unmakes one of
// those is no longer sound.
pub inline fn Game.is_latest(self, undo: Undo) -> Bool {
  @history == mix(undo.history, undo.move.code)
}

// Starts the history from the position and the rules that decide what a move does, so that another
// game's Undo is unlikely to match by accident.
fn Game.restart_history(edit self) {
  @history = mix_word(0, @rules.board.squares)
  @history = mix_word(@history, u64(@rules.height_limit))
  @history = mix_word(@history, u64(Int(@rules.overflow)))
  @history = mix_word(@history, u64(Int(@turn)))
  for stack in @towers { @history = mix_word(@history, stack.word) }
  for count in @hands { @history = mix_word(@history, count) }
  for count in @captives { @history = mix_word(@history, count) }
}

// Adds a move's code to a hash. The factor is 2^64 over the golden ratio. A product only carries a
// change upward, so one in a wider number's high bits could be canceled by the next number.
inline fn mix(hash: u64, code: u16) -> u64 {
  (hash.rotate_left(29) ^ u64(code)) *% 0x9e37_79b9_7f4a_7c15
}

// Adds a whole word to a hash, so that each of its bits can change any of the result's. This is
// SplitMix64's finalizer.
fn mix_word(hash: u64, word: u64) -> u64 {
  var mixed = hash ^ word
  mixed = (mixed ^ (mixed >> 30)) *% 0xbf58_476d_1ce4_e5b9
  mixed = (mixed ^ (mixed >> 27)) *% 0x94d0_49bb_1331_11eb
  mixed ^ (mixed >> 31)
}
