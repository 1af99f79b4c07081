// Three operations on words, in which the proofs describe every move, and what each does to a
// tower's pieces.
part of tower

// What's left under the top `count` pieces, which is nothing if there aren't that many.
internal spec fn Tower.below(self, count: Int) -> Tower {
  opaque

  if 0 <= count <= @height() { Tower { word: @word >> count } } else { Tower.empty() }
}

// The top `count` pieces, or the whole tower if there aren't that many.
internal spec fn Tower.upper(self, count: Int) -> Tower {
  opaque

  if 0 <= count <= @height() { of_owners(@word, count) } else { self }
}

// This tower with another put on it, if they fit in a word.
internal spec fn Tower.under(self, top: Tower) -> Tower {
  opaque

  count = top.height()
  of_word((@word <<% count) | (top.word & ((u64(1) << count) - 1))) else self
}

pub proof fn cutting(whole: Tower, count: Height) {
  require count <= whole.height()
  claim whole.below(count).word == whole.word >> count
  claim whole.upper(count) == of_owners(whole.word, count)
  claim whole.below(count).height() == whole.height() - count by bits
  claim whole.upper(count).height() == count by bits
  claim whole.below(count).under(whole.upper(count)) == whole by bits
}

pub proof fn cutting_too_many(whole: Tower, count: Int) {
  require count >= whole.height()
  claim whole.below(count) == Tower.empty() and whole.upper(count) == whole
}

pub proof fn cutting_twice(whole: Tower, first: Height, second: Height) {
  require first + second <= whole.height()
  claim whole.below(first).below(second) == whole.below(first + second)

  prove (whole.word >> first) >> second == whole.word >> (first + second) by bits
}

pub proof fn joining(lower: Tower, top: Tower) {
  require lower.height() + top.height() <= max_height
  claim lower.under(top).height() == lower.height() + top.height()
  claim lower.under(top).below(top.height()) == lower
  claim lower.under(top).upper(top.height()) == top

  room_for(lower, top.height(), max_height)
  shifted_word(lower.word, top.word, top.height())
  cutting_too_many(top, top.height())
  height_after_shift(lower.under(top), lower, top.height())
}

// What `with_pieces` builds.
pub proof fn joined_word(lower: Tower, owners: u64, count: Height) {
  require lower.height() + count <= max_height
  claim lower.under(of_owners(owners, count)).word
    == (lower.word <<% count) | (owners & ((u64(1) << count) - 1))

  prove of_owners(owners, count).height() == count by bits

  room_for(lower, count, max_height)
  prove of_owners(owners, count).word & ((u64(1) << count) - 1)
    == owners & ((u64(1) << count) - 1) by bits
}

// What `with_pieces_cut_to` builds.
pub proof fn cut_word(base: Tower, owners: u64, count: Height, limit: Height) {
  require count <= limit
  claim base.with_pieces_cut_to(owners, count, limit).word
    == (of_owners(base.word, limit - count).word <<% count)
      | (owners & ((u64(1) << count) - 1)) by bits
}

proof fn shifted_word(lower: u64, owners: u64, count: Height) {
  require lower <= u64.max_value() >> count

  spec whole = (lower <<% count) | (owners & ((u64(1) << count) - 1))
  claim whole >> count == lower by bits
  claim of_owners(whole, count).word == of_owners(owners, count).word by bits
}

pub proof fn room_for(lower: Tower, count: Height, limit: Height) {
  claim (lower.word <= (u64.max_value() >> (max_height - limit)) >> count)
    == (lower.height() + count <= limit) by bits
}

pub proof fn cutting_keeps_counts(whole: Tower, count: Height, player: Player) {
  require count <= whole.height()
  claim whole.count(player) == whole.below(count).count(player) + whole.upper(count).count(player)

  cutting(whole, count)
  ones_on_either_side(whole.word, count)
}

proof fn ones_on_either_side(word: u64, count: Height) {
  claim word.count_ones() + 1
    == (word >> count).count_ones() + of_owners(word, count).word.count_ones() by bits
}

pub proof fn joining_keeps_counts(lower: Tower, top: Tower, player: Player) {
  require lower.height() + top.height() <= max_height
  claim lower.under(top).count(player) == lower.count(player) + top.count(player)

  joining(lower, top)
  cutting_keeps_counts(lower.under(top), top.height(), player)
}

pub proof fn cutting_keeps_order(whole: Tower, count: Height) {
  require count <= whole.height()
  claim whole.below(count).pieces() == whole.pieces()[..whole.height() - count]
  claim whole.upper(count).pieces() == whole.pieces()[whole.height() - count..]

  cutting(whole, count)
}

pub proof fn joining_keeps_order(lower: Tower, top: Tower) {
  require lower.height() + top.height() <= max_height
  claim lower.under(top).pieces() == lower.pieces() + top.pieces()

  joining(lower, top)
}

pub proof fn count_is_of_pieces(stack: Tower, player: Player) {
  claim stack.count(player) == stack.pieces().count_of(player)
  decreases stack.height()

  if stack.height() > 0 {
    cutting(stack, 1)
    cutting_keeps_counts(stack, 1, player)
    cutting_keeps_order(stack, 1)
    count_is_of_pieces(stack.below(1), player)
    prove stack.upper(1).count(player) == Int(stack.top() == player)
    prove stack.pieces() == stack.below(1).pieces() + [stack.pieces()[stack.height() - 1]]
    count_of_last(stack.pieces(), player)
  }
}

pub proof fn two_pieces_count(stack: Tower, a: Height, b: Height, player: Player) {
  require stack.piece(a) == player, stack.piece(b) == player, a < b
  claim stack.count(player) >= 2

  cutting(stack, b)
  cutting_keeps_counts(stack, b, player)
  cutting_keeps_order(stack, b)
  count_is_of_pieces(stack.below(b), player)
  count_is_of_pieces(stack.upper(b), player)
  prove stack.below(b).pieces()[stack.height() - b - 1] == player
  prove stack.upper(b).pieces()[b - a - 1] == player
}

pub proof fn top_is_below(whole: Tower, count: Height) {
  require count <= whole.height()
  claim whole.below(count).top() == whole.piece(count)
  claim count == 0 or whole.upper(count).top() == whole.top()
}
