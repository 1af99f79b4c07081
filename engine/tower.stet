// A stack of pieces, held in one word.
//
// Each piece is a bit that names its owner, with the top piece in bit 0. A marker bit sits just
// beyond the bottom piece, so the word also says how tall the tower is. From the bottom up, white,
// black, black is 0b1_011, and a tower with no pieces is 0b1.
part proofs/stacking

pub const max_height = 63

pub type Height = Int where 0 <= it <= max_height

pub type Player = white | black

pub inline fn Player.opponent(self) -> Player {
  if self == :white { :black } else { :white }
}

pub type Tower { pub readonly word: u64 } where word != 0

pub Tower is Equal

pub inline fn Tower.empty() -> Tower { Tower { word: 1 } }

pub inline fn Tower.single(owner: Player) -> Tower { Tower { word: 0b10 | u64(Int(owner)) } }

pub inline fn of_word(word: u64) -> Tower? {
  if word == 0 { none } else { Tower { word } }
}

// The tower whose pieces are the lowest `count` bits of `owners`.
pub fn of_owners(owners: u64, count: Height) -> Tower {
  marker = u64(1) << count
  Tower { word: marker | (owners & (marker - 1)) }
}

pub fn Tower.height(self) -> Height {
  claim @word >> result == 1

  63 - @word.leading_zeros()
}

pub inline fn Tower.is_empty(self) -> Bool { @word == 1 }

pub inline fn Tower.top(self) -> Player? { @piece(0) }

// Returns the owner of the piece that has `depth` pieces above it, if there is one.
pub inline fn Tower.piece(self, depth: Int) -> Player? {
  if depth < 0 or depth >= @height() { return none }
  if (@word >> depth) & 1 == 0 { :white } else { :black }
}

// The owners of the pieces, from the bottom up.
pub spec fn Tower.pieces(self) -> [Player] {
  opaque

  claim result.size == @height()
  claim every at in 0..@height() { result[at] == @piece(@height() - 1 - at) }

  range_list(0, @height()).map(at => @piece(@height() - 1 - at) else :white)
}

// Returns how many of the pieces are the player's, buried or not.
pub fn Tower.count(self, player: Player) -> Int {
  black = @word.count_ones() - 1
  if player == :black { black } else { @height() - black }
}

// This takes one shift, and doesn't count the pieces.
pub inline fn Tower.has_at_least(self, count: Height) -> Bool {
  claim result == (@height() >= count)

  @word >> count != 0
}

// Cuts the tower in two, and returns what's left below and then the top `count` pieces.
pub inline fn Tower.split(self, count: Height) -> (Tower, Tower) {
  require @has_at_least(count)
  claim is_stacked(self, result.0, result.1, count) by bits
  claim result.1.height() == count

  (Tower { word: @word >> count }, of_owners(@word, count))
}

// Returns this tower with the top `count` pieces of `source` put on it.
pub fn Tower.with_top_of(self, source: Tower, count: Height) -> Tower {
  require source.has_at_least(count), @word <= u64.max_value() >> count
  claim is_stacked(result, self, source, count)

  @with_pieces(source.word, count)
}

// Returns this tower with the lowest `count` bits of `owners` put on it as pieces.
internal inline fn Tower.with_pieces(self, owners: u64, count: Height) -> Tower {
  proved require @word <= u64.max_value() >> count
  claim is_stacked(result, self, of_owners(owners, count), count)

  whole = Tower { word: (@word << count) | (owners & ((u64(1) << count) - 1)) }
  proof height_after_shift(whole, self, count)
  whole
}

// Like `with_pieces`, where that would make a tower of at least `height`. Any pieces below the top
// `height` fall out of the word.
internal inline fn Tower.with_pieces_cut_to(
  self,
  owners: u64,
  count: Height,
  height: Height,
) -> Tower {
  claim result.height() == height and every depth in 0..64 {
    depth >= height
      or owner_bit(result, depth)
        == if depth < count { (owners >> depth) & 1 == 1 } else { owner_bit(self, depth - count) }
  } by bits

  of_owners((@word <<% count) | (owners & ((u64(1) << count) - 1)), height)
}

// Returns `lower` with all of this tower put on it, which has to fit in the word.
internal inline fn Tower.on_top_of(self, lower: Tower) -> Tower {
  require lower.word <= u64.max_value() >> @height()
  claim result == lower.under(self)

  lower.with_pieces(@word, @height())
}

pub fn Tower.with_piece(self, owner: Player) -> Tower {
  require @word <= u64.max_value() >> 1  // The word has room for one more.

  @with_top_of(Tower.single(owner), 1)
}

proof fn height_after_shift(whole: Tower, lower: Tower, count: Height) {
  require whole.word >> count == lower.word
  claim whole.height() == lower.height() + count by bits
}

// Whether `whole` is all of `lower` and then the top `count` pieces of `upper`, each in its order.
spec fn is_stacked(whole: Tower, lower: Tower, upper: Tower, count: Int) -> Bool {
  whole.height() == lower.height() + count and every depth in 0..64 {
    owner_bit(whole, depth)
      == if depth < count { owner_bit(upper, depth) } else { owner_bit(lower, depth - count) }
  }
}

spec fn owner_bit(tower: Tower, depth: Int) -> Bool {
  0 <= depth < 64 and (tower.word >> depth) & 1 == 1
}

// Reads a tower from the bottom up, with w and b for the pieces, or "." for an empty one. Returns
// none for any other text, or for more pieces than a word can hold.
pub fn Tower.parse(text: Str) -> Tower? {
  if text == "." { return Tower.empty() }
  if text.is_empty() or text.size > max_height { return none }

  var tower = Tower.empty()
  for letter in text.bytes {
    owner: Player = match letter {
      'w' => :white
      'b' => :black
      else => return none
    }

    tower = tower.with_piece(owner)
  }

  tower
}

pub Tower is Shown {
  fn text(self) -> Text {
    if @is_empty() { return "." }

    var letters = ""
    for depth in reverse 0..@height() {
      letters.push(if @piece(depth) == :white { 'w' } else { 'b' })
    }

    letters
  }
}
