// A position as a few bytes, from which it can be built again. A key is the whole position and not
// a hash, so two positions under the same rules never share one, except for mirror images that
// count once.
part of game

import leb128

// Appends the key of whichever comes first, of this position and its images in these mirrors. With
// all of a board's mirrors, that's the same key for each of the images.
fn Game.write_key(self, mirrors: [Mirror], edit out: List<u8>) {
  claim if mirrors.is_empty() { out == old out + @key() }
  claim if mirror.are_mirrors_of(mirrors, @rules.board) {
    any image: [Tower; 64] {
      @has_first_image(image) and out == old out + @key_with(image)
    }
  }

  first = mirror.first_mirror(@towers, @rules.board, mirrors)
  if first == :unchanged {
    prove if mirror.are_mirrors_of(mirrors, @rules.board) { @has_first_image(@towers) }
    @write_key_with(@towers, edit out)
  } else {
    @write_key_with(first.image(@towers, @rules.board), edit out)
  }
}

// Appends the turn, the hands, the captives and then the word of each of these towers on the board.
// They're varints, so a tower of up to six pieces takes one byte, whatever the height limit is.
fn Game.write_key_with(self, towers: [Tower; 64], edit out: List<u8>) {
  claim out == old out + @key_with(towers)

  leb128.put(edit out, u64(Int(@turn)))
  for count in @hands { leb128.put(edit out, count) }
  for count in @captives { leb128.put(edit out, count) }

  var squares = @rules.board.squares
  while board.pop_square(edit squares) is some(square) {
    // The towers that are left are the rest of the key.
    invariant out + towers_key(towers, squares) == old out + @key_with(towers)

    leb128.put(edit out, towers[square].word)
  }
}

// Changes to the position that wrote this key, which had the same rules.
fn Game.load_key(edit self, key: [u8]) {
  var at = 0
  @turn = Player.all[Int(next_number(key, edit at))]
  for edit count in @hands { count = u32(next_number(key, edit at)) }
  for edit count in @captives { count = u32(next_number(key, edit at)) }

  var squares = @rules.board.squares
  while board.pop_square(edit squares) is some(square) {
    @set_tower(square, tower.of_word(next_number(key, edit at)) else panic("a tower has a marker"))
  }

  @is_known_open = false
}

inline fn next_number(key: [u8], edit at: Int) -> u64 {
  leb128.read(key, edit at) else panic("a key has every part of its position")
}
