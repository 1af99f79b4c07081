type Pieces = List<Player> where it.size <= max_height

fn tower_of(pieces: [Player]) -> Tower {
  var tower = Tower.empty()
  for owner in pieces { tower = tower.with_piece(owner) }
  tower
}

test "the marker is beyond the bottom piece, and the top piece is bit 0" {
  expect Tower.parse(".")?.word == 0b1
  expect Tower.parse("wbb")?.word == 0b1_011
  expect Tower.parse("www")?.word == 0b1_000
}

test "a tower agrees with a list of its pieces" (pieces: Pieces) {
  tower = tower_of(pieces)
  expect tower.height() == pieces.size and tower.is_empty() == pieces.is_empty()
  expect tower.top() == pieces.last()
  expect Tower.parse("{tower}") == tower
  for player in Player.all {
    expect tower.count(player) == pieces.count(owner => owner == player)
  }

  for depth in -1..=pieces.size {
    expect tower.piece(depth) == pieces.get(pieces.size - 1 - depth)
  }

  for at in 0..=pieces.size {
    expect tower.split(pieces.size - at) == (tower_of(pieces[..at]), tower_of(pieces[at..]))
  }
}

test "a tower can fill its word" {
  text = each("w", "b").repeat(62) + "b"
  tower = Tower.parse(text) else panic("63 pieces fit")
  expect tower.height() == 63 and "{tower}" == text

  (lower, upper) = tower.split(each(0, 1, 62, 63))
  expect lower.with_top_of(upper, upper.height()) == tower
}

test "text that isn't a tower is refused" {
  expect Tower.parse(each("", "wx", "..", "W")) is none
  expect Tower.parse("w".repeat(64)) is none
}

test "a full tower takes pieces on top, and loses as many from the bottom" {
  full = Tower.parse("bw" + "b".repeat(61)) else panic("63 pieces fit")
  expect "{full.with_pieces_cut_to(0b01, 2, 63)}" == "b".repeat(61) + "wb"
  expect "{tower_of([:black, :white]).with_pieces_cut_to(0b1, 1, 2)}" == "wb"
}
