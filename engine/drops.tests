fn drops_of(mask: DropMask) -> List<Int> {
  var drops = List<Int>()
  each_drop(mask, count => drops.push(count))
  drops
}

// Every list of at most `reach` positive numbers that add up to at most `lift`, even the empty one.
fn plain_drops(lift: Int, reach: Int) -> List<List<Int>> {
  var lists: List<List<Int>> = [[]]
  if reach == 0 { return lists }
  for first in 1..=lift {
    for rest in plain_drops(lift - first, reach - 1) { lists.push([first] + rest) }
  }

  lists
}

test "the table has each way to drop pieces once, for every lift and reach" {
  for lift in 0..=max_carry {
    for reach in 0..=max_distance {
      expected = plain_drops(lift, reach).filter(drops => not drops.is_empty())
      listed = List.filled_by(mask_count(lift, reach), index => drops_of(nth_mask(lift, index)))
      expect listed.sorted() == expected.sorted()
    }
  }
}

test "a block has the masks from where it starts, and one holds all of a small lift's" {
  for lift in 0..=max_carry {
    for start in 0..mask_count(lift, max_distance) by block_size {
      for k, code in block_of(lift, start, 0xab00) {
        expect code == 0xab00 + u16(nth_mask(lift, start + k))
      }
    }
  }

  expect mask_count(max_block_lift, max_distance) <= block_size
}

test "each mask stands for its own list of drops" {
  expect drops_of(0b10_1) == [1, 2]
  for mask in 1..256 { expect mask_of(drops_of(u8(mask))) == u8(mask) }
}

test mask_of {
  []                   => none
  [1, 0]               => none
  [-1]                 => none
  [4, 5]               => none
  [1, Int.max_value()] => none
}
