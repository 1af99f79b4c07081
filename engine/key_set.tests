test "keys are numbered in order, and found just if they were added" (keys: List<List<u8>>) {
  var set = KeySet(), model = List<List<u8>>(), all = KeyList()
  for key in keys {
    all.push((edit bytes) => bytes.extend(key))
    set.prefetch(all)
    expect set.find(key).map(number => Int(number)) == model.find(key)
    if model.has(key) { continue }
    expect set.add(key) == model.size
    model.push(key)
  }

  expect set.count() == model.size
  for number, key in model {
    expect set.keys.key(number) == key and set.find(key) == u32(number)
  }
}

test "a key isn't taken for another that has its slot and its tag" {
  var set = KeySet()
  _ = set.add("one")
  hash = hash_of("two")
  set.slots = List.filled(set.slots.size, Slot {})
  set.slots[set.slot_at(hash)] = Slot { tag: tag_of(hash), number: 0 }
  expect set.find("two") is none
  expect set.add("two") == 1 and set.find("two") == 1
}
