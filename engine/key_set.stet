// Strings of bytes, numbered from 0 in the order that they're added.
//
// A large Set waits for memory several times in each lookup. This can fetch for many lookups at
// once, which makes solving between two and three times as fast.
import xxh

pub type Number = u32

// Keys laid end to end. Number n runs from bounds[n] to bounds[n + 1].
pub type KeyList { bytes: List<u8>, bounds: List<Size> } where bounds.size >= 1

pub fn KeyList.new() -> KeyList { KeyList { bytes: [], bounds: [0] } }

pub inline fn KeyList.count(self) -> Size { @bounds.size - 1 }

pub inline fn KeyList.key(self, number: Int) -> [u8] {
  @bytes[@bounds[number]..@bounds[number + 1]]
}

// Adds the key that `write` appends.
pub inline fn KeyList.push(edit self, write: fn(edit List<u8>)) {
  write(edit @bytes)
  @bounds.push(@bytes.size)
}

pub fn KeyList.clear(edit self) {
  @bytes.clear()
  @bounds.truncate(1)
}

// A hash only says where to look. A key is found by comparing all of its bytes.
pub type KeySet {
  pub readonly keys: KeyList,
  slots: List<Slot>,  // There's a power of two of these, and at least half are free.
}

// The tag is part of the key's hash, or 0 in a free slot.
type Slot { tag: u32 = 0, number: Number = 0 }

pub fn KeySet.new() -> KeySet { KeySet { keys: KeyList(), slots: List.filled(16, Slot {}) } }

pub inline fn KeySet.count(self) -> Size { @keys.count() }

pub fn KeySet.find(self, key: [u8]) -> Number? {
  claim if result is some(number) { @keys.key(number) == key }

  @first_candidate(hash_of(key), number => @keys.key(number) == key)
}

// Adds a key that isn't in the set, and returns its number.
pub fn KeySet.add(edit self, key: [u8]) -> Number {
  claim result == (old self).count() and @count() == result + 1

  number = Number.of(@count()) else panic("there are more keys than 32 bits can number")
  @keys.push((edit bytes) => bytes.extend(key))
  if 2 * @count() <= @slots.size {
    @fill_slot(number)
  } else {
    @slots = List.filled(2 * @slots.size, Slot {})
    for each in 0..=number { @fill_slot(each) }
  }

  number
}

// Starts fetching what `find` will read for each of these keys. Every stage needs the one before.
pub fn KeySet.prefetch(self, wanted: KeyList) {
  for first in 0..wanted.count() by batch_size {
    count = min(batch_size, wanted.count() - first)
    var hashes = [u64(0); batch_size], likely: [Number?; batch_size] = [none; batch_size]
    for k in 0..count {
      hashes[k] = hash_of(wanted.key(first + k))
      @slots.prefetch(@slot_at(hashes[k]))
    }

    for k in 0..count {
      likely[k] = @first_candidate(hashes[k], _ => true)
      if likely[k] is some(number) { @keys.bounds.prefetch(number) }
    }

    for k in 0..count {
      if likely[k] is some(number) { @keys.bytes.prefetch(@keys.bounds[number]) }
    }
  }
}

const batch_size = 32

// Returns the first of the keys with this hash's tag that `is_wanted` accepts.
inline fn KeySet.first_candidate(self, hash: u64, is_wanted: fn(Number) -> Bool) -> Number? {
  var at = @slot_at(hash)
  while @slots[at].tag != 0 {
    slot = @slots[at]
    if slot.tag == tag_of(hash) and is_wanted(slot.number) { return slot.number }
    at = @slot_at(u64(at + 1))
  }

  none
}

fn KeySet.fill_slot(edit self, number: Number) {
  hash = hash_of(@keys.key(number))
  var at = @slot_at(hash)
  while @slots[at].tag != 0 { at = @slot_at(u64(at + 1)) }
  @slots[at] = Slot { tag: tag_of(hash), number }
}

inline fn KeySet.slot_at(self, hash: u64) -> Int { Int(hash & u64(@slots.size - 1)) }

inline fn hash_of(key: [u8]) -> u64 { xxh.xxh64(key) }

inline fn tag_of(hash: u64) -> u32 { u32(hash >> 32) | 1 }
