// The hashing that fingerprints and copies share.

pub inline fn mix(hash: u64, n: u64) -> u64 { (hash.rotate_left(23) ^ n) *% 0x9e37_79b9_7f4a_7c15 }

// A hash table of bars, which are positions in the layout and so are never 0. It doesn't keep their
// keys, so the caller says whether a bar is the one that's wanted. A slot's spare bits have some of
// the hash's, so that it seldom has to ask about another.
pub type BarTable { slots: List<u32>, bar_bits: u32 }

// It's for bars below `bar_count`. With more spare slots, a search is shorter.
pub fn BarTable.new(bar_count: Size, spare_slots: Size) -> BarTable {
  BarTable {
    slots: List.filled(bar_count + spare_slots, u32(0)),
    bar_bits: u32((1 << u64(bar_count).bit_width()) - 1),
  }
}

pub inline fn BarTable.prefetch(self, hash: u64) { @slots.prefetch(@first_slot(hash)) }

// Returns the bar that `is_wanted` accepts. If there's none, it adds this one.
pub inline fn BarTable.find_or_add(
  edit self,
  hash: u64,
  bar: u32,
  is_wanted: fn(u32) -> Bool,
) -> u32? {
  slot = @slot_for(hash, is_wanted)
  if @slots[slot] != 0 { return @slots[slot] & @bar_bits }
  @slots[slot] = @tag(hash) | bar
  none
}

// Puts this bar in place of the one that `is_wanted` accepts, and returns that, or 0.
pub inline fn BarTable.exchange(edit self, hash: u64, bar: u32, is_wanted: fn(u32) -> Bool) -> u32 {
  slot = @slot_for(hash, is_wanted)
  earlier = @slots[slot] & @bar_bits
  @slots[slot] = @tag(hash) | bar
  earlier
}

// Returns the slot that has the wanted bar, or else the empty one where it belongs.
inline fn BarTable.slot_for(self, hash: u64, is_wanted: fn(u32) -> Bool) -> Int {
  var slot = @first_slot(hash)
  while @slots[slot] != 0 {
    other = @slots[slot] ^ @tag(hash)
    if other <= @bar_bits and is_wanted(other) { break }
    slot = if slot + 1 < @slots.size { slot + 1 } else { 0 }
  }

  slot
}

inline fn BarTable.first_slot(self, hash: u64) -> Int { Int(hash.mul_high(u64(@slots.size))) }

inline fn BarTable.tag(self, hash: u64) -> u32 { u32.wrap(hash >> 8) & ~@bar_bits }

test "a table has each key's first bar or its latest, even if hashes collide" (
  keys: List<u8>,
  hashes: [u64; 3],
) {
  var firsts = BarTable(keys.size + 1, spare_slots: 0)
  var latest = BarTable(keys.size + 1, spare_slots: 0)
  for at, key in keys {
    (hash, bar) = (hashes[key % 3], u32(at + 1))
    expect firsts.find_or_add(hash, bar, other => keys[other - 1] == key)
      == keys[..at].find(key).map(first => u32(first + 1))

    expect latest.exchange(hash, bar, other => keys[other - 1] == key)
      == 1 + (keys[..at].find_last(key) else -1)
  }
}
