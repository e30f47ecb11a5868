// Numbers the kinds of event that a score has, so that one number stands for all but an event's
// pitch.
import ./score { Id }
import ./stops { too_large }

pub data Kind { shape: Id, length: Id, marks: Id }

// No kind has this number.
const free: Id = 0

// `slots` is a hash table of positions in `all`, whose first item is unused.
pub type Kinds {
  pub readonly all: List<Kind> = [Kind { shape: 0, length: 0, marks: 0 }],
  slots: List<Id> = List.filled(256, free),
}
  claim 0 < @all.size <= 1 << 32 and @slots.size > 0
  claim every id in @slots { id < @all.size }

pub fn Kinds.new() -> Kinds {
  claim result.all == [Kind { shape: 0, length: 0, marks: 0 }]

  Kinds {}
}

// Returns the kind's position in `all`, and adds it if it's new.
pub fn Kinds.id(edit self, kind: Kind) -> Id {
  claim never panics except [too_large]
  claim 0 < result < @all.size and @all[result] == kind
  claim @all == old @all or (@all == old @all + [kind] and result == old @all.size)

  slot = @slot_for(kind)
  if @slots[slot] != free { return @slots[slot] }

  id = Id.of(@all.size) else too_large()
  @all.push(kind)
  @slots[slot] = id
  if 2 * @all.size > @slots.size {
    @slots = List.filled(4 * @slots.size, free)
    for earlier in 1..@all.size { @slots[@slot_for(@all[earlier])] = Id(earlier) }
  }

  id
}

pub fn Kinds.ids(edit self, more: [Kind]) -> List<Id> {
  claim result.size == more.size and @all.size >= old @all.size
  claim every id in result { 0 < id < @all.size }

  more.map(kind => @id(kind))
}

inline fn Kinds.slot_for(self, kind: Kind) -> Size {
  claim result < @slots.size and (@slots[result] == free or @all[@slots[result]] == kind)

  hash = u64(kind.shape) *% 0x9e37_79b9_7f4a_7c15
    +% u64(kind.length) *% 0xc2b2_ae3d_27d4_eb4f
    +% u64(kind.marks) *% 0x6a09_e667_f3bc_c909

  var slot = Size(hash.mul_high(u64(@slots.size)))
  while @slots[slot] != free and @all[@slots[slot]] != kind {
    slot = (slot + 1) & (@slots.size - 1)
  }

  slot
}

test "each kind keeps its number as the table grows" {
  var kinds = Kinds()
  for _ in 0..2 {
    for n in 0..1000 {
      kind = Kind { shape: Id(n % 10), length: Id(n / 10 % 10), marks: Id(n / 100) }
      expect kinds.id(kind) == n + 1 and kinds.all[n + 1] == kind
    }
  }
}
