// References as the planner handles them, and the list of those that it tries at one bar.
import ./notes { Offset }

// How many bars back in the layout the model is, above an offset.
pub type Lead = u64 where it < 1 << 48

// Stands in for the offset of a lead that only borrows the rhythm. No two notes are this far apart.
pub const rhythm_only: Offset = 0x8000

pub inline fn new(bars_back: u32, added: Offset) -> Lead { 65536 * u64(bars_back) + u64(added) }

pub inline fn distance(lead: Lead) -> Size { Int(lead / 65536) }

pub inline fn offset(lead: Lead) -> Offset? {
  added = u16(lead % 65536)
  if added == rhythm_only { none } else { added }
}

// It has room for the routes that the planner keeps, and all that one bar's fingerprints suggest.
const capacity = 64
const slot_bits = 10

// A list with no repeats. `slots` is a hash table of its leads, each with `stamp` in its top bits,
// so that it seldom has to be wiped.
pub type Shortlist {
  leads: [Lead; capacity] = [0; capacity],
  count: u8 = 0,
  slots: [u64; 1 << slot_bits] = [0; 1 << slot_bits],
  stamp: u64 = 1 << 48,
}

pub fn Shortlist.new() -> Shortlist { Shortlist {} }

pub inline fn Shortlist.all(self) -> [Lead] { @leads[..@count] }

pub inline fn Shortlist.clear(edit self) {
  @count = 0
  if @stamp >> 48 == 0xffff {
    @slots.fill(0)
    @stamp = 0
  }

  @stamp += 1 << 48
}

// Whether a lead is new can't be predicted, so that takes no branch.
pub inline fn Shortlist.add(edit self, lead: Lead) {
  edit slot = @slots[Int((lead *% 0x9e37_79b9_7f4a_7c15) >> (64 - slot_bits))]
  difference = slot ^ lead ^ @stamp
  if difference -% 1 < (1 << 48) - 1 {
    // Another lead has this slot.
    if @all().has(lead) { return }
  } else {
    slot = lead ^ @stamp
  }

  @leads[@count] = lead
  @count += u8(difference != 0)
}

test "a shortlist has each lead once, in order" (batches: List<[(u8, Bool); 60]>) {
  var shortlist = Shortlist { stamp: 0xfffd << 48 }
  for batch in batches {
    shortlist.clear()
    var expected = List<Lead>()
    for (bars_back, is_rhythm) in batch {
      lead = new(u32(bars_back) * u32(bars_back), if is_rhythm { rhythm_only } else { 0 })
      shortlist.add(lead)
      expected.push_unique(lead)
    }

    expect shortlist.all() == expected
  }
}
