type Bits = Int where 1 <= it <= 9

// What one bar takes if it's written out, and if it follows each of three parts.
data BarSizes { written: Bits, borrowed: [Bits?; 3] }
data MadeUpSizes { overheads: [Bits; 3], bars: List<BarSizes> }

MadeUpSizes is Sizes {
  fn overhead(self, reference: Reference?) -> Int {
    if reference is some(to) { @overheads[to.part] } else { 3 }
  }

  fn bar_size(self, bar: Size, reference: Reference?) -> Int? {
    if reference is some(to) { try @bars[bar].borrowed[to.part] } else { @bars[bar].written }
  }
}

fn follow(part: Size) -> Reference { Reference { part, shift: 0, borrowing: :rhythm } }

fn plan_for(sizes: MadeUpSizes, max_routes: Size) -> List<Passage> {
  divide(sizes.bars.size, sizes, max_routes, (_, edit proposals) => {
    for part in [2, 1, 0] { proposals.push(follow(part)) }
  })
}

fn size_of(sizes: MadeUpSizes, passage: Passage) -> Int? {
  var total = sizes.overhead(passage.reference)
  for bar in passage.start..passage.end { total += try sizes.bar_size(bar, passage.reference) }
  total
}

// Tries every possible last passage, for each number of bars.
fn smallest_possible(sizes: MadeUpSizes) -> Int {
  references: List<Reference?> = [none, follow(0), follow(1), follow(2)]
  var smallest: List<Int> = [0]
  for end in 1..=sizes.bars.size {
    var totals = List<Int>()
    for start in 0..end {
      for reference in references {
        size = size_of(sizes, Passage { start, end, reference }) else continue
        totals.push(smallest[start] + size)
      }
    }

    smallest.push(totals.min() else panic("there's no plan"))
  }

  smallest[sizes.bars.size]
}

test "no other plan is smaller" (sizes: MadeUpSizes) {
  expect plan_for(sizes, 3)
      .sum(passage => size_of(sizes, passage) else panic("it can't be followed"))
    == smallest_possible(sizes)
}

test "however few routes are kept, each bar is in one passage, and borrowing always saves" (
  sizes: MadeUpSizes,
) {
  var next = 0
  for passage in plan_for(sizes, each(0..=3)) {
    expect passage.start == next and passage.end > next
    next = passage.end
    if passage.reference is not none {
      expect (try size_of(sizes, passage)) < (try size_of(sizes, passage.written_out()))
    }
  }

  expect next == sizes.bars.size
}

test "in a tie, the highest part leads, and writing out beats them all" {
  bar = BarSizes { written: 5, borrowed: [1, 1, 1] }
  expect plan_for(MadeUpSizes { overheads: [6, 6, 6], bars: [bar] }, 3)
    == [Passage { start: 0, end: 1, reference: follow(0) }]

  expect plan_for(MadeUpSizes { overheads: [7, 7, 7], bars: [bar] }, 3)
    == [Passage { start: 0, end: 1, reference: none }]
}
