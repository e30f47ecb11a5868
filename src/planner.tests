type Bits = Int where 1 <= it <= 9

// What one bar takes if it's written out, and if it follows each of three parts.
data BarSizes { written: Bits, borrowed: [Bits?; 3] }
data MadeUpSizes { overheads: [Bits; 3], bars: List<BarSizes> }

MadeUpSizes is Sizes {
  Bar = Size

  fn focus(self, bar: Size) -> Size { bar }
  fn written_overhead(self) -> Int { 3 }
  fn written_size(self, bar: Size) -> Int { @bars[bar].written }
  fn leader(self, _bar: Size, lead: Lead) -> u32 { part_of(lead) }
  fn overhead(self, leader: u32, _lead: Lead) -> Int { @overheads[leader] }
  fn borrowed_size(self, bar: Size, lead: Lead) -> Int? { try @bars[bar].borrowed[part_of(lead)] }
}

// exact_copies.tests tries the planner with some.
data NoCopies {}

NoCopies is Sources {
  fn longest(self, _bar: Size) -> Size { 0 }
  fn find(self, _bar: Size, edit _found: List<ExactCopy>) {}
}

fn follow(part: Size) -> Lead { u64(part + 1) }

fn part_of(lead: Lead) -> u32 { u32(lead - 1) }

fn plan_for(sizes: MadeUpSizes, max_routes: RouteCount) -> List<Stretch> {
  divide(u32(sizes.bars.size), sizes, NoCopies {}, max_routes, (_, edit proposals) => {
    for part in [2, 1, 0] { proposals.add(follow(part)) }
  })
}

fn size_of(sizes: MadeUpSizes, passage: Stretch) -> Int? {
  bars = sizes.bars[passage.start..passage.end]
  lead = passage.lead else return 3 + bars.sum(bar => Int(bar.written))
  var total: Int = sizes.overheads[part_of(lead)]
  for bar in bars { total += try bar.borrowed[part_of(lead)] }
  total
}

// Tries every possible last passage, for each number of bars.
fn smallest_possible(sizes: MadeUpSizes) -> Int {
  leads: List<Lead?> = [none, follow(0), follow(1), follow(2)]
  var smallest: List<Int> = [0]
  for end in 1..=sizes.bars.size {
    var totals = List<Int>()
    for start in 0..end {
      for lead in leads {
        size = size_of(sizes, Stretch { start, end, lead }) else continue
        totals.push(smallest[start] + size)
      }
    }

    smallest.push(totals.min() else panic("there's no plan"))
  }

  smallest[sizes.bars.size]
}

test "with room for every route, no plan is smaller than the planner's" (sizes: MadeUpSizes) {
  expect plan_for(sizes, 3)
      .sum(passage => size_of(sizes, passage) else panic("it can't be followed"))
    == smallest_possible(sizes)
}

test "however few routes are kept, each bar is in one passage, and borrowing always saves" (
  sizes: MadeUpSizes,
) {
  var next = 0
  for passage in plan_for(sizes, each(0..=3)) {
    expect passage.start == next and passage.end > next
    next = passage.end
    if passage.lead is not none {
      expect (try size_of(sizes, passage)) < (try size_of(sizes, Stretch { ..passage, lead: none }))
    }
  }

  expect next == sizes.bars.size
}

test "in a tie, the highest part leads, and writing out beats them all" {
  bar = BarSizes { written: 5, borrowed: [1, 1, 1] }
  expect plan_for(MadeUpSizes { overheads: [6, 6, 6], bars: [bar] }, 3)
    == [Stretch { start: 0, end: 1, lead: follow(0) }]

  expect plan_for(MadeUpSizes { overheads: [7, 7, 7], bars: [bar] }, 3)
    == [Stretch { start: 0, end: 1, lead: none }]
}
