// Divides a part into the passages that take the fewest bits, by dynamic programming.
//
// A passage's size is its overhead plus the sizes of its bars. So the best plan for the first n
// bars that ends with a given reference either extends the best such plan for n - 1 bars, or starts
// a new passage after the best plan of all for them.
import ./copies { ExactCopy }
import ./passage { Passage, Reference }

// Sizes in bits, where a reference of none means writing the bars out.
pub trait Sizes {
  overhead(self, reference: Reference?) -> Int

  // Returns none if the reference can't supply this bar. Any bar can be written out.
  bar_size(self, bar: Size, reference: Reference?) -> Int?
}

// The best plan so far whose last passage has this reference. That passage begins at `start`.
data Route { reference: Reference?, overhead: Int, start: Size, total: Int }

// `propose` adds references that are worth trying from a bar onward. Each is followed until it runs
// out, or until `max_routes` others are doing better. If there are never that many, no other plan
// that's made from the proposals is smaller than the result.
//
// Each exact copy is followed to its end, however the others are doing.
pub fn divide<S: Sizes>(
  bar_count: Size,
  sizes: S,
  max_routes: Size,
  copies_at: fn(Size) -> List<ExactCopy>,
  propose: fn(Size, edit List<Reference>),
) -> List<Passage> {
  var original = Route.new(sizes, none, 0, 0), borrowing = List<Route>()
  var proposals = List<Reference>(), best_total = 0, exact = List<(Route, Size)>()

  // Item n is the last passage in the best plan for the bars up to and including bar n.
  var endings = List<Passage>()
  for bar in 0..bar_count {
    proposals.clear()
    propose(bar, edit proposals)
    for reference in proposals {
      if not borrowing.any(route => route.reference == reference) {
        borrowing.push(Route.new(sizes, reference, bar, best_total))
      }
    }

    original = original.extended(sizes, bar, best_total) else panic("a bar can't be written out")
    var kept: Size = 0
    for at in 0..borrowing.size {
      borrowing[kept] = borrowing[at].extended(sizes, bar, best_total) else continue
      kept += 1
    }

    borrowing.truncate(kept)
    borrowing.sort_by(route => route.rank())
    for found in copies_at(bar) {
      exact.push((Route.new(sizes, found.reference, bar, best_total), found.end))
    }

    exact.retain(((_, end)) => end > bar)
    for edit each in exact {
      each.0.total += sizes.bar_size(bar, each.0.reference) else panic("a copy isn't one")
    }

    if exact.min_by(((route, _)) => route.rank()) is some((copied, _))
        and borrowing.all(route => copied.rank() < route.rank()) {
      borrowing = [copied] + borrowing.filter(route => route.reference != copied.reference)
    }

    borrowing.truncate(max_routes)

    best = if borrowing is [first, ..] and first.rank() < original.rank() {
      first
    } else {
      original
    }

    best_total = best.total
    endings.push(Passage { start: best.start, end: bar + 1, reference: best.reference })
  }

  trace_back(endings)
}

// `best_total` is the size of the best plan for the bars before `bar`.
fn Route.new<S: Sizes>(sizes: S, reference: Reference?, bar: Size, best_total: Int) -> Route {
  overhead = sizes.overhead(reference)
  Route { reference, overhead, start: bar, total: best_total + overhead }
}

fn Route.extended<S: Sizes>(self, sizes: S, bar: Size, best_total: Int) -> Route? {
  size = try sizes.bar_size(bar, @reference)
  if best_total + @overhead < @total {
    Route { ..self, start: bar, total: best_total + @overhead + size }
  } else {
    Route { ..self, total: @total + size }
  }
}

// Lower is better. Writing out wins a tie, so every borrowed passage saves something. After that
// the highest part wins, so that the players of one line all follow the same leader.
fn Route.rank(self) -> (Int, Int) { (@total, @reference?.part else -1) }

fn trace_back(endings: [Passage]) -> List<Passage> {
  var plan = List<Passage>(), end = endings.size
  while end > 0 {
    plan.push(endings[end - 1])
    end = endings[end - 1].start
  }

  plan.reverse()
  plan
}
