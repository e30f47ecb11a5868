// Divides a part into the passages that take the fewest bits, by dynamic programming.
//
// A passage's size is its overhead plus the sizes of its bars. So the best plan for the first n
// bars that ends with a given reference either extends the best such plan for n - 1 bars, or starts
// a new passage after the best plan of all for them.
import ./leads { Lead, Shortlist }

// Sizes in bits.
pub trait Sizes {
  // Whatever is worth working out once about a bar, before each lead is tried on it.
  type Bar: Plain
  focus(self, bar: Size) -> Self.Bar

  written_overhead(self) -> Int
  written_size(self, bar: Size) -> Int

  // The part that a lead follows.
  leader(self, bar: Self.Bar, lead: Lead) -> u32
  overhead(self, leader: u32, lead: Lead) -> Int

  // It's at least `copied_size`, or none if the lead can't supply this bar.
  borrowed_size(self, bar: Self.Bar, lead: Lead) -> Int?
}

// The bars from one on need no corrections for this long, if they follow this lead.
pub data ExactCopy { lead: Lead, length: Size }

// The exact copies that begin at each bar.
pub trait Sources {
  // The length of the longest, or 0 if there are none.
  longest(self, bar: Size) -> Size
  find(self, bar: Size, edit found: List<ExactCopy>)
}

// The size of a bar whose notes are borrowed exactly, which is just its marker.
pub const copied_size = 1

// The bars from `start` up to `end`. With no lead, they're written out.
pub data Stretch { start: Size, end: Size, lead: Lead? }

// The last passage of a plan.
data Ending { start: u32, lead: Lead }

// No real lead is 0, so that stands for writing a passage out.
const written_out: Lead = 0

// More routes would take longer, for very little gain.
pub const most_routes = 12

pub type RouteCount = Int where 0 <= it <= most_routes

// `propose` adds leads that are worth trying from a bar onward. Each is followed until it runs out,
// or until `max_routes` others are doing better. If there are never that many, no other plan that's
// made from the proposals is smaller than the result.
//
// An exact copy may take many bars to pay for its reference. So those are followed to their ends,
// however many others are doing better, and no plan that's made from them is smaller either.
pub inline fn divide<S: Sizes, C: Sources>(
  bar_count: u32,
  sizes: S,
  sources: C,
  max_routes: RouteCount,
  propose: fn(Size, edit Shortlist),
) -> List<Stretch> {
  var routes = Routes { limit: max_routes }, exact = ExactRoutes {}, shortlist = Shortlist()
  var written = Route { total: sizes.written_overhead(), overhead: sizes.written_overhead() }
  var best_total = 0

  // Item n ends the best plan for the bars up to and including bar n.
  var endings = List<Ending>()
  endings.reserve_exact(bar_count)
  for bar in 0..bar_count {
    here = Here { bar, focus: sizes.focus(bar), best_total }
    shortlist.clear()
    routes.extend(sizes, here, edit shortlist)
    followed = shortlist.all().size
    propose(bar, edit shortlist)
    for lead in shortlist.all()[followed..] { routes.consider(sizes, here, lead) }

    // Once a copy is ahead, it joins the other routes, so that it can go on with corrections.
    exact.start_copies(sizes, sources, here)
    if exact.extend(bar) is some(route) { routes.add_if_ahead(route) }

    // Writing out wins a tie, so every borrowed passage saves something.
    written = written.extended(here, sizes.written_size(bar))
    best = if routes.best() is some(route) and route.total < written.total {
      route
    } else {
      written
    }

    best_total = best.total
    endings.push(Ending { start: best.start, lead: best.lead })
  }

  trace_back(endings)
}

// The bar that's being planned. `best_total` is the size of the best plan for those before it.
data Here<Focus> { bar: u32, focus: Focus, best_total: Int }

// The best plan so far whose last passage has this lead. That passage begins at `start`.
data Route {
  total: Int = 0,
  lead: Lead = written_out,
  overhead: Int = 0,
  start: u32 = 0,
  leader: u32 = 0,
}

// Starts a passage after the best plan. It has no bars yet.
inline fn start_route<S: Sizes>(sizes: S, here: Here<S.Bar>, lead: Lead) -> Route {
  leader = sizes.leader(here.focus, lead)
  overhead = sizes.overhead(leader, lead)
  Route { total: here.best_total + overhead, lead, overhead, start: here.bar, leader }
}

// Adds a bar of this size to its passage, or starts that again here if the plan is smaller for it.
inline fn Route.extended<Focus>(self, here: Here<Focus>, size: Int) -> Route {
  afresh = here.best_total + @overhead
  start = if afresh < @total { here.bar } else { @start }
  Route { ..self, start, total: min(afresh, @total) + size }
}

// The smaller route is better. In a tie the higher part's is, so that the players of one line all
// follow the same leader. Totals are whole numbers, so a head start of 1 only decides a tie, and it
// does that without a branch.
inline fn Route.beats(self, other: Route) -> Bool {
  @total < other.total + Int(@leader < other.leader)
}

// The best `limit` routes that borrow, with the best first. `slots` has a spare one at its end, for
// the route that an insertion pushes out.
type Routes {
  limit: RouteCount,
  count: RouteCount = 0,
  slots: [Route; most_routes + 1] = [Route {}; most_routes + 1],
}

inline fn Routes.best(self) -> Route? {
  if @count > 0 { @slots[0] } else { none }
}

// Adds the bar to each route, and drops those that can't supply it. Their leads are all listed in
// `tried`, so that they aren't proposed again.
inline fn Routes.extend<S: Sizes>(edit self, sizes: S, here: Here<S.Bar>, edit tried: Shortlist) {
  for at in 0..replace(edit @count, 0) {
    route = @slots[at]
    tried.add(route.lead)
    size = sizes.borrowed_size(here.focus, route.lead) else continue
    @insert(route.extended(here, size), vacant: @count)
    @count += 1
  }
}

// Starts a route with this lead, if it can supply the bar and is good enough to keep.
inline fn Routes.consider<S: Sizes>(edit self, sizes: S, here: Here<S.Bar>, lead: Lead) {
  route = start_route(sizes, here, lead)

  // Measuring the bar is the slow part, and it can only add to the total.
  if @count == @limit and (@count == 0 or route.total >= @slots[@count - 1].total) { return }
  size = sizes.borrowed_size(here.focus, lead) else return
  @add(Route { ..route, total: route.total + size })
}

// If the route beats them all, it's added, in place of any that has its lead.
inline fn Routes.add_if_ahead(edit self, route: Route) {
  if @count > 0 and not route.beats(@slots[0]) { return }
  match @slots[..@count].find_where(other => other.lead == route.lead) {
    some(at) => @insert(route, vacant: at)
    none => @add(route)
  }
}

inline fn Routes.add(edit self, route: Route) {
  @insert(route, vacant: @count)
  @count = min(@count + 1, @limit)
}

// Puts the route in order among those before the slot `vacant`, which is overwritten.
inline fn Routes.insert(edit self, route: Route, vacant: RouteCount) {
  var at = vacant
  while at > 0 and route.beats(@slots[at - 1]) {
    @slots[at] = @slots[at - 1]
    at -= 1
  }

  @slots[at] = route
}

// A route that needs no corrections before `end`.
data ExactRoute { route: Route, end: Size }

// The copies that are under way. They all grow at one rate, so one that's behind another is only
// kept if it outlasts it. `found` is only kept so that its memory is reused.
type ExactRoutes { kept: List<ExactRoute> = [], found: List<ExactCopy> = [] }

inline fn ExactRoutes.start_copies<S: Sizes, C: Sources>(
  edit self,
  sizes: S,
  sources: C,
  here: Here<S.Bar>,
) {
  // It's no use starting a copy while the best plan is following one that goes as far.
  longest = sources.longest(here.bar)
  if longest == 0 or @reaches(here.bar + longest, here.best_total) { return }
  @found.clear()
  sources.find(here.bar, edit @found)
  for at in 0..@found.size {
    ExactCopy { lead, length } = @found[at]
    @add(start_route(sizes, here, lead), end: here.bar + length)
  }
}

// Whether one of them goes as far as `end`, and has taken no more than `total` so far.
inline fn ExactRoutes.reaches(self, end: Int, total: Int) -> Bool {
  @kept.any(other => other.end >= end and other.route.total <= total)
}

inline fn ExactRoutes.add(edit self, route: Route, end: Size) {
  if @kept.any(other => other.end >= end and not route.beats(other.route)) { return }
  @kept.retain(other => other.end > end or not route.beats(other.route))
  @kept.push(ExactRoute { route, end })
}

// Adds a bar to each of them, and returns the best. Of equals, that's the one that was added first.
inline fn ExactRoutes.extend(edit self, bar: Size) -> Route? {
  if @kept.is_empty() { return none }
  for edit each in @kept { each.route.total += copied_size }
  var best = @kept[0].route
  for each in @kept[1..] {
    if each.route.beats(best) { best = each.route }
  }

  @kept.retain(each => each.end > bar + 1)
  best
}

fn trace_back(endings: [Ending]) -> List<Stretch> {
  var plan = List<Stretch>(), end = endings.size
  while end > 0 {
    Ending { start, lead } = endings[end - 1]
    plan.push(Stretch { start, end, lead: if lead == written_out { none } else { lead } })
    end = start
  }

  plan.reverse()
  plan
}
