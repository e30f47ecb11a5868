// Divides a part into the passages that take the fewest bits, by dynamic programming.
//
// A passage's size is its overhead plus the sizes of its bars. So the best plan for the first n
// bars that ends with a given reference either extends the best such plan for n - 1 bars, or starts
// a new passage after the best plan of all for them.
import ./leads { Lead, Shortlist }

// Sizes in bits.
pub trait Sizes {
  // Whatever is worth working out once about a bar, before each lead is tried on it.
  type Bar: Plain
  focus(self, bar: Size) -> Self.Bar

  written_overhead(self) -> Int
  written_size(self, bar: Size) -> Int

  // The part that a lead follows.
  leader(self, bar: Self.Bar, lead: Lead) -> u32
  overhead(self, leader: u32, lead: Lead) -> Int

  // It's at least 1, or none if the lead can't supply this bar.
  borrowed_size(self, bar: Self.Bar, lead: Lead) -> Int?
}

// The bars from one on need no corrections for this long, if they follow this lead.
pub data ExactCopy { lead: Lead, length: Size }

// The exact copies that begin at each bar.
pub trait Sources {
  // The length of the longest, or 0 if there are none.
  longest(self, bar: Size) -> Size
  find(self, bar: Size, edit found: List<ExactCopy>)
}

// The size of a bar that's borrowed exactly.
const copied_size = 1

// The bars from `start` up to `end`. With no lead, they're written out.
pub data Stretch { start: Size, end: Size, lead: Lead? }

// The best plan so far whose last passage has this lead. That passage begins at `start`.
data Route { total: Int = 0, lead: Lead = 0, overhead: Int = 0, start: u32 = 0, leader: u32 = 0 }

// The last passage of a plan. No real lead is 0, so that stands for writing it out.
data Ending { start: u32, lead: Lead }

// More routes would take longer, for very little gain.
pub const most_routes = 12

pub type RouteCount = Int where 0 <= it <= most_routes

// `propose` adds leads that are worth trying from a bar onward. Each is followed until it runs out,
// or until `max_routes` others are doing better. If there are never that many, no other plan that's
// made from the proposals is smaller than the result.
//
// An exact copy may take many bars to pay for its reference. So those are followed to their ends,
// however many others are doing better, and no plan that's made from them is smaller either.
pub inline fn divide<S: Sizes, C: Sources>(
  bar_count: u32,
  sizes: S,
  sources: C,
  max_routes: RouteCount,
  propose: fn(Size, edit Shortlist),
) -> List<Stretch> {
  var routes = [Route {}; most_routes + 1], count: RouteCount = 0, shortlist = Shortlist()
  var best_total = 0, written_total = sizes.written_overhead(), written_start: u32 = 0
  var exact = ExactRoutes {}, found = List<ExactCopy>()

  // Item n ends the best plan for the bars up to and including bar n.
  var endings = List<Ending>()
  endings.reserve_exact(bar_count)
  for bar in 0..bar_count {
    focus = sizes.focus(bar)
    shortlist.clear()
    for at in 0..replace(edit count, 0) {
      route = routes[at]
      shortlist.add(route.lead)
      size = sizes.borrowed_size(focus, route.lead) else continue
      afresh = best_total + route.overhead
      start = if afresh < route.total { bar } else { route.start }
      insert(edit routes, count, Route { ..route, start, total: min(afresh, route.total) + size })
      count += 1
    }

    followed = shortlist.all().size
    propose(bar, edit shortlist)
    for lead in shortlist.all()[followed..] {
      leader = sizes.leader(focus, lead)
      overhead = sizes.overhead(leader, lead)
      if count == max_routes and (count == 0 or best_total + overhead >= routes[count - 1].total) {
        continue
      }

      size = sizes.borrowed_size(focus, lead) else continue
      insert(edit routes, count, Route {
        total: best_total + overhead + size,
        lead,
        overhead,
        start: bar,
        leader,
      })

      count = min(count + 1, max_routes)
    }

    // It's no use starting a copy while the best plan is following one that goes as far.
    longest = sources.longest(bar)
    if longest > 0 and not exact.reaches(bar + longest, best_total) {
      found.clear()
      sources.find(bar, edit found)
      for ExactCopy { lead, length } in found {
        leader = sizes.leader(focus, lead)
        overhead = sizes.overhead(leader, lead)
        route = Route { total: best_total + overhead, lead, overhead, start: bar, leader }
        exact.add(route, end: bar + length)
      }
    }

    // Once a copy is ahead, it joins the other routes, so that it can go on with corrections.
    if exact.extend(bar) is some(route) and (count == 0 or route.rank() < routes[0].rank()) {
      replaced = routes[..count].find_where(other => other.lead == route.lead) else count
      insert(edit routes, replaced, route)
      if replaced == count { count = min(count + 1, max_routes) }
    }

    if best_total + sizes.written_overhead() < written_total {
      (written_total, written_start) = (best_total + sizes.written_overhead(), bar)
    }

    written_total += sizes.written_size(bar)

    // Writing out wins a tie, so every borrowed passage saves something.
    if count > 0 and routes[0].total < written_total {
      best_total = routes[0].total
      endings.push(Ending { start: routes[0].start, lead: routes[0].lead })
    } else {
      best_total = written_total
      endings.push(Ending { start: written_start, lead: 0 })
    }
  }

  trace_back(endings)
}

// Keeps the first `count` routes and this one in order, with the smallest first. In a tie the
// highest part wins, so that the players of one line all follow the same leader.
inline fn insert(edit routes: [Route; most_routes + 1], count: RouteCount, route: Route) {
  var at = count
  while at > 0 and routes[at - 1].total + Int(routes[at - 1].leader > route.leader) > route.total {
    routes[at] = routes[at - 1]
    at -= 1
  }

  routes[at] = route
}

// Lower is better, as in `insert`.
inline fn Route.rank(self) -> (Int, u32) { (@total, @leader) }

// A route that needs no corrections before `end`.
data ExactRoute { route: Route, end: Size }

// The copies that are under way. They all grow at one rate, so one that's behind another is only
// kept if it outlasts it.
type ExactRoutes { kept: List<ExactRoute> = [] }

// Whether one of them goes as far as `end`, and has taken no more than `total` so far.
inline fn ExactRoutes.reaches(self, end: Int, total: Int) -> Bool {
  @kept.any(other => other.end >= end and other.route.total <= total)
}

inline fn ExactRoutes.add(edit self, route: Route, end: Size) {
  if @kept.any(other => other.end >= end and other.route.rank() <= route.rank()) { return }
  @kept.retain(other => other.end > end or other.route.rank() <= route.rank())
  @kept.push(ExactRoute { route, end })
}

// Adds a bar to each of them, and returns the best. Of equals, that's the one that was added first.
inline fn ExactRoutes.extend(edit self, bar: Size) -> Route? {
  if @kept.is_empty() { return none }
  for edit each in @kept { each.route.total += copied_size }
  best = @kept.min_by(each => each.route.rank())?.route
  @kept.retain(each => each.end > bar + 1)
  best
}

fn trace_back(endings: [Ending]) -> List<Stretch> {
  var plan = List<Stretch>(), end = endings.size
  while end > 0 {
    Ending { start, lead } = endings[end - 1]
    plan.push(Stretch { start, end, lead: if lead == 0 { none } else { lead } })
    end = start
  }

  plan.reverse()
  plan
}
