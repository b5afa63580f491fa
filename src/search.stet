// Finds the shortest ways from a computer to the screens, through the adapters that are left.
import ./bin { Bin, Shelf }
import ./chain { Needs }
import ./hardware { End, Kind, are_one_end }
import ./jacks { Jack, fitting, fitting_count, jack, jack_count, mates }

// A route is a chain whose pieces are still only shelves. `fetched` is how many of those after the
// computer aren't at hand, which only happens in a repair.
pub data Step { shelf: Size, way_in: Size?, way_out: Size? }
pub data Route { steps: List<Step>, fetched: Size, outlets: Int, arrival: Jack }

pub fn Route.computer(self) -> Size { @steps[0].shelf }
pub fn Route.screen(self) -> Size { @steps[@steps.size - 1].shelf }

// A lower cost is better: less to fetch, fewer pieces, fewer outlets, and then a simpler screen.
pub fn Route.cost(self) -> (Int, Int, Int, Int) { (@fetched, @steps.size, @outlets, @screen()) }

// An end that takes a picture in.
pub data Inlet { shelf: Size, end: Size }

// What one order can use of the bin.
pub type Stock {
  pub readonly shelves: [Shelf],
  pub readonly supply: List<Int>,  // how many on each shelf are strong enough
  pub readonly left: List<Int>,    // how many of those no desk has
  pub readonly outlets: Size?,
  at_hand: Size,                      // Parts on this many of the first shelves needn't be fetched.
  adapter_inlets: List<List<Inlet>>,  // by fitting
  screen_inlets: List<List<Inlet>>,   // by jack
}

// Every shelf is at hand, unless `at_hand` says how many are.
pub fn Stock.new(bin: Bin, needs: Needs, at_hand: Size? = none) -> Stock {
  left = bin.shelves.map(shelf => shelf.count_at_least(needs.min_resolution))
  var adapter_inlets = List.filled(fitting_count, List<Inlet>())
  var screen_inlets = List.filled(jack_count, List<Inlet>())
  for shelf_index, shelf in bin.shelves {
    if left[shelf_index] == 0 { continue }
    for end_index, end in shelf.design.ends {
      if not end.can_receive() { continue }
      inlet = Inlet { shelf: shelf_index, end: end_index }
      match shelf.design.kind {
        :adapter => adapter_inlets[fitting(end)].push(inlet)
        :screen => screen_inlets[jack(fitting(end), shelf.design.needs_power)].push(inlet)
        :computer => {}
      }
    }
  }

  Stock {
    shelves: bin.shelves,
    supply: left,
    left,
    outlets: needs.outlets,
    at_hand: at_hand else bin.shelves.size,
    adapter_inlets,
    screen_inlets,
  }
}

pub fn Stock.kind_of(self, shelf: Size) -> Kind { @shelves[shelf].design.kind }

// Leaves out those that have nothing left.
pub fn Stock.shelves_of(self, kind: Kind) -> List<Size> {
  var found = List<Size>()
  for at, shelf in @shelves {
    if shelf.design.kind == kind and @left[at] > 0 { found.push(at) }
  }

  found
}

// Returns the ends of this fitting by which a screen or an adapter takes a picture in.
pub fn Stock.inlets(self, wanted: Size) -> List<Inlet> {
  @screen_inlets[jack(wanted, false)] + @screen_inlets[jack(wanted, true)] + @adapter_inlets[wanted]
}

pub fn Stock.can_supply(self, route: Route) -> Bool { @first_shortage(route) is none }

// Returns the first step whose shelf has fewer parts left than the route takes from it.
fn Stock.first_shortage(self, route: Route) -> Step? {
  route.steps.first_where(step => {
    route.steps.count(other => other.shelf == step.shelf) > @left[step.shelf]
  })
}

// A negative count puts parts back.
pub fn Stock.draw(edit self, shelf: Size, count: Int) { @left[shelf] -= count }

pub fn Stock.refill(edit self) { @left = @supply }

pub fn Stock.reserve(edit self, route: Route) {
  for step in route.steps { @left[step.shelf] -= 1 }
}

pub fn Stock.release(edit self, route: Route) {
  for step in route.steps { @left[step.shelf] += 1 }
}

// Returns the cheapest route from one end of a computer to each screen's jack that it can reach.
pub fn Stock.routes_from(self, computer: Size, way_out: Size) -> List<Route> {
  start = Step { shelf: computer, way_in: none, way_out }
  @sweep(start, []).filter_map(route => @without_reuse(route, []))
}

pub fn Stock.cheapest_route(self, computer: Size) -> Route? {
  var routes = List<Route>()
  for way_out in 0..@shelves[computer].design.ends.size {
    // The nearest screens nearly always settle it, so the rest are only searched if they don't.
    start = Step { shelf: computer, way_in: none, way_out }
    nearest = @sweep(start, [], stops_at_nearest: true).min_by(route => route.cost()) else continue
    if @can_supply(nearest) {
      routes.push(nearest)
    } else {
      routes.append(@routes_from(computer, way_out))
    }
  }

  routes.min_by(route => route.cost())
}

// What a sweep is to assume about whether the picture goes in by a two-way end.
type Guess = enters(Inlet) | avoids(Inlet)

// A sweep doesn't count parts, so it may go out along a cable, turn around in a coupler, and come
// back along the same cable when there's only one. A shortest route reuses a shelf only like that,
// leaving by the end that it first entered, since it could otherwise skip what's in between. A real
// chain either goes in by that end or doesn't, so this tries each and misses none.
fn Stock.without_reuse(self, route: Route, guesses: [Guess]) -> Route? {
  reused = @first_shortage(route) else return copy route
  end = reused.way_in else panic("only an adapter can be reused")
  inlet = Inlet { shelf: reused.shelf, end }

  var found = List<Route>()
  for guess in [Guess.enters(inlet), :avoids(inlet)] {
    narrowed = guesses + [guess]
    routes = @sweep(route.steps[0], narrowed)
    retry = routes.first_where(other => other.arrival == route.arrival) else continue

    // allow(may-not-terminate): each call has a guess about another end, and those run out.
    found.push(@without_reuse(retry, narrowed) else continue)
  }

  found.min_by(candidate => candidate.cost())
}

// A shortest chain never goes in by the same fitting twice, so entering one end rules out its
// rivals. Without that, each cable that leads nowhere would double the number of guesses.
fn Stock.may_enter(self, inlet: Inlet, guesses: [Guess]) -> Bool {
  guesses.all(guess => match guess {
    :enters(other) => other == inlet or @fitting_of(other) != @fitting_of(inlet)
    :avoids(other) => other != inlet
  })
}

// The picture can't leave by an end that it goes in by, here or anywhere else in the chain.
fn Stock.may_leave(self, step: Step, way_out: Size, guesses: [Guess]) -> Bool {
  ends = @shelves[step.shelf].design.ends
  if step.way_in is some(way_in) and are_one_end(ends, way_in, way_out) { return false }
  not guesses.any(guess => {
    guess is :enters(inlet) and inlet.shelf == step.shelf and are_one_end(ends, inlet.end, way_out)
  })
}

fn Stock.fitting_of(self, inlet: Inlet) -> Size {
  fitting(@shelves[inlet.shelf].design.ends[inlet.end])
}

// The start of a route, as its last step and the position of the trail that it extends.
data Trail { last: Step, previous: Size?, fetched: Size, pieces: Int, outlets: Int }

fn Trail.cost(self) -> (Int, Int, Int) { (@fetched, @pieces, @outlets) }

// Row n has, for each fitting, the fewest outlets of a trail that got there by fetching at most n.
type FewestOutlets = List<[Int; fitting_count]>

// Searches breadth first. A fitting is visited again only by a trail that needs fewer outlets, or
// fetches less, than each earlier one. With `stops_at_nearest`, it only has to find the cheapest
// route of all.
fn Stock.sweep(self, start: Step, guesses: [Guess], stops_at_nearest: Bool = false) -> List<Route> {
  first = Trail {
    last: start,
    previous: none,
    fetched: 0,
    pieces: 1,
    outlets: @outlets_for(start.shelf),
  }

  var trails: List<Trail> = [first], arrivals = Map<Jack, Trail>()
  var fewest_outlets: FewestOutlets = [[Int.max_value(); fitting_count]]
  fewest_outlets[0][fitting(@open_end(first))] = first.outlets

  var at = 0
  while at < trails.size {
    trail = trails[at]
    if stops_at_nearest
        and arrivals.any((_, whole) => whole.fetched == 0 and whole.pieces <= trail.pieces) {
      break
    }

    for wanted in mates[fitting(@open_end(trail))] {
      for arrival in [jack(wanted, false), jack(wanted, true)] {
        inlet = @screen_inlets[arrival].first_where(each => @left[each.shelf] > 0) else continue
        whole = @extend(trail, at, inlet) else continue
        edit best = arrivals.get_or_insert(arrival, whole)
        if whole.cost() < best.cost() { best = whole }
      }

      for inlet in @adapter_inlets[wanted] {
        if not @may_enter(inlet, guesses) { continue }
        entered = @extend(trail, at, inlet) else continue
        @branch_out(entered, guesses, edit trails, edit fewest_outlets)
      }
    }

    at += 1
  }

  arrivals.map((arrival, whole) => Route {
    steps: retrace(whole, trails),
    fetched: whole.fetched,
    outlets: whole.outlets,
    arrival,
  })
}

fn Stock.open_end(self, trail: Trail) -> End {
  @shelves[trail.last.shelf].design.ends[
    trail.last.way_out else panic("a queued trail has a way out")
  ]
}

// Returns none if there's no such part left, or no outlet for it.
fn Stock.extend(self, trail: Trail, position: Size, inlet: Inlet) -> Trail? {
  outlets = trail.outlets + @outlets_for(inlet.shelf)
  if @left[inlet.shelf] == 0 or (@outlets is some(most) and outlets > most) { return none }
  last = Step { shelf: inlet.shelf, way_in: inlet.end, way_out: none }
  fetched = trail.fetched + if inlet.shelf < @at_hand { 0 } else { 1 }
  Trail { last, previous: position, fetched, pieces: trail.pieces + 1, outlets }
}

pub fn Stock.outlets_for(self, shelf: Size) -> Int {
  if @shelves[shelf].design.needs_power { 1 } else { 0 }
}

// Queues a trail once for each end by which the picture could usefully leave its last piece.
fn Stock.branch_out(
  self,
  trail: Trail,
  guesses: [Guess],
  edit trails: List<Trail>,
  edit fewest_outlets: FewestOutlets,
) {
  if trail.fetched == fewest_outlets.size { fewest_outlets.push(fewest_outlets[trail.fetched - 1]) }
  for end_index, end in @shelves[trail.last.shelf].design.ends {
    fewest = fewest_outlets[trail.fetched][fitting(end)]
    if trail.outlets < fewest and end.can_send() and @may_leave(trail.last, end_index, guesses) {
      for edit row in fewest_outlets[trail.fetched..] {
        row[fitting(end)] = min(row[fitting(end)], trail.outlets)
      }

      trails.push(Trail { ..trail, last: Step { ..trail.last, way_out: end_index } })
    }
  }
}

fn retrace(whole: Trail, trails: [Trail]) -> List<Step> {
  var steps = List.filled(whole.pieces, whole.last), trail = whole
  while trail.previous is some(at) {
    trail = trails[at]
    steps[trail.pieces - 1] = trail.last
  }

  steps
}
