// Finds the shortest ways from a computer to the screens, through the adapters that are left.
import ./bin { Bin, Design, Shelf }
import ./chain { Needs }
import ./hardware { End, Kind, Signal, carries }
import ./jacks { Jack, fitting, jack, jack_count }
import ./lanes { Lane, LaneSet, fitting_on, lane_count, lane_of, mates }
import ./signals { SignalRules }

// A route is a chain whose pieces are still only shelves. `fetched` is how many of those after the
// computer aren't at hand, which only happens in a repair. A step's `signal` is the one that
// leaves it, or that a screen is given.
pub data Step { shelf: Size, way_in: Size?, way_out: Size?, signal: Signal }
pub data Route { steps: List<Step>, fetched: Size, outlets: Int, arrival: Jack }

pub fn Route.computer(self) -> Size { @steps[0].shelf }
pub fn Route.screen(self) -> Size { @steps[@steps.size - 1].shelf }

// A lower cost is better: less to fetch, fewer pieces, fewer outlets, and then a simpler screen.
pub fn Route.cost(self) -> (Int, Int, Int, Int) { (@fetched, @steps.size, @outlets, @screen()) }

// An end that takes a picture in. `exits` are the lanes by which that can leave again.
pub data Inlet { shelf: Size, way_in: Size, exits: LaneSet }

// What one order can use of the bin.
pub type Stock {
  pub readonly shelves: [Shelf],
  pub readonly supply: List<Int>,  // how many on each shelf are strong enough
  pub readonly left: List<Int>,    // how many of those no desk has
  pub readonly outlets: Size?,
  pub readonly signals: SignalRules,
  at_hand: Size,                      // Parts on this many of the first shelves needn't be fetched.
  adapter_inlets: List<List<Inlet>>,  // by lane
  screen_inlets: List<List<Inlet>>,   // by jack
}

// Every shelf is at hand, unless `at_hand` says how many are.
pub fn Stock.new(bin: Bin, needs: Needs, at_hand: Size? = none) -> Stock {
  left = bin.shelves.map(shelf => shelf.count_at_least(needs.min_resolution))
  var stock = Stock {
    shelves: bin.shelves,
    signals: SignalRules.new(bin.shelves, left),
    supply: left,
    left,
    outlets: needs.outlets,
    at_hand: at_hand else bin.shelves.size,
    adapter_inlets: List.filled(lane_count, List<Inlet>()),
    screen_inlets: List.filled(jack_count, List<Inlet>()),
  }

  for at, shelf in bin.shelves {
    if shelf.design.kind != :computer and stock.left[at] > 0 { stock.add_inlets(at, shelf.design) }
  }

  stock
}

fn Stock.add_inlets(edit self, shelf: Size, design: Design) {
  for way_in, end in design.ends {
    if design.kind == :screen {
      inlet = Inlet { shelf, way_in, exits: LaneSet.empty() }
      @screen_inlets[jack(fitting(end), design.needs_power)].push(inlet)
    } else if end.can_receive() {
      for signal in Signal.all {
        if not carries(end.connector, signal) { continue }
        inlet = Inlet { shelf, way_in, exits: @signals.exits(design.ends, way_in, signal) }
        if not inlet.exits.is_empty() { @adapter_inlets[lane_of(end, signal)].push(inlet) }
      }
    }
  }
}

pub fn Stock.ends_of(self, shelf: Size) -> [End] { @shelves[shelf].design.ends }
pub fn Stock.outputs_of(self, shelf: Size) -> LaneSet { @signals.outputs(@ends_of(shelf)) }
pub fn Stock.kind_of(self, shelf: Size) -> Kind { @shelves[shelf].design.kind }

// Leaves out those that have nothing left.
pub fn Stock.shelves_of(self, kind: Kind) -> List<Size> {
  var found = List<Size>()
  for at, shelf in @shelves {
    if shelf.design.kind == kind and @left[at] > 0 { found.push(at) }
  }

  found
}

// Calls `visit` with each end by which a screen or an adapter can take a picture from this lane.
pub fn Stock.visit_inlets(self, lane_out: Lane, visit: fn(Inlet)) {
  for lane_in in mates[lane_out] {
    for needs_power in [false, true] {
      for inlet in @screen_inlets[jack(fitting_on(lane_in), needs_power)] { visit(inlet) }
    }

    for inlet in @adapter_inlets[lane_in] { visit(inlet) }
  }
}

pub fn Stock.can_supply(self, route: Route) -> Bool { @first_shortage(route) is none }

// Returns the first step whose shelf has fewer parts left than the route takes from it.
fn Stock.first_shortage(self, route: Route) -> Step? {
  route.steps.first_where(step => {
    route.steps.count(other => other.shelf == step.shelf) > @left[step.shelf]
  })
}

// A negative count puts parts back.
pub fn Stock.draw(edit self, shelf: Size, count: Int) { @left[shelf] -= count }

pub fn Stock.refill(edit self) { @left = @supply }

pub fn Stock.reserve(edit self, route: Route) {
  for step in route.steps { @left[step.shelf] -= 1 }
}

pub fn Stock.release(edit self, route: Route) {
  for step in route.steps { @left[step.shelf] += 1 }
}

// Returns the cheapest route from one end of a computer to each screen's jack that it can reach.
pub fn Stock.routes_from(self, computer: Size, way_out: Size) -> List<Route> {
  @sweep(computer, way_out, []).filter_map(route => @without_reuse(route, []))
}

pub fn Stock.cheapest_route(self, computer: Size) -> Route? {
  var routes = List<Route>()
  for way_out in 0..@ends_of(computer).size {
    // The nearest screens nearly always settle it, so the rest are only searched if they don't.
    nearest = @sweep(computer, way_out, [], stops_at_nearest: true).min_by(route => route.cost())
      else continue
    if @can_supply(nearest) {
      routes.push(nearest)
    } else {
      routes.append(@routes_from(computer, way_out))
    }
  }

  routes.min_by(route => route.cost())
}

// What a sweep is to assume about whether the picture goes in by one lane of an end.
data Guess { shelf: Size, way_in: Size, lane: Lane, enters: Bool }

// A sweep doesn't count parts, so it may go out along a cable, turn around in a coupler, and come
// back along the same cable when there's only one. Or it may use one cable for each signal. A real
// chain either goes in by that lane of that end or doesn't, so this tries each and misses none.
fn Stock.without_reuse(self, route: Route, guesses: [Guess]) -> Route? {
  reused = @first_shortage(route) else return copy route
  open = @entries(route, reused.shelf).first_where(entry => not guesses.has(entry))
    else panic("a sweep only goes in by the ends that were guessed, once those take every part")
  way_out = route.steps[0].way_out else panic("a computer has a way out")

  var found = List<Route>()
  for enters in [true, false] {
    narrowed = guesses + [Guess { ..open, enters }]
    routes = @sweep(route.computer(), way_out, narrowed)
    retry = routes.first_where(other => other.arrival == route.arrival) else continue

    // allow(may-not-terminate): each call has a guess about another end, and those run out.
    found.push(@without_reuse(retry, narrowed) else continue)
  }

  found.min_by(candidate => candidate.cost())
}

// Returns each way in which the route goes into a part from this shelf.
fn Stock.entries(self, route: Route, shelf: Size) -> List<Guess> {
  var found = List<Guess>()
  for at, step in route.steps {
    if step.shelf == shelf and step.way_in is some(way_in) {
      lane = lane_of(@ends_of(shelf)[way_in], route.steps[at - 1].signal)
      found.push(Guess { shelf, way_in, lane, enters: true })
    }
  }

  found
}

// A shortest chain never goes in by the same lane twice, so entering one end rules out its rivals.
// Without that, each cable that leads nowhere would double the number of guesses. It also takes one
// of its shelf's parts.
fn Stock.may_enter(self, inlet: Inlet, lane: Lane, guesses: [Guess]) -> Bool {
  var spare = @left[inlet.shelf]
  for guess in guesses {
    if (guess.shelf, guess.way_in, guess.lane) == (inlet.shelf, inlet.way_in, lane) {
      if not guess.enters { return false }
    } else if guess.enters {
      if guess.lane == lane { return false }
      if guess.shelf == inlet.shelf { spare -= 1 }
    }
  }

  spare > 0
}

// The start of a route, as its last step and the position of the trail that it extends.
data Trail { last: Step, previous: Size?, fetched: Size, pieces: Int, outlets: Int }

fn Trail.cost(self) -> (Int, Int, Int) { (@fetched, @pieces, @outlets) }

// Row n has, for each lane, the fewest outlets of a trail that got there by fetching at most n.
type FewestOutlets = List<[Int; lane_count]>

// Searches breadth first. A lane is visited again only by a trail that needs fewer outlets, or
// fetches less, than each earlier one. With `stops_at_nearest`, it only has to find the cheapest
// route of all.
fn Stock.sweep(
  self,
  computer: Size,
  way_out: Size,
  guesses: [Guess],
  stops_at_nearest: Bool = false,
) -> List<Route> {
  var trails = List<Trail>(), arrivals = Map<Jack, Trail>()
  var fewest_outlets: FewestOutlets = [[Int.max_value(); lane_count]]
  for signal in Signal.all {
    if not @signals.can_send(@ends_of(computer)[way_out], signal) { continue }
    last = Step { shelf: computer, way_in: none, way_out, signal }
    first = Trail { last, previous: none, fetched: 0, pieces: 1, outlets: @outlets_for(computer) }
    fewest_outlets[0][@lane_after(last)] = first.outlets
    trails.push(first)
  }

  var at = 0
  while at < trails.size {
    trail = trails[at]
    if stops_at_nearest
        and arrivals.any((_, whole) => whole.fetched == 0 and whole.pieces <= trail.pieces) {
      break
    }

    worth_reaching = lanes_above(fewest_outlets[trail.fetched], trail.outlets)
    for lane_in in mates[@lane_after(trail.last)] {
      for arrival in [jack(fitting_on(lane_in), false), jack(fitting_on(lane_in), true)] {
        inlet = @screen_inlets[arrival].first_where(each => @left[each.shelf] > 0) else continue
        whole = @extend(trail, at, inlet) else continue
        edit best = arrivals.get_or_insert(arrival, whole)
        if whole.cost() < best.cost() { best = whole }
      }

      for inlet in @adapter_inlets[lane_in] {
        if not inlet.exits.has_any(worth_reaching) or not @may_enter(inlet, lane_in, guesses) {
          continue
        }

        entered = @extend(trail, at, inlet) else continue
        @branch_out(entered, edit trails, edit fewest_outlets)
      }
    }

    at += 1
  }

  arrivals.map((arrival, whole) => Route {
    steps: retrace(whole, trails),
    fetched: whole.fetched,
    outlets: whole.outlets,
    arrival,
  })
}

// Returns the lanes that have only been reached with more outlets than this, if at all.
fn lanes_above(fewest_outlets: [Int; lane_count], outlets: Int) -> LaneSet {
  var found = LaneSet.empty()
  for lane, fewest in fewest_outlets {
    if fewest > outlets { found.add(lane) }
  }

  found
}

// Returns the lane by which the picture leaves a step that isn't a screen's.
pub fn Stock.lane_after(self, step: Step) -> Lane {
  way_out = step.way_out else panic("only a screen has no way out")
  lane_of(@ends_of(step.shelf)[way_out], step.signal)
}

// Returns none if there's no such part left, or no outlet for it.
fn Stock.extend(self, trail: Trail, position: Size, inlet: Inlet) -> Trail? {
  outlets = trail.outlets + @outlets_for(inlet.shelf)
  if @left[inlet.shelf] == 0 or (@outlets is some(most) and outlets > most) { return none }
  last = Step { shelf: inlet.shelf, way_in: inlet.way_in, way_out: none, signal: trail.last.signal }
  fetched = trail.fetched + if inlet.shelf < @at_hand { 0 } else { 1 }
  Trail { last, previous: position, fetched, pieces: trail.pieces + 1, outlets }
}

pub fn Stock.outlets_for(self, shelf: Size) -> Int {
  if @shelves[shelf].design.needs_power { 1 } else { 0 }
}

// Queues a trail once for each lane by which the picture could usefully leave its last piece.
fn Stock.branch_out(
  self,
  trail: Trail,
  edit trails: List<Trail>,
  edit fewest_outlets: FewestOutlets,
) {
  if trail.fetched == fewest_outlets.size { fewest_outlets.push(fewest_outlets[trail.fetched - 1]) }
  last = trail.last
  way_in = last.way_in else panic("only a computer has no way in")
  ends = @ends_of(last.shelf)
  for way_out, end in ends {
    for signal in Signal.all {
      lane = lane_of(end, signal)
      if trail.outlets < fewest_outlets[trail.fetched][lane]
          and @signals.can_pass(ends, way_in, last.signal, way_out, signal) {
        for edit row in fewest_outlets[trail.fetched..] {
          row[lane] = min(row[lane], trail.outlets)
        }

        trails.push(Trail { ..trail, last: Step { ..last, way_out, signal } })
      }
    }
  }
}

fn retrace(whole: Trail, trails: [Trail]) -> List<Step> {
  var steps = List.filled(whole.pieces, whole.last), trail = whole
  while trail.previous is some(at) {
    trail = trails[at]
    steps[trail.pieces - 1] = trail.last
  }

  steps
}
