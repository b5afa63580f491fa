// Finds the shortest ways from a computer to the screens, through the adapters that are left.
import ./bin { Bin, Shelf }
import ./chain { Needs }
import ./hardware { End, Kind, Signal, are_one_end, carries, carries_both, is_plain_wire }
import ./jacks { Jack, fitting, fitting_count, jack, jack_count, lane, lane_count, mates }

// A route is a chain whose pieces are still only shelves. `fetched` is how many of those after the
// computer aren't at hand, which only happens in a repair. A step's `signal` is the one that
// leaves it, or that a screen is given.
pub data Step { shelf: Size, way_in: Size?, way_out: Size?, signal: Signal }
pub data Route { steps: List<Step>, fetched: Size, outlets: Int, arrival: Jack }

pub fn Route.computer(self) -> Size { @steps[0].shelf }
pub fn Route.screen(self) -> Size { @steps[@steps.size - 1].shelf }

// A lower cost is better: less to fetch, fewer pieces, fewer outlets, and then a simpler screen.
pub fn Route.cost(self) -> (Int, Int, Int, Int) { (@fetched, @steps.size, @outlets, @screen()) }

// An end that takes a picture in.
pub data Inlet { shelf: Size, end: Size }

// What one order can use of the bin.
pub type Stock {
  pub readonly shelves: [Shelf],
  pub readonly supply: List<Int>,  // how many on each shelf are strong enough
  pub readonly left: List<Int>,    // how many of those no desk has
  pub readonly outlets: Size?,
  has_analog_wire: Bool,
  at_hand: Size,                      // Parts on this many of the first shelves needn't be fetched.
  adapter_inlets: List<List<Inlet>>,  // by fitting
  screen_inlets: List<List<Inlet>>,   // by jack
}

// Every shelf is at hand, unless `at_hand` says how many are.
pub fn Stock.new(bin: Bin, needs: Needs, at_hand: Size? = none) -> Stock {
  left = bin.shelves.map(shelf => shelf.count_at_least(needs.min_resolution))
  var adapter_inlets = List.filled(fitting_count, List<Inlet>())
  var screen_inlets = List.filled(jack_count, List<Inlet>())
  var has_analog_wire = false
  for shelf_index, shelf in bin.shelves {
    if left[shelf_index] == 0 { continue }
    if is_analog_wire(shelf.design.ends) { has_analog_wire = true }
    for end_index, end in shelf.design.ends {
      if not end.can_receive() { continue }
      inlet = Inlet { shelf: shelf_index, end: end_index }
      match shelf.design.kind {
        :adapter => adapter_inlets[fitting(end)].push(inlet)
        :screen => screen_inlets[jack(fitting(end), shelf.design.needs_power)].push(inlet)
        :computer => {}
      }
    }
  }

  Stock {
    shelves: bin.shelves,
    supply: left,
    left,
    outlets: needs.outlets,
    has_analog_wire,
    at_hand: at_hand else bin.shelves.size,
    adapter_inlets,
    screen_inlets,
  }
}

// Whether it's plain wire from a VGA end.
fn is_analog_wire(ends: [End]) -> Bool {
  for way_in, end in ends {
    if carries(end.connector, :digital) { continue }
    for way_out in 0..ends.size {
      if is_plain_wire(ends, way_in, way_out) { return true }
    }
  }

  false
}

// Whether a picture can leave a part by this end, as this signal. It came in by `way_in`, as
// `given`, unless the part is a computer.
pub fn Stock.can_pass(
  self,
  shelf: Size,
  way_in: Size?,
  given: Signal,
  way_out: Size,
  signal: Signal,
) -> Bool {
  ends = @shelves[shelf].design.ends
  connector = ends[way_out].connector
  if not ends[way_out].can_send() or not carries(connector, signal) { return false }

  // Only wire from a VGA end needs DVI-I's analog pins. Leaving them out keeps a plain case plain.
  if signal == :analog and carries_both(connector) and not @has_analog_wire { return false }
  at = way_in else return true
  not are_one_end(ends, at, way_out) and (signal == given or not is_plain_wire(ends, at, way_out))
}

pub fn Stock.kind_of(self, shelf: Size) -> Kind { @shelves[shelf].design.kind }

// Leaves out those that have nothing left.
pub fn Stock.shelves_of(self, kind: Kind) -> List<Size> {
  var found = List<Size>()
  for at, shelf in @shelves {
    if shelf.design.kind == kind and @left[at] > 0 { found.push(at) }
  }

  found
}

// Returns the ends of this fitting by which a screen or an adapter takes a picture in.
pub fn Stock.inlets(self, wanted: Size) -> List<Inlet> {
  @screen_inlets[jack(wanted, false)] + @screen_inlets[jack(wanted, true)] + @adapter_inlets[wanted]
}

pub fn Stock.can_supply(self, route: Route) -> Bool { @first_shortage(route) is none }

// Returns the first step whose shelf has fewer parts left than the route takes from it.
fn Stock.first_shortage(self, route: Route) -> Step? {
  route.steps.first_where(step => {
    route.steps.count(other => other.shelf == step.shelf) > @left[step.shelf]
  })
}

// A negative count puts parts back.
pub fn Stock.draw(edit self, shelf: Size, count: Int) { @left[shelf] -= count }

pub fn Stock.refill(edit self) { @left = @supply }

pub fn Stock.reserve(edit self, route: Route) {
  for step in route.steps { @left[step.shelf] -= 1 }
}

pub fn Stock.release(edit self, route: Route) {
  for step in route.steps { @left[step.shelf] += 1 }
}

// Returns the cheapest route from one end of a computer to each screen's jack that it can reach.
pub fn Stock.routes_from(self, computer: Size, way_out: Size) -> List<Route> {
  @sweep(computer, way_out, []).filter_map(route => @without_reuse(route, []))
}

pub fn Stock.cheapest_route(self, computer: Size) -> Route? {
  var routes = List<Route>()
  for way_out in 0..@shelves[computer].design.ends.size {
    // The nearest screens nearly always settle it, so the rest are only searched if they don't.
    nearest = @sweep(computer, way_out, [], stops_at_nearest: true).min_by(route => route.cost())
      else continue
    if @can_supply(nearest) {
      routes.push(nearest)
    } else {
      routes.append(@routes_from(computer, way_out))
    }
  }

  routes.min_by(route => route.cost())
}

// What a sweep is to assume about whether a signal goes in by an end.
data Guess { inlet: Inlet, signal: Signal, enters: Bool }

// A sweep doesn't count parts, so it may go out along a cable, turn around in a coupler, and come
// back along the same cable when there's only one. Or it may use one cable for each signal. A real
// chain either goes in by such an end with that signal or doesn't, so this tries each and misses
// none.
fn Stock.without_reuse(self, route: Route, guesses: [Guess]) -> Route? {
  reused = @first_shortage(route) else return copy route
  open = entries(route, reused.shelf).first_where(entry => not guesses.has(entry))
    else panic("a sweep only goes in by the ends that were guessed, once those take every part")
  way_out = route.steps[0].way_out else panic("a computer has a way out")

  var found = List<Route>()
  for enters in [true, false] {
    narrowed = guesses + [Guess { ..open, enters }]
    routes = @sweep(route.computer(), way_out, narrowed)
    retry = routes.first_where(other => other.arrival == route.arrival) else continue

    // allow(may-not-terminate): each call has a guess about another end, and those run out.
    found.push(@without_reuse(retry, narrowed) else continue)
  }

  found.min_by(candidate => candidate.cost())
}

// Returns each way in which the route goes into a part from this shelf.
fn entries(route: Route, shelf: Size) -> List<Guess> {
  var found = List<Guess>()
  for at, step in route.steps {
    if step.shelf == shelf and step.way_in is some(end) {
      inlet = Inlet { shelf, end }
      found.push(Guess { inlet, signal: route.steps[at - 1].signal, enters: true })
    }
  }

  found
}

// A shortest chain never goes in by the same lane twice, so entering one end rules out its rivals.
// Without that, each cable that leads nowhere would double the number of guesses. It also takes one
// of its shelf's parts.
fn Stock.may_enter(self, inlet: Inlet, signal: Signal, guesses: [Guess]) -> Bool {
  var spare = @left[inlet.shelf]
  for guess in guesses {
    if guess.signal == signal and guess.inlet == inlet {
      if not guess.enters { return false }
    } else if guess.enters {
      if guess.signal == signal and @fitting_of(guess.inlet) == @fitting_of(inlet) { return false }
      if guess.inlet.shelf == inlet.shelf { spare -= 1 }
    }
  }

  spare > 0
}

fn Stock.fitting_of(self, inlet: Inlet) -> Size {
  fitting(@shelves[inlet.shelf].design.ends[inlet.end])
}

// The start of a route, as its last step and the position of the trail that it extends.
data Trail { last: Step, previous: Size?, fetched: Size, pieces: Int, outlets: Int }

fn Trail.cost(self) -> (Int, Int, Int) { (@fetched, @pieces, @outlets) }

// Row n has, for each lane, the fewest outlets of a trail that got there by fetching at most n.
type FewestOutlets = List<[Int; lane_count]>

// Searches breadth first. A lane is visited again only by a trail that needs fewer outlets, or
// fetches less, than each earlier one. With `stops_at_nearest`, it only has to find the cheapest
// route of all.
fn Stock.sweep(
  self,
  computer: Size,
  way_out: Size,
  guesses: [Guess],
  stops_at_nearest: Bool = false,
) -> List<Route> {
  var trails = List<Trail>(), arrivals = Map<Jack, Trail>()
  var fewest_outlets: FewestOutlets = [[Int.max_value(); lane_count]]
  for signal in Signal.all {
    if not @can_pass(computer, none, signal, way_out, signal) { continue }
    last = Step { shelf: computer, way_in: none, way_out, signal }
    first = Trail { last, previous: none, fetched: 0, pieces: 1, outlets: @outlets_for(computer) }
    fewest_outlets[0][@lane_after(last)] = first.outlets
    trails.push(first)
  }

  var at = 0
  while at < trails.size {
    trail = trails[at]
    if stops_at_nearest
        and arrivals.any((_, whole) => whole.fetched == 0 and whole.pieces <= trail.pieces) {
      break
    }

    for wanted in mates[@lane_after(trail.last)] {
      for arrival in [jack(wanted, false), jack(wanted, true)] {
        inlet = @screen_inlets[arrival].first_where(each => @left[each.shelf] > 0) else continue
        whole = @extend(trail, at, inlet) else continue
        edit best = arrivals.get_or_insert(arrival, whole)
        if whole.cost() < best.cost() { best = whole }
      }

      for inlet in @adapter_inlets[wanted] {
        if not @may_enter(inlet, trail.last.signal, guesses) { continue }
        entered = @extend(trail, at, inlet) else continue
        @branch_out(entered, edit trails, edit fewest_outlets)
      }
    }

    at += 1
  }

  arrivals.map((arrival, whole) => Route {
    steps: retrace(whole, trails),
    fetched: whole.fetched,
    outlets: whole.outlets,
    arrival,
  })
}

// Returns the lane by which the picture leaves a step that isn't a screen's.
pub fn Stock.lane_after(self, step: Step) -> Size {
  way_out = step.way_out else panic("only a screen has no way out")
  lane(@shelves[step.shelf].design.ends[way_out], step.signal)
}

// Returns none if there's no such part left, or no outlet for it.
fn Stock.extend(self, trail: Trail, position: Size, inlet: Inlet) -> Trail? {
  outlets = trail.outlets + @outlets_for(inlet.shelf)
  if @left[inlet.shelf] == 0 or (@outlets is some(most) and outlets > most) { return none }
  last = Step { shelf: inlet.shelf, way_in: inlet.end, way_out: none, signal: trail.last.signal }
  fetched = trail.fetched + if inlet.shelf < @at_hand { 0 } else { 1 }
  Trail { last, previous: position, fetched, pieces: trail.pieces + 1, outlets }
}

pub fn Stock.outlets_for(self, shelf: Size) -> Int {
  if @shelves[shelf].design.needs_power { 1 } else { 0 }
}

// Queues a trail once for each lane by which the picture could usefully leave its last piece.
fn Stock.branch_out(
  self,
  trail: Trail,
  edit trails: List<Trail>,
  edit fewest_outlets: FewestOutlets,
) {
  if trail.fetched == fewest_outlets.size { fewest_outlets.push(fewest_outlets[trail.fetched - 1]) }
  last = trail.last
  for way_out, end in @shelves[last.shelf].design.ends {
    for signal in Signal.all {
      out = lane(end, signal)
      if trail.outlets < fewest_outlets[trail.fetched][out]
          and @can_pass(last.shelf, last.way_in, last.signal, way_out, signal) {
        for edit row in fewest_outlets[trail.fetched..] { row[out] = min(row[out], trail.outlets) }
        trails.push(Trail { ..trail, last: Step { ..last, way_out, signal } })
      }
    }
  }
}

fn retrace(whole: Trail, trails: [Trail]) -> List<Step> {
  var steps = List.filled(whole.pieces, whole.last), trail = whole
  while trail.previous is some(at) {
    trail = trails[at]
    steps[trail.pieces - 1] = trail.last
  }

  steps
}
