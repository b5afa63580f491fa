// Finds the shortest ways from a computer to the screens, through the adapters that are left.
import ./bin { Bin, Shelf }
import ./chain { Needs }
import ./hardware { Connector, Direction, End, Gender, Kind }

// A route is a chain whose pieces are still only shelves.
pub data Step { shelf: Size, way_in: Size?, way_out: Size? }
pub data Route { steps: List<Step>, outlets: Int }

pub fn Route.computer(self) -> Size { @steps[0].shelf }
pub fn Route.screen(self) -> Size { @steps[@steps.size - 1].shelf }

// A lower cost is better: fewer pieces, then fewer outlets, and then a simpler screen.
pub fn Route.cost(self) -> (Int, Int, Int) { (@steps.size, @outlets, @screen()) }

// A fitting is a connector of one gender, as a number.
const fitting_count = Connector.all.size * 2

fn fitting(connector: Connector, gender: Gender) -> Size { Int(connector) * 2 + Int(gender) }

fn fitting_that_mates(end: End) -> Size {
  fitting(end.connector, if end.gender == :plug { :socket } else { :plug })
}

data Inlet { shelf: Size, end: Size }

// What one order can use of the bin.
pub type Stock {
  pub readonly shelves: [Shelf],
  pub readonly left: List<Int>,  // how many on each shelf are free, and strong enough
  outlets: Size?,
  inlets: List<List<Inlet>>,  // for each fitting, the ends of that kind that take a picture in
}

pub fn Stock.new(bin: Bin, needs: Needs) -> Stock {
  left = bin.shelves.map(shelf => shelf.count_at_least(needs.min_resolution))
  var inlets = List.filled(fitting_count, List<Inlet>())
  for shelf_index, shelf in bin.shelves {
    if left[shelf_index] == 0 or shelf.design.kind == :computer { continue }
    for end_index, end in shelf.design.ends {
      if end.can_receive() {
        inlets[fitting(end.connector, end.gender)].push(Inlet {
          shelf: shelf_index,
          end: end_index,
        })
      }
    }
  }

  Stock { shelves: bin.shelves, left, outlets: needs.outlets, inlets }
}

pub fn Stock.reserve(edit self, route: Route) {
  for step in route.steps { @left[step.shelf] -= 1 }
}

pub fn Stock.release(edit self, route: Route) {
  for step in route.steps { @left[step.shelf] += 1 }
}

pub fn Stock.has_any(self, kind: Kind) -> Bool {
  any at in 0..@shelves.size { @shelves[at].design.kind == kind and @left[at] > 0 }
}

// Returns the cheapest route from a computer's shelf to each shelf of screens that it can reach.
pub fn Stock.routes_from(self, computer: Size) -> List<Route> {
  @sweep(computer, []).filter_map(route => @without_reuse(route, []))
}

// A two-way end that a sweep may use only as an input, or only as an output.
data OneWay { shelf: Size, end: Size, direction: Direction }

// A sweep doesn't count parts, so it may go out along a cable, turn around in a coupler, and come
// back along the same cable when there's only one. A shortest route reuses a shelf only like that,
// leaving by the end that it first entered, since it could otherwise skip what's in between. A real
// chain uses that end in one direction at most, so this tries each and misses none.
fn Stock.without_reuse(self, route: Route, one_way: [OneWay]) -> Route? {
  reused = route.steps.first_where(step => {
    route.steps.count(other => other.shelf == step.shelf) > @left[step.shelf]
  }) else return copy route

  end = reused.way_in else panic("only an adapter can be reused")

  var found = List<Route>()
  for direction in [Direction.input, :output] {
    var narrowed = copy one_way
    narrowed.push(OneWay { shelf: reused.shelf, end, direction })
    routes = @sweep(route.computer(), narrowed)
    retry = routes.first_where(other => other.screen() == route.screen()) else continue
    found.push(@without_reuse(retry, narrowed) else continue)
  }

  found.min_by(candidate => candidate.cost())
}

// The start of a route, as its last step and the position of the trail that it extends.
data Trail { last: Step, previous: Size?, pieces: Int, outlets: Int }

// Searches breadth first. A fitting is visited again only by a trail that needs fewer outlets.
fn Stock.sweep(self, computer: Size, one_way: [OneWay]) -> List<Route> {
  var trails = List<Trail>(), arrivals = Map<Size, Trail>()
  var fewest_outlets = [Int.max_value(); fitting_count]

  start = Step { shelf: computer, way_in: none, way_out: none }
  first = Trail { last: start, previous: none, pieces: 1, outlets: @outlets_for(computer) }
  @branch_out(first, one_way, edit trails, edit fewest_outlets)

  var at = 0
  while at < trails.size {
    trail = trails[at]
    open_end = trail.last.way_out else panic("a trail that's queued has a way out")
    for inlet in @inlets[fitting_that_mates(@shelves[trail.last.shelf].design.ends[open_end])] {
      if @left[inlet.shelf] == 0 { continue }
      if one_way.has(OneWay { shelf: inlet.shelf, end: inlet.end, direction: :output }) { continue }

      outlets = trail.outlets + @outlets_for(inlet.shelf)
      if @outlets is some(most) and outlets > most { continue }

      last = Step { shelf: inlet.shelf, way_in: inlet.end, way_out: none }
      longer = Trail { last, previous: at, pieces: trail.pieces + 1, outlets }
      if @shelves[inlet.shelf].design.kind == :adapter {
        @branch_out(longer, one_way, edit trails, edit fewest_outlets)
      } else {
        edit best = arrivals.get_or_insert(inlet.shelf, longer)
        if longer.pieces == best.pieces and longer.outlets < best.outlets { best = longer }
      }
    }

    at += 1
  }

  arrivals.map((_, arrival) => retrace(arrival, trails))
}

fn Stock.outlets_for(self, shelf: Size) -> Int {
  if @shelves[shelf].design.needs_power { 1 } else { 0 }
}

// Queues a trail once for each end by which the picture could usefully leave its last piece.
fn Stock.branch_out(
  self,
  trail: Trail,
  one_way: [OneWay],
  edit trails: List<Trail>,
  edit fewest_outlets: [Int; fitting_count],
) {
  shelf = trail.last.shelf
  for end_index, end in @shelves[shelf].design.ends {
    if not end.can_send() or trail.last.way_in == end_index { continue }
    if one_way.has(OneWay { shelf, end: end_index, direction: :input }) { continue }

    edit fewest = fewest_outlets[fitting(end.connector, end.gender)]
    if trail.outlets < fewest {
      fewest = trail.outlets
      trails.push(Trail { ..trail, last: Step { ..trail.last, way_out: end_index } })
    }
  }
}

fn retrace(arrival: Trail, trails: [Trail]) -> Route {
  var steps = List.filled(arrival.pieces, arrival.last), trail = arrival
  while trail.previous is some(at) {
    trail = trails[at]
    steps[trail.pieces - 1] = trail.last
  }

  Route { steps, outlets: arrival.outlets }
}
