// One breadth-first pass from an end of a computer to the screens. It skips empty shelves, but
// doesn't count how many parts a route takes from each, so search.stet has to check that.
import ./guesses { Guess, may_enter }
import ./hardware { Signal }
import ./jacks { Jack, jack }
import ./lanes { LaneSet, fitting_on, lane_count, lane_of, mates }
import ./route { Route, Step }
import ./stock { Inlet, Stock }

// The start of a route, as its last step and the position of the trail that it extends.
data Trail { last: Step, previous: Size?, fetched: Size, pieces: Int, outlets: Int }

fn Trail.cost(self) -> (Int, Int, Int) { (@fetched, @pieces, @outlets) }

// Row n has, for each lane, the fewest outlets of a trail that got there by fetching at most n.
type FewestOutlets = List<[Int; lane_count]>

// Returns the cheapest route to each jack that it reaches. A lane is visited again only by a trail
// that needs fewer outlets, or fetches less, than each earlier one. With `stops_at_nearest`, it
// only has to find the cheapest route of all.
pub fn sweep(
  stock: Stock,
  computer: Size,
  way_out: Size,
  guesses: [Guess],
  stops_at_nearest: Bool = false,
) -> List<Route> {
  var trails = List<Trail>(), arrivals = Map<Jack, Trail>()
  var fewest_outlets: FewestOutlets = [[Int.max_value(); lane_count]]
  for signal in Signal.all {
    if not stock.signals.can_send(stock.ends_of(computer)[way_out], signal) { continue }
    last = Step { shelf: computer, way_in: none, way_out, signal }
    first = Trail {
      last,
      previous: none,
      fetched: 0,
      pieces: 1,
      outlets: stock.outlets_for(computer),
    }

    fewest_outlets[0][stock.lane_after(last)] = first.outlets
    trails.push(first)
  }

  var at = 0
  while at < trails.size {
    trail = trails[at]
    if stops_at_nearest
        and arrivals.any((_, whole) => whole.fetched == 0 and whole.pieces <= trail.pieces) {
      break
    }

    worth_reaching = lanes_above(fewest_outlets[trail.fetched], trail.outlets)
    for lane_in in mates[stock.lane_after(trail.last)] {
      for arrival in [jack(fitting_on(lane_in), false), jack(fitting_on(lane_in), true)] {
        inlet =
          stock.screen_inlets[arrival].first_where(each => stock.left[each.shelf] > 0) else continue
        whole = extend(stock, trail, at, inlet) else continue
        edit best = arrivals.get_or_insert(arrival, whole)
        if whole.cost() < best.cost() { best = whole }
      }

      for inlet in stock.adapter_inlets[lane_in] {
        if not inlet.exits.has_any(worth_reaching)
            or not may_enter(stock, inlet, lane_in, guesses) {
          continue
        }

        entered = extend(stock, trail, at, inlet) else continue
        branch_out(stock, entered, edit trails, edit fewest_outlets)
      }
    }

    at += 1
  }

  arrivals.map((arrival, whole) => Route {
    steps: retrace(whole, trails),
    fetched: whole.fetched,
    outlets: whole.outlets,
    arrival,
  })
}

// Returns the lanes that have only been reached with more outlets than this, if at all.
fn lanes_above(fewest_outlets: [Int; lane_count], outlets: Int) -> LaneSet {
  var found = LaneSet.empty()
  for lane, fewest in fewest_outlets {
    if fewest > outlets { found.add(lane) }
  }

  found
}

// Returns none if there's no such part left, or no outlet for it.
fn extend(stock: Stock, trail: Trail, position: Size, inlet: Inlet) -> Trail? {
  outlets = trail.outlets + stock.outlets_for(inlet.shelf)
  if stock.left[inlet.shelf] == 0 or (stock.outlets is some(most) and outlets > most) {
    return none
  }

  last = Step { shelf: inlet.shelf, way_in: inlet.way_in, way_out: none, signal: trail.last.signal }
  fetched = trail.fetched + if inlet.shelf < stock.at_hand { 0 } else { 1 }
  Trail { last, previous: position, fetched, pieces: trail.pieces + 1, outlets }
}

// Queues a trail once for each lane by which the picture could usefully leave its last piece.
fn branch_out(
  stock: Stock,
  trail: Trail,
  edit trails: List<Trail>,
  edit fewest_outlets: FewestOutlets,
) {
  if trail.fetched == fewest_outlets.size { fewest_outlets.push(fewest_outlets[trail.fetched - 1]) }
  last = trail.last
  way_in = last.way_in else panic("only a computer has no way in")
  ends = stock.ends_of(last.shelf)
  for way_out, end in ends {
    for signal in Signal.all {
      lane = lane_of(end, signal)
      if trail.outlets < fewest_outlets[trail.fetched][lane]
          and stock.signals.can_pass(ends, way_in, last.signal, way_out, signal) {
        for edit row in fewest_outlets[trail.fetched..] {
          row[lane] = min(row[lane], trail.outlets)
        }

        trails.push(Trail { ..trail, last: Step { ..last, way_out, signal } })
      }
    }
  }
}

fn retrace(whole: Trail, trails: [Trail]) -> List<Step> {
  var steps = List.filled(whole.pieces, whole.last), trail = whole
  while trail.previous is some(at) {
    trail = trails[at]
    steps[trail.pieces - 1] = trail.last
  }

  steps
}
