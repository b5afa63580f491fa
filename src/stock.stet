// Counts the parts that one order can use, and says which of them can follow a lane.
import ./bin { Bin, Design, Shelf }
import ./hardware { End, Kind, Signal, carries }
import ./jacks { fitting, jack, jack_count }
import ./lanes { Lane, LaneSet, fitting_on, lane_count, lane_of, mates }
import ./needs { Needs }
import ./route { Route, Step }
import ./signals { SignalRules }

// An end that takes a picture in. `exits` are the lanes by which that can leave again.
pub data Inlet { shelf: Size, way_in: Size, exits: LaneSet }

pub type Stock {
  pub readonly shelves: [Shelf],
  pub readonly supply: List<Int>,  // how many on each shelf are strong enough
  pub readonly left: List<Int>,    // how many of those no desk has
  pub readonly outlets: Size?,
  pub readonly at_hand: Size,  // Parts on this many of the first shelves needn't be fetched.
  pub readonly signals: SignalRules,
  pub readonly adapter_inlets: List<List<Inlet>>,  // by lane
  pub readonly screen_inlets: List<List<Inlet>>,   // by jack
}

// Every shelf is at hand, unless `at_hand` says how many are.
pub fn Stock.new(bin: Bin, needs: Needs, at_hand: Size? = none) -> Stock {
  left = bin.shelves.map(shelf => shelf.count_at_least(needs.min_resolution))
  var stock = Stock {
    shelves: bin.shelves,
    signals: SignalRules.new(bin.shelves, left),
    supply: left,
    left,
    outlets: needs.outlets,
    at_hand: at_hand else bin.shelves.size,
    adapter_inlets: List.filled(lane_count, List<Inlet>()),
    screen_inlets: List.filled(jack_count, List<Inlet>()),
  }

  for at, shelf in bin.shelves {
    if shelf.design.kind != :computer and stock.left[at] > 0 { stock.add_inlets(at, shelf.design) }
  }

  stock
}

fn Stock.add_inlets(edit self, shelf: Size, design: Design) {
  for way_in, end in design.ends {
    if design.kind == :screen {
      inlet = Inlet { shelf, way_in, exits: LaneSet.empty() }
      @screen_inlets[jack(fitting(end), design.needs_power)].push(inlet)
    } else if end.can_receive() {
      for signal in Signal.all {
        if not carries(end.connector, signal) { continue }
        inlet = Inlet { shelf, way_in, exits: @signals.exits(design.ends, way_in, signal) }
        if not inlet.exits.is_empty() { @adapter_inlets[lane_of(end, signal)].push(inlet) }
      }
    }
  }
}

// ## What the shelves hold

pub fn Stock.kind_of(self, shelf: Size) -> Kind { @shelves[shelf].design.kind }
pub fn Stock.ends_of(self, shelf: Size) -> [End] { @shelves[shelf].design.ends }
pub fn Stock.outputs_of(self, shelf: Size) -> LaneSet { @signals.outputs(@ends_of(shelf)) }

pub fn Stock.outlets_for(self, shelf: Size) -> Int {
  if @shelves[shelf].design.needs_power { 1 } else { 0 }
}

// Returns the lane by which the picture leaves a step that isn't a screen's.
pub fn Stock.lane_after(self, step: Step) -> Lane {
  way_out = step.way_out else panic("only a screen has no way out")
  lane_of(@ends_of(step.shelf)[way_out], step.signal)
}

// Calls `visit` with each end by which a screen or an adapter can take a picture from this lane.
pub fn Stock.visit_inlets(self, lane_out: Lane, visit: fn(Inlet)) {
  for lane_in in mates[lane_out] {
    for needs_power in [false, true] {
      for inlet in @screen_inlets[jack(fitting_on(lane_in), needs_power)] { visit(inlet) }
    }

    for inlet in @adapter_inlets[lane_in] { visit(inlet) }
  }
}

// ## What is left

// Leaves out those that have nothing left.
pub fn Stock.shelves_of(self, kind: Kind) -> List<Size> {
  var found = List<Size>()
  for at, shelf in @shelves {
    if shelf.design.kind == kind and @left[at] > 0 { found.push(at) }
  }

  found
}

pub fn Stock.can_supply(self, route: Route) -> Bool { @first_shortage(route) is none }

// Returns the first step whose shelf has fewer parts left than the route takes from it.
pub fn Stock.first_shortage(self, route: Route) -> Step? {
  route.steps.first_where(step => {
    route.steps.count(other => other.shelf == step.shelf) > @left[step.shelf]
  })
}

// A negative count puts parts back.
pub fn Stock.draw(edit self, shelf: Size, count: Int) { @left[shelf] -= count }

pub fn Stock.refill(edit self) { @left = @supply }

pub fn Stock.reserve(edit self, route: Route) {
  for step in route.steps { @left[step.shelf] -= 1 }
}

pub fn Stock.release(edit self, route: Route) {
  for step in route.steps { @left[step.shelf] += 1 }
}
