// A plan's desks as a flow through a network, with a path from a computer to `done` for each. It
// counts the pictures on each link and forgets whose they are, so one change can reroute any number
// of desks.
import ./lanes { Lane, LaneSet }
import ./route { Route }
import ./stock { Stock }

// One way of using a shelf. Any picture that goes in may come out by any of the `exits`, and its
// desk has then taken this many outlets.
//
// In a plain case each shelf has just one gate. An HDMI-to-DVI cable has one for each direction,
// a DVI-I cable may have one for each signal, and a limit on outlets gives an adapter one for each
// count. A shelf's gates share its parts.
pub data Gate { shelf: Size, exits: LaneSet, outlets: Int }

// An end that the picture has reached, with the outlets that it took to get there.
pub data OpenEnd { lane: Lane, outlets: Int }

// Each picture that passes from a gate's entry to its exit takes one part.
pub type Node = entry(Gate) | exit(Gate) | open(OpenEnd) | done

// How many more pictures each link is to carry, by its start and its end.
pub type Change = Map<(Node, Node), Int>

pub type Flow {
  outlets: Size?,                      // If there's no limit, outlets aren't counted.
  inflows: Map<Node, Map<Node, Int>>,  // by a link's end, and then its start, unless it's 0
  gates: Map<Size, Set<Gate>>,         // by shelf, those that have ever been used
}

pub fn Flow.new(stock: Stock) -> Flow {
  Flow { outlets: limit_that_matters(stock), inflows: Map(), gates: Map() }
}

// A chain needn't come out by the same lane twice, which bounds the outlets that it can need.
fn limit_that_matters(stock: Stock) -> Size? {
  limit = try stock.outlets
  var powered = LaneSet.empty()
  for shelf in stock.shelves_of(:adapter) {
    if stock.shelves[shelf].design.needs_power { powered.add_all(stock.outputs_of(shelf)) }
  }

  if limit < 2 + powered.size() { limit } else { none }
}

// Returns none if a desk that has already taken `outlets` has none left for this part.
pub fn Flow.gate(self, stock: Stock, shelf: Size, exits: LaneSet, outlets: Int) -> Gate? {
  limit = @outlets else return Gate { shelf, exits, outlets: 0 }
  total = outlets + stock.outlets_for(shelf)
  if total > limit { return none }

  // Nothing follows a screen, so it needs only one gate.
  Gate { shelf, exits, outlets: if stock.kind_of(shelf) == :screen { 0 } else { total } }
}

// Calls `visit` with the end of each link that starts here.
pub fn Flow.follow(self, stock: Stock, node: Node, visit: fn(Node)) {
  match node {
    :entry(gate) => visit(:exit(gate))
    :exit(gate) => {
      if stock.kind_of(gate.shelf) == :screen { visit(:done) }
      gate.exits.for_each(lane => visit(:open(OpenEnd { lane, outlets: gate.outlets })))
    }
    :open(end) => stock.visit_inlets(end.lane, inlet => {
      if @gate(stock, inlet.shelf, inlet.exits, end.outlets) is some(gate) { visit(:entry(gate)) }
    })
    :done => {}
  }
}

// Calls `visit` with the start of each link that carries a picture here.
pub fn Flow.follow_back(self, node: Node, visit: fn(Node)) {
  starts = @inflows.get(node) else return
  for start, _ in starts { visit(start) }
}

pub fn Flow.count(self, from: Node, to: Node) -> Int { @inflows.get(to)?.get(from) else 0 }
pub fn Flow.through(self, gate: Gate) -> Int { @count(:entry(gate), :exit(gate)) }

pub fn Flow.gates_of(self, shelf: Size) -> List<Gate> { @gates.get(shelf)?.keys() else [] }

// Returns the change that adds one desk with this route.
pub fn Flow.change_for(self, stock: Stock, route: Route) -> Change {
  var path = List<Node>(), outlets = 0
  for at, step in route.steps {
    exits = if step.way_in is some(way_in) {
      stock.signals.exits(stock.ends_of(step.shelf), way_in, route.steps[at - 1].signal)
    } else {
      stock.outputs_of(step.shelf)
    }

    gate = @gate(stock, step.shelf, exits, outlets) else panic("a route keeps to the limit")
    outlets = gate.outlets
    path.extend([:entry(gate), :exit(gate)])
    path.push(
      if step.way_out is none {
        :done
      } else {
        :open(OpenEnd { lane: stock.lane_after(step), outlets })
      }
    )
  }

  var change = Change()
  for at in 1..path.size { change.increment((path[at - 1], path[at])) }
  change
}

// Makes a change this many times, or undoes it if that's negative. The stock may be overdrawn.
pub fn Flow.apply(edit self, edit stock: Stock, change: Change, times: Int) {
  for (from, to), count in change {
    edit starts = @inflows.get_or_insert(to, Map())
    starts.get_or_insert(from, 0) += count * times
    if starts[from] == 0 { starts.swap_remove(from) }
    if from is :entry(gate) {
      stock.draw(gate.shelf, count * times)
      @gates.get_or_insert(gate.shelf, Set()).add(gate)
    }
  }
}

// Makes a change that adds a desk as many times as it can be made, up to `most`, and says how many.
pub fn Flow.repeat(edit self, edit stock: Stock, change: Change, most: Int) -> Int {
  var times = most, parts = Map<Size, Int>()
  for (from, to), count in change {
    if count < 0 { times = min(times, @count(from, to) / -count) }
    if from is :entry(gate) { parts.get_or_insert(gate.shelf, 0) += count }
  }

  for shelf, count in parts {
    if count > 0 { times = min(times, stock.left[shelf] / count) }
  }

  @apply(edit stock, change, times)
  times
}

// Takes a desk with this route out of the flow, or returns false if there's none.
pub fn Flow.remove(edit self, edit stock: Stock, route: Route) -> Bool {
  change = @change_for(stock, route)
  is_there = change.all(((from, to), count) => @count(from, to) >= count)
  if is_there { @apply(edit stock, change, -1) }
  is_there
}

// Takes any one desk out of the flow, and returns the shelves of its parts, computer first.
pub fn Flow.remove_any(edit self, edit stock: Stock) -> List<Size>? {
  var shelves = List<Size>(), node = Node.done
  while @inflows.get(node) is some(starts) and not starts.is_empty() {
    start = starts.key_at(0)
    if start is :entry(gate) { shelves.insert(0, gate.shelf) }
    @apply(edit stock, Map.of_pairs([((start, node), 1)]), -1)
    node = start
  }

  if shelves.is_empty() { none } else { shelves }
}
