// Makes room for one more computer, by changing as many of the other desks' chains as it takes.
//
// It looks for an augmenting path, as for a maximum flow. If each shelf has one gate, that settles
// it. Otherwise the path may take more from a shelf's gates together than the shelf has. One of
// them then has to carry less, so each is tried in turn, with another path for the picture that it
// gives up. That misses nothing, but it can take exponential time, so the effort is limited.
import ./effort { Effort }
import ./flow { Change, Flow, Gate, Node }
import ./stock { Stock }

// What an attempt has decided that a gate may carry.
data Bounds { least: Int, most: Int }

// Once its change has been made, a picture is stranded at `from`, and has to get to `to`.
data Attempt { change: Change, bounds: Map<Gate, Bounds>, from: Node, to: Node }

fn Attempt.bounds_of(self, stock: Stock, gate: Gate) -> Bounds {
  @bounds.get(gate) else Bounds { least: 0, most: stock.supply[gate.shelf] }
}

pub type Room = found(Change) | impossible | gave_up

// Looks for a change that adds a desk for this computer, and keeps every other computer's. It gives
// up once it has used its share of the effort, but always finishes its first attempt. The flow and
// the stock are left as they were.
pub fn make_room(edit flow: Flow, edit stock: Stock, computer: Size, edit effort: Effort) -> Room {
  room = try_attempts(edit flow, edit stock, computer, edit effort)
  effort.end_search()
  room
}

fn try_attempts(edit flow: Flow, edit stock: Stock, computer: Size, edit effort: Effort) -> Room {
  start = flow.gate(stock, computer, stock.outputs_of(computer), 0) else return :impossible
  first = Attempt { change: Change(), bounds: Map(), from: :entry(start), to: :done }
  var attempts = Deque.of([first])
  while attempts.pop_front() is some(attempt) {
    if effort.is_used_up() { return :gave_up }
    flow.apply(edit stock, attempt.change, 1)
    found = finish(flow, stock, attempt, edit effort)
    flow.apply(edit stock, attempt.change, -1)
    change = found else continue

    flow.apply(edit stock, change, 1)
    overdrawn = stock.left.find_where(count => count < 0)
    if overdrawn is some(shelf) {
      for next in ways_to_relieve(flow, stock, shelf, Attempt { ..attempt, change }) {
        effort.spend(next.change.size)  // That's what it costs to keep, and to try.
        attempts.push_back(next)
      }
    }

    flow.apply(edit stock, change, -1)
    if overdrawn is none { return :found(change) }
  }

  :impossible
}

// Returns an attempt for each gate that could be the first on this shelf to carry less than it
// does.
fn ways_to_relieve(flow: Flow, stock: Stock, shelf: Size, attempt: Attempt) -> List<Attempt> {
  var ways = List<Attempt>(), decided = copy attempt.bounds
  for gate in gates_that_may_give(flow, stock, shelf, attempt) {
    (bounds, count) = (attempt.bounds_of(stock, gate), flow.through(gate))
    var way = Attempt {
      change: attempt.change,
      bounds: decided,
      from: :entry(gate),
      to: :exit(gate),
    }

    way.change.get_or_insert((way.from, way.to), 0) -= 1
    way.bounds[gate] = Bounds { ..bounds, most: count - 1 }
    ways.push(way)
    decided[gate] = Bounds { ..bounds, least: count }
  }

  ways
}

fn gates_that_may_give(flow: Flow, stock: Stock, shelf: Size, attempt: Attempt) -> List<Gate> {
  flow.gates_of(shelf).filter(gate => flow.through(gate) > attempt.bounds_of(stock, gate).least)
}

// Returns the attempt's change with a path for its stranded picture. The path goes through shelves
// that have nothing left only if it has to, and first through those that could trade for a part.
fn finish(flow: Flow, stock: Stock, attempt: Attempt, edit effort: Effort) -> Change? {
  var walk = Walk { moves: Map.of_pairs([(attempt.from, none)]) }
  if not walk.spread(flow, stock, attempt, edit effort) {
    var hoped = copy walk
    if not could_trade(edit hoped, flow, stock, attempt, edit effort) { return none }
    while not walk.spread(flow, stock, attempt, edit effort) {
      soonest = try walk.blocked.find_min_by(gate => {
        hoped.moves.position(:exit(gate)) else Int.max_value()
      })

      gate = walk.blocked.remove(soonest)
      walk.visit(:exit(gate), :along(:entry(gate)))
    }
  }

  var change = copy attempt.change, node = attempt.to
  while walk.moves[node] is some(move) {
    match move {
      :along(previous) => {
        change.get_or_insert((previous, node), 0) += 1
        node = previous
      }
      :against(previous) => {
        change.get_or_insert((node, previous), 0) -= 1
        node = previous
      }
    }
  }

  change
}

// A blocked gate can only have a part if another gate of its shelf gives one up. The picture that
// went in there then needs a way on, and the desk that it led to needs another picture. This
// supposes that those don't get in each other's way, so if it fails, there's no need to try.
fn could_trade(
  edit walk: Walk,
  flow: Flow,
  stock: Stock,
  attempt: Attempt,
  edit effort: Effort,
) -> Bool {
  loop {
    for gate in copy walk.blocked {
      for rival in gates_that_may_give(flow, stock, gate.shelf, attempt) {
        walk.visit(:entry(rival), none)
        if walk.moves.has(:exit(rival)) { walk.visit(:exit(gate), none) }
      }
    }

    if walk.explored == walk.moves.size { return false }
    if walk.spread(flow, stock, attempt, edit effort) { return true }
  }
}

// How a walk came from the node before. To go against a link takes a picture off it.
type Move = along(Node) | against(Node)

// A breadth-first search. It has yet to go on from the nodes after the first `explored`.
data Walk { moves: Map<Node, Move?>, explored: Size = 0, blocked: List<Gate> = [] }

fn Walk.visit(edit self, node: Node, move: Move?) { _ = @moves.position_or_insert(node, move) }

// Goes on until it reaches the attempt's goal, or returns false. It notes each gate that it could
// have passed if its shelf had a part left.
fn Walk.spread(edit self, flow: Flow, stock: Stock, attempt: Attempt, edit effort: Effort) -> Bool {
  while not @moves.has(attempt.to) {
    if @explored == @moves.size { return false }
    node = copy @moves.key_at(@explored)
    @explored += 1
    effort.spend(1)

    flow.follow(stock, node, next => {
      if node is :entry(gate) {
        if flow.through(gate) == attempt.bounds_of(stock, gate).most { return }
        if stock.left[gate.shelf] <= 0 { return @blocked.push(gate) }
      }

      @visit(next, :along(node))
    })

    if node is :exit(gate) and flow.through(gate) == attempt.bounds_of(stock, gate).least {
      continue
    }

    flow.follow_back(node, next => @visit(next, :against(node)))
  }

  true
}
