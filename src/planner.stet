// Chooses the desks for an order, hardest cases first. It only proposes: plan.stet checks the
// answer.
//
// A run has three stages:
// 1. `draft` gives each computer in turn its cheapest route. If none is left, it has reroute.stet
//    look for room among the earlier desks, which may give up. The desks are kept as a flow.
// 2. `routes_in` turns that flow back into a route for each desk, if any were rerouted.
// 3. `settle` hands the parts out again, so that no computer that was given up on loses to an
//    easier one.
//
// The first run has little effort to spend. If it gave up, as verdicts.stet defines that, a second
// run starts afresh with extra effort, and its answer stands.
import ./bin { Bin }
import ./chain { Piece }
import ./effort { Effort }
import ./flow { Flow }
import ./hardness
import ./jacks { JackSet }
import ./needs { Needs }
import ./reroute
import ./route { Route }
import ./search
import ./stock { Stock }
import ./verdicts { Verdicts }

// The wishlist has to plan 50 orders in well under 10 s, which is what limits the extra effort.
const usual_effort = Effort(each: 20_000, extra: 1_000_000)

// A route for each desk. `gave_up` says that the order is still short, and that a computer which
// got no desk might have had one.
pub data Proposal { routes: List<Route>, gave_up: Bool }

// Takes the parts out of the bin, and returns each desk's pieces.
pub fn Proposal.take_desks(self, edit bin: Bin, needs: Needs) -> List<List<Piece>> {
  var desks = List<List<Piece>>()
  for route in @routes { desks.push(route.take_pieces(edit bin, needs)) }
  desks
}

// Chooses up to `wanted` desks.
pub fn propose(bin: Bin, needs: Needs, wanted: Size, effort: Effort = usual_effort) -> Proposal {
  first = run(bin, needs, wanted, effort.without_extra())
  if first.gave_up { run(bin, needs, wanted, effort) } else { first }
}

fn run(bin: Bin, needs: Needs, wanted: Size, effort: Effort) -> Proposal {
  var stock = Stock.new(bin, needs)
  computers = hardness.hardest_first(stock).map(case => case.computer)
  most = min(wanted, stock.shelves_of(:screen).sum(at => stock.left[at]))

  var verdicts = Verdicts()
  drafted = draft(edit stock, computers, most, effort, edit verdicts)
  stock.refill()
  routes = settle(edit stock, computers, most, drafted)
  gave_up = routes.size < wanted and verdicts.may_have_missed_a_desk(stock)
  Proposal { routes, gave_up }
}

// Serves each computer in turn, by its cheapest route, or else by rerouting the earlier desks.
fn draft(
  edit stock: Stock,
  computers: [Size],
  most: Int,
  allowed: Effort,
  edit verdicts: Verdicts,
) -> List<Route> {
  var effort = allowed
  var flow = Flow.new(stock), direct = List<Route>(), desks = 0
  for computer in computers {
    jacks = JackSet.of(stock.shelves[computer].design)
    while desks < most and stock.left[computer] > 0 and verdicts.is_worth_trying(jacks) {
      if search.cheapest_route(stock, computer) is some(route) {
        added = flow.repeat(edit stock, flow.change_for(stock, route), most - desks)
        direct.grow_by(added, route)
        desks += added
        continue
      }

      match reroute.make_room(edit flow, edit stock, computer, edit effort) {
        :found(change) => desks += flow.repeat(edit stock, change, most - desks)
        :impossible => verdicts.note_impossible(jacks)
        :gave_up => verdicts.note_gave_up(jacks)
      }
    }

    verdicts.end_turn(stock, computer, jacks, is_full: desks == most)
  }

  if direct.size == desks { direct } else { routes_in(flow, edit stock, direct) }
}

// A desk keeps its first route if the flow still has that. Each of the others gets the cheapest
// that can be made of its share of the flow's parts and what's spare.
fn routes_in(take flow: Flow, edit stock: Stock, direct: [Route]) -> List<Route> {
  var routes = direct.filter(route => flow.remove(edit stock, route)), moved = List<List<Size>>()
  while flow.remove_any(edit stock) is some(shelves) { moved.push(shelves) }

  stock.refill()
  for route in routes { stock.reserve(route) }
  for shelves in moved {
    for shelf in shelves { stock.draw(shelf, 1) }
  }

  for shelves in moved {
    for shelf in shelves { stock.draw(shelf, -1) }
    routes.push(reserve_cheapest(edit stock, shelves[0]) else panic("its own parts make a chain"))
  }

  while shorten(edit stock, edit routes) {}
  routes
}

// Gives a desk a cheaper route if rerouting has left the parts for one, and says whether any got
// one.
fn shorten(edit stock: Stock, edit routes: List<Route>) -> Bool {
  var has_changed = false, kept = Set<Route>()
  for edit route in routes {
    if kept.has(route) { continue }
    stock.release(route)
    cheapest =
      search.cheapest_route(stock, route.computer()) else panic("its own parts make a chain")
    if cheapest.cost() < route.cost() {
      route = cheapest
      has_changed = true
    } else {
      kept.add(route)
    }

    stock.reserve(route)
  }

  has_changed
}

// If the search gave up on a computer, later rerouting can free a part that it could use, and an
// easier one may have taken that since. So this hands the parts out again from a full stock, in the
// same order, and keeps each drafted route whose parts are still there. It mustn't reroute: a
// computer is then only left out if what the harder desks finally leave can't connect it.
fn settle(edit stock: Stock, computers: [Size], most: Int, drafted: [Route]) -> List<Route> {
  drafts = drafted.group_by(route => route.computer())
  var chosen = List<Route>(), unconnectable = JackSet.empty()
  for computer in computers {
    if drafts.get(computer) is some(routes) {
      for route in routes {
        if chosen.size < most and stock.can_supply(route) {
          stock.reserve(route)
          chosen.push(route)
        }
      }
    }

    jacks = JackSet.of(stock.shelves[computer].design)
    while chosen.size < most and stock.left[computer] > 0 and not unconnectable.has_all(jacks) {
      route = reserve_cheapest(edit stock, computer)
      if route is some(found) { chosen.push(found) } else { unconnectable.add_all(jacks) }
    }
  }

  chosen
}

fn reserve_cheapest(edit stock: Stock, computer: Size) -> Route? {
  route = try search.cheapest_route(stock, computer)
  stock.reserve(route)
  route
}
