// Chooses the desks for an order, hardest cases first. It only proposes: plan.stet checks the
// answer.
import ./bin { Bin }
import ./chain { Needs, Piece }
import ./jacks { Jack, JackSet, fitting, jack }
import ./search { Route, Stock }

// Takes the parts for up to `wanted` desks out of the bin, and returns each desk's pieces.
pub fn fill(edit bin: Bin, needs: Needs, wanted: Size) -> List<List<Piece>> {
  var desks = List<List<Piece>>()
  for route in choose_routes(bin, needs, wanted) {
    var pieces = List<Piece>()
    for step in route.steps {
      part = bin.take_from(step.shelf, needs.min_resolution)
      pieces.push(Piece { part, way_in: step.way_in, way_out: step.way_out })
    }

    desks.push(pieces)
  }

  desks
}

fn choose_routes(bin: Bin, needs: Needs, wanted: Size) -> List<Route> {
  var stock = Stock.new(bin, needs)
  computers = hardest_first(stock)
  most = min(wanted, stock.shelves_of(:screen).sum(at => stock.left[at]))

  drafted = draft(edit stock, computers, most)
  for route in drafted { stock.release(route) }
  settle(edit stock, computers, most, drafted)
}

// Serves each computer in turn, and reroutes an earlier desk if that makes room for it.
fn draft(edit stock: Stock, computers: [Size], most: Int) -> List<Route> {
  var chosen = List<Route>()
  var stuck = JackSet.empty()  // A computer that has only these needn't be tried.
  for computer in computers {
    jacks = JackSet.of(stock.shelves[computer].design)
    while chosen.size < most and stock.left[computer] > 0 and not stuck.has_all(jacks) {
      route =
        reserve_cheapest(edit stock, computer) else make_room(edit stock, edit chosen, computer)
      if route is some(found) { chosen.push(found) } else { stuck.add_all(jacks) }
    }
  }

  chosen
}

// Rerouting a desk can free a part that a computer already passed over could use, and an easier one
// may have taken it since. So this hands the parts out again from a full stock, in the same order,
// and keeps each drafted route whose parts are still there. It mustn't reroute: a computer is then
// only left out if what the harder desks finally leave can't connect it.
fn settle(edit stock: Stock, computers: [Size], most: Int, drafted: [Route]) -> List<Route> {
  drafts = drafted.group_by(route => route.computer())
  var chosen = List<Route>(), stuck = JackSet.empty()
  for computer in computers {
    if drafts.get(computer) is some(routes) {
      for route in routes {
        if chosen.size < most and stock.can_supply(route) {
          stock.reserve(route)
          chosen.push(route)
        }
      }
    }

    jacks = JackSet.of(stock.shelves[computer].design)
    while chosen.size < most and stock.left[computer] > 0 and not stuck.has_all(jacks) {
      route = reserve_cheapest(edit stock, computer)
      if route is some(found) { chosen.push(found) } else { stuck.add_all(jacks) }
    }
  }

  chosen
}

fn reserve_cheapest(edit stock: Stock, computer: Size) -> Route? {
  route = try stock.cheapest_route(computer)
  stock.reserve(route)
  route
}

// Looks for an earlier desk that holds a part which this computer needs, and can do without it.
// That desk gets another route and keeps its computer, so a harder case never loses out.
fn make_room(edit stock: Stock, edit chosen: List<Route>, computer: Size) -> Route? {
  var tried = Set<Route>()
  for edit earlier in chosen {
    if tried.has(earlier) { continue }
    tried.add(earlier)

    stock.release(earlier)
    if reserve_cheapest(edit stock, computer) is some(route) {
      if reserve_cheapest(edit stock, earlier.computer()) is some(detour) {
        earlier = detour
        return route
      }

      stock.release(route)
    }

    stock.reserve(earlier)
  }

  none
}

// The screens' jacks that can be reached, and the length of the shortest chain to any of them.
data Reach { jacks: JackSet = JackSet.empty(), fewest_pieces: Int = Int.max_value() }

// `known` keeps the answer for each jack, since most computers have the same few.
fn reach_of(stock: Stock, computer: Size, edit known: Map<Jack, Reach>) -> Reach {
  design = stock.shelves[computer].design
  var total = Reach {}
  for way_out, end in design.ends {
    reach = known.get_or_insert_by(jack(fitting(end), design.needs_power), () => {
      var found = Reach {}
      for route in stock.routes_from(computer, way_out) {
        found.jacks.add(route.arrival)
        found.fewest_pieces = min(found.fewest_pieces, route.steps.size)
      }

      found
    })

    total.jacks.add_all(reach.jacks)
    total.fewest_pieces = min(total.fewest_pieces, reach.fewest_pieces)
  }

  total
}

data Case { computer: Size, screens: Int, fewest_pieces: Int }

// Returns the shelves of the computers that can reach a screen. The hardest reaches the fewest, and
// of two that reach as many, the harder needs the longer chain.
fn hardest_first(stock: Stock) -> List<Size> {
  screens =
    stock.shelves_of(:screen).map(at => (JackSet.of(stock.shelves[at].design), stock.left[at]))
  var cases = List<Case>(), known = Map<Jack, Reach>()
  for computer in stock.shelves_of(:computer) {
    reach = reach_of(stock, computer, edit known)
    if reach.jacks == JackSet.empty() { continue }
    in_reach = screens.sum(((jacks, count)) => if reach.jacks.has_any(jacks) { count } else { 0 })
    cases.push(Case { computer, screens: in_reach, fewest_pieces: reach.fewest_pieces })
  }

  cases.sort_by(case => (case.screens, -case.fewest_pieces))
  cases.map(case => case.computer)
}
