// Chooses the desks for an order, hardest cases first. It only proposes: plan.stet checks the
// answer.
import ./bin { Bin }
import ./chain { Needs, Piece }
import ./search { Route, Stock }

// Takes the parts for up to `wanted` desks out of the bin, and returns each desk's pieces.
pub fn fill(edit bin: Bin, needs: Needs, wanted: Size) -> List<List<Piece>> {
  var desks = List<List<Piece>>()
  for route in choose_routes(bin, needs, wanted) {
    var pieces = List<Piece>()
    for step in route.steps {
      part = bin.take_from(step.shelf, needs.min_resolution)
      pieces.push(Piece { part, way_in: step.way_in, way_out: step.way_out })
    }

    desks.push(pieces)
  }

  desks
}

fn choose_routes(bin: Bin, needs: Needs, wanted: Size) -> List<Route> {
  var stock = Stock.new(bin, needs), chosen = List<Route>()
  computers = hardest_first(stock)

  // Rerouting a desk can free a part that a computer already passed over could use. So a last
  // round, which frees nothing, makes sure that no desk can be made from what's left.
  for may_reroute in [true, false] {
    for computer in computers {
      while chosen.size < wanted and stock.left[computer] > 0 and stock.has_any(:screen) {
        route = reserve_cheapest(edit stock, computer)
          else (if may_reroute { make_room(edit stock, edit chosen, computer) } else { none })
          else break
        chosen.push(route)
      }
    }
  }

  chosen
}

fn reserve_cheapest(edit stock: Stock, computer: Size) -> Route? {
  route = try stock.routes_from(computer).min_by(candidate => candidate.cost())
  stock.reserve(route)
  route
}

// Looks for an earlier desk that holds a part which this computer needs, and can do without it.
// That desk gets another route and keeps its computer, so a harder case never loses out.
fn make_room(edit stock: Stock, edit chosen: List<Route>, computer: Size) -> Route? {
  var tried = Set<Route>()
  for edit earlier in chosen {
    if tried.has(earlier) { continue }
    tried.add(earlier)

    stock.release(earlier)
    if reserve_cheapest(edit stock, computer) is some(route) {
      if reserve_cheapest(edit stock, earlier.computer()) is some(detour) {
        earlier = detour
        return route
      }

      stock.release(route)
    }

    stock.reserve(earlier)
  }

  none
}

data Case { computer: Size, screens: Int, fewest_pieces: Int }

// Returns the shelves of the computers that can reach a screen. The hardest reaches the fewest, and
// of two that reach as many, the harder needs the longer chain.
fn hardest_first(stock: Stock) -> List<Size> {
  var cases = List<Case>()
  for computer, shelf in stock.shelves {
    if shelf.design.kind != :computer or stock.left[computer] == 0 { continue }
    routes = stock.routes_from(computer)
    fewest_pieces = routes.map(route => route.steps.size).min() else continue
    cases.push(Case {
      computer,
      screens: routes.sum(route => stock.left[route.screen()]),
      fewest_pieces,
    })
  }

  cases.sort_by(case => (case.screens, -case.fewest_pieces))
  cases.map(case => case.computer)
}
