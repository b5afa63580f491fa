// Chooses the desks for an order, hardest cases first. It only proposes: plan.stet checks the
// answer.
import ./bin { Bin }
import ./chain { Needs, Piece }
import ./search { Route, Stock }

// Takes the parts for up to `wanted` desks out of the bin, and returns each desk's pieces.
pub fn fill(edit bin: Bin, needs: Needs, wanted: Size) -> List<List<Piece>> {
  var desks = List<List<Piece>>()
  for route in choose_routes(bin, needs, wanted) {
    var pieces = List<Piece>()
    for step in route.steps {
      part = bin.take_from(step.shelf, needs.min_resolution)
      pieces.push(Piece { part, way_in: step.way_in, way_out: step.way_out })
    }

    desks.push(pieces)
  }

  desks
}

fn choose_routes(bin: Bin, needs: Needs, wanted: Size) -> List<Route> {
  var stock = Stock.new(bin, needs), chosen = List<Route>()
  for computer in hardest_first(stock) {
    while chosen.size < wanted and stock.left[computer] > 0 {
      route = cheapest_route(stock, computer) else break
      stock.reserve(route)
      chosen.push(route)
    }
  }

  chosen
}

fn cheapest_route(stock: Stock, computer: Size) -> Route? {
  stock.routes_from(computer).min_by(route => route.cost())
}

data Case { computer: Size, screens: Int, fewest_pieces: Int }

// Returns the shelves of the computers that can reach a screen. The hardest reaches the fewest, and
// of two that reach as many, the harder needs the longer chain.
fn hardest_first(stock: Stock) -> List<Size> {
  var cases = List<Case>()
  for computer, shelf in stock.shelves {
    if shelf.design.kind != :computer or stock.left[computer] == 0 { continue }
    routes = stock.routes_from(computer)
    fewest_pieces = routes.map(route => route.steps.size).min() else continue
    cases.push(Case {
      computer,
      screens: routes.sum(route => stock.left[route.screen()]),
      fewest_pieces,
    })
  }

  cases.sort_by(case => (case.screens, -case.fewest_pieces))
  cases.map(case => case.computer)
}
