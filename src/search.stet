// Finds the shortest ways from a computer to the screens, through the adapters that are left.
import ./guesses { Guess, entries }
import ./route { Route }
import ./stock { Stock }
import ./sweep { sweep }

// Returns the cheapest route from one end of a computer to each screen's jack that it can reach.
pub fn routes_from(stock: Stock, computer: Size, way_out: Size) -> List<Route> {
  sweep(stock, computer, way_out, []).filter_map(route => without_reuse(stock, route, []))
}

pub fn cheapest_route(stock: Stock, computer: Size) -> Route? {
  var routes = List<Route>()
  for way_out in 0..stock.ends_of(computer).size {
    // The nearest screens nearly always settle it, so the rest are only searched if they don't.
    near = sweep(stock, computer, way_out, [], stops_at_nearest: true)
    nearest = near.min_by(route => route.cost()) else continue
    if stock.can_supply(nearest) {
      routes.push(nearest)
    } else {
      routes.append(routes_from(stock, computer, way_out))
    }
  }

  routes.min_by(route => route.cost())
}

// Returns the cheapest route to the same jack that takes no more parts than there are. Where this
// one goes into a part that has run out, a real chain either does too or doesn't, so this tries
// each guess and misses none.
fn without_reuse(stock: Stock, route: Route, guesses: [Guess]) -> Route? {
  reused = stock.first_shortage(route) else return copy route
  open = entries(stock, route, reused.shelf).first_where(entry => not guesses.has(entry))
    else panic("a sweep only goes in by the ends that were guessed, once those take every part")
  way_out = route.steps[0].way_out else panic("a computer has a way out")

  var found = List<Route>()
  for enters in [true, false] {
    narrowed = guesses + [Guess { ..open, enters }]
    routes = sweep(stock, route.computer(), way_out, narrowed)
    retry = routes.first_where(other => other.arrival == route.arrival) else continue

    // allow(may-not-terminate): each call has a guess about another end, and those run out.
    found.push(without_reuse(stock, retry, narrowed) else continue)
  }

  found.min_by(candidate => candidate.cost())
}
