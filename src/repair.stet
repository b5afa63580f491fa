// Chooses a new chain for a desk that failed. It only proposes: plan.stet checks the answer.
import ./bin { Bin }
import ./chain { Piece }
import ./hardness
import ./hardware { Part }
import ./jacks { JackSet }
import ./needs { Needs }
import ./route { Route }
import ./search
import ./stock { Stock }

// `good` has the desk's pieces that aren't broken. Returns none if there's no chain.
pub fn propose(good: [Part], free: [Part], needs: Needs) -> List<Piece>? {
  // The good pieces get shelves of their own, so that the search can prefer them.
  var bin = Bin.of(good)
  at_hand = bin.shelves.size
  bin.append(Bin.of(free))

  route = try best_route(bin, at_hand, needs)
  route.take_pieces(edit bin, needs)
}

fn best_route(bin: Bin, at_hand: Size, needs: Needs) -> Route? {
  stock = Stock.new(bin, needs, at_hand)
  own_computer = stock.shelves_of(:computer).first_where(shelf => shelf < at_hand)
  if own_computer is some(computer) and search.cheapest_route(stock, computer) is some(route) {
    return route
  }

  // A computer can't win if harder ones have all of its jacks, so only a few are searched.
  var choices = List<(hardness.Case, Route)>(), tried = JackSet.empty()
  for case in hardness.hardest_first(Stock.new(bin, needs)) {
    jacks = JackSet.of(bin.shelves[case.computer].design)
    if tried.has_all(jacks) { continue }
    tried.add_all(jacks)
    choices.push(
      (case, search.cheapest_route(stock, case.computer) else panic("it reaches a screen"))
    )
  }

  (_, best) = try choices.min_by(((case, route)) => {
    (route.fetched, case.ease, route.steps.size, route.outlets)
  })

  best
}
