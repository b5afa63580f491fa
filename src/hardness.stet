// Ranks the computers by how hard they are to connect, for a plan or a repair.
import ./jacks { Jack, JackSet, fitting, jack }
import ./search
import ./stock { Stock }

// A harder computer has less ease. It reaches fewer screens, or as many by a longer chain, or else
// it has fewer ends.
pub data Case { computer: Size, ease: (Int, Int, Int) }

// Returns the shelves of the computers that can reach a screen.
pub fn hardest_first(stock: Stock) -> List<Case> {
  screens =
    stock.shelves_of(:screen).map(at => (JackSet.of(stock.shelves[at].design), stock.left[at]))
  var cases = List<Case>(), known = Map<Jack, Reach>(), counted = Map<JackSet, Int>()
  for computer in stock.shelves_of(:computer) {
    reach = reach_of(stock, computer, edit known)
    if reach.jacks == JackSet.empty() { continue }
    in_reach = counted.get_or_insert_by(reach.jacks, () => {
      screens.sum(((jacks, count)) => if reach.jacks.has_any(jacks) { count } else { 0 })
    })

    ends = stock.shelves[computer].design.ends.size
    cases.push(Case { computer, ease: (in_reach, -reach.fewest_pieces, ends) })
  }

  cases.sort_by(case => case.ease)
  cases
}

// The screens' jacks that can be reached, and the length of the shortest chain to any of them.
data Reach { jacks: JackSet = JackSet.empty(), fewest_pieces: Int = Int.max_value() }

// `known` keeps the answer for each jack, since most computers have the same few.
fn reach_of(stock: Stock, computer: Size, edit known: Map<Jack, Reach>) -> Reach {
  design = stock.shelves[computer].design
  var total = Reach {}
  for way_out, end in design.ends {
    reach = known.get_or_insert_by(jack(fitting(end), design.needs_power), () => {
      var found = Reach {}
      for route in search.routes_from(stock, computer, way_out) {
        found.jacks.add(route.arrival)
        found.fewest_pieces = min(found.fewest_pieces, route.steps.size)
      }

      found
    })

    total.jacks.add_all(reach.jacks)
    total.fewest_pieces = min(total.fewest_pieces, reach.fewest_pieces)
  }

  total
}
