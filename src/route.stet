// A route is a chain whose pieces are still only shelves.
import ./bin { Bin }
import ./chain { Piece }
import ./hardware { Signal }
import ./jacks { Jack }
import ./needs { Needs }

// One piece of a route. `way_in` and `way_out` are positions in its ends, and `signal` is the one
// that leaves it, or that a screen is given.
pub data Step { shelf: Size, way_in: Size?, way_out: Size?, signal: Signal }

// `fetched` is how many of the pieces after the computer aren't at hand, which only happens in a
// repair.
pub data Route { steps: List<Step>, fetched: Size, outlets: Int, arrival: Jack }

pub fn Route.computer(self) -> Size { @steps[0].shelf }
pub fn Route.screen(self) -> Size { @steps[@steps.size - 1].shelf }

// A lower cost is better: less to fetch, fewer pieces, fewer outlets, and then a simpler screen.
pub fn Route.cost(self) -> (Int, Int, Int, Int) { (@fetched, @steps.size, @outlets, @screen()) }

// Takes a part for each step out of the bin.
pub fn Route.take_pieces(self, edit bin: Bin, needs: Needs) -> List<Piece> {
  var pieces = List<Piece>()
  for step in @steps {
    part = bin.take_from(step.shelf, needs.min_resolution)
    pieces.push(Piece { part, way_in: step.way_in, way_out: step.way_out })
  }

  pieces
}
