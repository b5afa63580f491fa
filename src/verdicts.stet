// What a draft has learned about the computers that it didn't serve, which decides a plan's
// `gave_up`.
//
// A computer is ruled out if the order was full by its turn, or a search tried everything and found
// no room for it. A short plan gave up if it leaves out any other. That may be one whose own search
// gave up, one that wasn't tried because of that, or one that lost its desk to such a computer.
import ./jacks { JackSet }
import ./stock { Stock }

data RuledOut { shelf: Size, count: Int }

// A search from a computer tries all of its jacks, so its failure holds for any other computer that
// has only those.
pub type Verdicts {
  failed: JackSet = JackSet.empty(),      // No room was found for these.
  impossible: JackSet = JackSet.empty(),  // Of those, these were shown to have none.
  ruled_out: List<RuledOut> = [],
}

pub fn Verdicts.new() -> Verdicts { Verdicts {} }

pub fn Verdicts.is_worth_trying(self, jacks: JackSet) -> Bool { not @failed.has_all(jacks) }

pub fn Verdicts.note_gave_up(edit self, jacks: JackSet) { @failed.add_all(jacks) }

pub fn Verdicts.note_impossible(edit self, jacks: JackSet) {
  @failed.add_all(jacks)
  @impossible.add_all(jacks)
}

// Once a shelf of computers has had its turn, either all that are left on it are ruled out, or none
// is.
pub fn Verdicts.end_turn(edit self, stock: Stock, shelf: Size, jacks: JackSet, is_full: Bool) {
  count = if is_full or @impossible.has_all(jacks) { stock.left[shelf] } else { 0 }
  @ruled_out.push(RuledOut { shelf, count })
}

// Whether a plan that leaves this stock has left out a computer that wasn't ruled out.
pub fn Verdicts.may_have_missed_a_desk(self, stock: Stock) -> Bool {
  @ruled_out.any(each => stock.left[each.shelf] > each.count)
}
