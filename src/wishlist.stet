// Works out which missing adapters would complete the most desks, by running the real planner as if
// each had been donated.
import json { Json }
import ./bin { Bin, Design, imagined_id }
import ./catalog
import ./chain { Piece }
import ./hardware { End, Part, Resolution }
import ./needs { Demand, Needs }
import ./planner

// `quantity` adapters like this would complete `desks` more desks.
pub data Wish {
  desks: Int,
  quantity: Size,
  ends: List<End>,
  resolution: Resolution,
  needs_power: Bool,
}

// The wishes are alternatives, best first, so their desks don't add up.
pub data Wishlist is Json { desks_missing: Int, is_complete: Bool, wishes: List<Wish> }

// What's left once the waiting orders have had what's here, and the adapters that might help.
pub type Shortage { bin: Bin, unmet: List<Demand>, pub readonly candidates: List<Design> }

// The demands are served in order.
pub fn Shortage.of(parts: [Part], demands: [Demand]) -> Shortage {
  var bin = Bin.of(parts), unmet = List<Demand>()
  for demand in demands {
    desks = demand.desks - foresee_plan(edit bin, demand).size
    if desks > 0 { unmet.push(Demand { ..demand, desks }) }
  }

  candidates =
    catalog.designs().filter(design => not unmet.is_empty() and could_be_joined(design, bin))
  Shortage { bin, unmet, candidates }
}

// Takes out of the bin what the order's plan would, and returns each desk's pieces.
fn foresee_plan(edit bin: Bin, demand: Demand) -> List<List<Piece>> {
  proposed = planner.propose(bin, demand.needs, demand.desks)
  proposed.take_desks(edit bin, demand.needs)
}

// Each candidate is tried by itself, so a wish is as true however few of the others are.
pub fn Shortage.try_out(self, candidate: Design) -> Wish? { wish_for(candidate, @bin, @unmet) }

// `tried` has the answer for each candidate that there was time for.
pub fn Shortage.wishlist(self, tried: [Wish?]) -> Wishlist {
  var wishes = tried.filter_map(answer => copy answer)
  wishes.sort_by(wish => (-wish.desks, wish.quantity, wish.needs_power))
  Wishlist {
    desks_missing: @unmet.sum(demand => demand.desks),
    is_complete: tried.size == @candidates.size,
    wishes,
  }
}

// This only saves time, by ruling out an adapter that doesn't have two ends which fit something.
fn could_be_joined(design: Design, bin: Bin) -> Bool {
  fitting = design.ends.count(end => bin.shelves.any(shelf => {
    shelf.design.ends.any(other => other.fits(end))
  }))

  fitting >= 2
}

// The planner takes the shortest chain, which may have two of the adapters where a longer one needs
// only one. So this asks for one fewer, for as long as that costs no desk.
fn wish_for(design: Design, bin: Bin, unmet: [Demand]) -> Wish? {
  claim if result is some(wish) { comes_true(wish, design, bin, unmet) }

  best = try best_outcome(design, bin, unmet)
  var wish = try wish_within(design, best.resolution, best.used, bin, unmet)
  while wish.quantity > wish.desks {  // Each desk takes at least one.
    smaller = wish_within(design, wish.resolution, wish.quantity - 1, bin, unmet) else break
    if smaller.desks < wish.desks { break }
    wish = smaller
  }

  wish
}

// Tries plenty of the adapter at each width and height that would serve other orders, best first. A
// weaker one can complete more desks, by passing over an order that would take parts which go
// further in another.
fn best_outcome(design: Design, bin: Bin, unmet: [Demand]) -> Outcome? {
  // A chain has at most one of a design for each direction and signal.
  most_desks = min(min(bin.count(:computer), bin.count(:screen)), unmet.sum(demand => demand.desks))
  plenty = 4 * most_desks
  var best: Outcome? = none, untried: List<Resolution> = [try enough_for(unmet)]
  while untried.max_by(each => each.pixels()) is some(offer) {
    untried.retain(each => each != offer)
    in_reach = unmet.filter(demand => offer.covers(demand.needs.min_resolution))
    if min(most_desks, in_reach.sum(demand => demand.desks)) <= (best?.desks else 0) { continue }
    outcome = trial(design, offer, plenty, bin, unmet) else continue
    if outcome.desks > (best?.desks else 0) { best = outcome }

    // A weaker offer only does anything else if it's too narrow or too short for one of these
    // desks.
    for rest in [
      in_reach.filter(demand => demand.needs.min_resolution.width < outcome.resolution.width),
      in_reach.filter(demand => demand.needs.min_resolution.height < outcome.resolution.height),
    ] {
      untried.push(enough_for(rest) else continue)
    }
  }

  best
}

fn enough_for(demands: [Demand]) -> Resolution? {
  Resolution.covering(demands.map(demand => demand.needs.min_resolution))
}

// Cuts an offer down to what its desks use. A smaller offer may be planned differently, so the
// desks that a donor is promised always come from a trial of exactly what's asked for.
fn wish_within(design: Design, best: Resolution, most: Size, bin: Bin, unmet: [Demand]) -> Wish? {
  claim if result is some(wish) { comes_true(wish, design, bin, unmet) }

  var resolution = best, quantity = most
  loop {
    outcome = try trial(design, resolution, quantity, bin, unmet)
    if outcome.used == quantity and outcome.resolution == resolution {
      return Wish {
        desks: outcome.desks,
        quantity,
        ends: design.ends,
        resolution,
        needs_power: design.needs_power,
      }
    }

    // Each new desk has one of the gifts, so neither of these can rise.
    resolution = outcome.resolution
    quantity = outcome.used
  }
}

// Planning with just what the wish asks for completes its desks, and uses all of it.
spec fn comes_true(wish: Wish, design: Design, bin: Bin, unmet: [Demand]) -> Bool {
  wish.ends == design.ends
    and wish.needs_power == design.needs_power
    and trial(design, wish.resolution, wish.quantity, bin, unmet) is some(outcome)
    and outcome.desks == wish.desks
    and outcome.used == wish.quantity
    and outcome.resolution == wish.resolution
}

// `resolution` is the greatest width and height that are asked for by orders which gained a desk.
data Outcome { desks: Int, used: Size, resolution: Resolution }

// Returns none if the donation completes no desk.
fn trial(
  design: Design,
  resolution: Resolution,
  quantity: Size,
  bin: Bin,
  unmet: [Demand],
) -> Outcome? {
  var imagined = copy bin, desks = 0, used = 0, served = List<Resolution>()
  imagined.imagine(design, resolution, quantity)

  // A plan that falls short leaves no chain for its needs. So an order gains nothing if it can't
  // use the gift, or asks at least as much as one that has fallen short again.
  var short = List<Needs>()
  for demand in unmet {
    if not resolution.covers(demand.needs.min_resolution) { continue }
    if short.any(needs => asks_at_least(demand.needs, needs)) { continue }
    added = foresee_plan(edit imagined, demand)
    desks += added.size
    used += added.sum(pieces => pieces.count(piece => piece.part.id == imagined_id))
    if not added.is_empty() { served.push(demand.needs.min_resolution) }
    if added.size < demand.desks { short.push(demand.needs) }
  }

  Outcome { desks, used, resolution: try Resolution.covering(served) }
}

fn asks_at_least(needs: Needs, other: Needs) -> Bool {
  needs.min_resolution.covers(other.min_resolution)
    and (needs.outlets else Int.max_value()) <= (other.outlets else Int.max_value())
}
