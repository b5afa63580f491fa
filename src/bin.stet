// The parts bin, sorted onto shelves. A search tries each shelf once, however many parts it holds.
import ./hardware { End, Kind, Part, Resolution }

// Parts of one design differ only in their resolution.
pub data Design { kind: Kind, ends: List<End>, needs_power: Bool }

// Volunteers record ends in any order, so a shelf has them in order of rank.
fn Design.shelved(take self) -> Design {
  @ends.sort_by(end => end.rank())
  self
}

// Simpler designs come first. They win ties, which saves the versatile ones for later.
fn Design.rank(self) -> (Int, Bool, Int, List<(Int, Int, Int)>) {
  (@ends.size, @needs_power, Int(@kind), @ends.map(end => end.rank()))
}

data Unit { id: Int, resolution: Resolution }

pub const imagined_id = Int.max_value()

// Weaker units come first, and then older ones.
fn Unit.rank(self) -> (Int, Int) { (@resolution.pixels(), @id) }

// The units are in order of rank.
pub type Shelf { pub readonly design: Design, units: List<Unit> }

// The order of the shelves doesn't depend on when their parts arrived, and so nor does a plan's
// shape. The wishlist relies on that to foresee what a donation will do.
pub type Bin { pub readonly shelves: List<Shelf> }

pub fn Bin.of(parts: [Part]) -> Bin {
  var by_design = Map<Design, List<Unit>>()
  for part in parts {
    design = Design { kind: part.kind, ends: part.ends, needs_power: part.needs_power }.shelved()
    by_design.get_or_insert(design, []).push(Unit { id: part.id, resolution: part.resolution })
  }

  var shelves = List<Shelf>()
  for design, units in by_design {
    shelves.push(Shelf { design, units: units.sorted_by(unit => unit.rank()) })
  }

  shelves.sort_by(shelf => shelf.design.rank())
  Bin { shelves }
}

// Adds parts that don't exist yet, to see what they would do. They go where newly recorded ones
// would.
pub fn Bin.imagine(edit self, wanted: Design, resolution: Resolution, count: Size) {
  design = wanted.shelved()
  rank = design.rank()
  at = @shelves.partition_point(shelf => shelf.design.rank() < rank)
  if at == @shelves.size or @shelves[at].design != design {
    @shelves.insert(at, Shelf { design, units: [] })
  }

  edit units = @shelves[at].units
  units.grow_by(count, Unit { id: imagined_id, resolution })
  units.sort_by(unit => unit.rank())
}

pub fn Bin.count(self, kind: Kind) -> Int {
  @shelves.sum(shelf => if shelf.design.kind == kind { shelf.units.size } else { 0 })
}

fn Shelf.count_weaker(self, resolution: Resolution) -> Int {
  @units.partition_point(unit => unit.resolution.pixels() < resolution.pixels())
}

pub fn Shelf.count_at_least(self, resolution: Resolution) -> Int {
  @units.size - @count_weaker(resolution)
}

// Takes the weakest part that's good enough, which saves the better ones for orders that need them.
// Its ends are in the shelf's order.
pub fn Bin.take_from(edit self, shelf_index: Size, at_least: Resolution) -> Part {
  edit shelf = @shelves[shelf_index]
  at = shelf.count_weaker(at_least)
  unit = shelf.units[at]
  shelf.units.remove(at)
  Part {
    id: unit.id,
    kind: shelf.design.kind,
    ends: shelf.design.ends,
    resolution: unit.resolution,
    needs_power: shelf.design.needs_power,
  }
}
