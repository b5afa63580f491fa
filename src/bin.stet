// The parts bin, sorted onto shelves. A search tries each shelf once, however many parts it holds.
import ./hardware { End, Kind, Part, Resolution }

// Parts of one design differ only in their resolution.
pub data Design { kind: Kind, ends: List<End>, needs_power: Bool }

// Volunteers record ends in any order, so a shelf has them in order of rank.
fn Design.shelved(take self) -> Design {
  @ends.sort_by(end => end.rank())
  self
}

// Simpler designs come first. They win ties, which saves the versatile ones for later.
fn Design.rank(self) -> (Int, Bool, Int, List<(Int, Int, Int)>) {
  (@ends.size, @needs_power, Int(@kind), @ends.map(end => end.rank()))
}

pub const imagined_id = Int.max_value()

// The ids of a shelf's parts that have one resolution, oldest first. There's at least one.
data Lot { resolution: Resolution, ids: Deque<Int> }

pub type Shelf { pub readonly design: Design, lots: List<Lot> }

// The parts have to be newer than those that are here.
fn Shelf.add(edit self, resolution: Resolution, id: Int, count: Size = 1) {
  require count > 0

  rank = (resolution.width, resolution.height)
  at = @lots.partition_point(lot => (lot.resolution.width, lot.resolution.height) < rank)
  if at == @lots.size or @lots[at].resolution != resolution {
    @lots.insert(at, Lot { resolution, ids: Deque() })
  }

  edit ids = @lots[at].ids
  for _ in 0..count { ids.push_back(id) }
}

// The order of the shelves doesn't depend on when their parts arrived, and so nor does a plan's
// shape. The wishlist relies on that to foresee what a donation will do.
pub type Bin { pub readonly shelves: List<Shelf> }

pub fn Bin.of(parts: [Part]) -> Bin {
  var by_design = Map<Design, Shelf>()
  for at in List.filled_by(parts.size, at => at).sorted_by(at => parts[at].id) {
    part = parts[at]
    design = Design { kind: part.kind, ends: part.ends, needs_power: part.needs_power }.shelved()
    by_design
      .get_or_insert_by(design, () => Shelf { design, lots: [] })
      .add(part.resolution, part.id)
  }

  var shelves = by_design.values()
  shelves.sort_by(shelf => shelf.design.rank())
  Bin { shelves }
}

// Puts another bin's shelves after these, and keeps them apart even where the designs are the same.
pub fn Bin.append(edit self, take other: Bin) { @shelves.append(take other.shelves) }

// Adds parts that don't exist yet, to see what they would do. They go where newly recorded ones
// would.
pub fn Bin.imagine(edit self, wanted: Design, resolution: Resolution, count: Size) {
  design = wanted.shelved()
  rank = design.rank()
  at = @shelves.partition_point(shelf => shelf.design.rank() < rank)
  if at == @shelves.size or @shelves[at].design != design {
    @shelves.insert(at, Shelf { design, lots: [] })
  }

  @shelves[at].add(resolution, imagined_id, count)
}

pub fn Bin.count(self, kind: Kind) -> Int {
  @shelves.sum(shelf => if shelf.design.kind == kind {
    shelf.lots.sum(lot => lot.ids.size)
  } else {
    0
  })
}

pub fn Shelf.count_at_least(self, resolution: Resolution) -> Int {
  @lots.sum(lot => if lot.resolution.covers(resolution) { lot.ids.size } else { 0 })
}

// Takes the weakest part that's good enough, which saves the better ones for orders that need them,
// and the oldest of those. Its ends are in the shelf's order.
pub fn Bin.take_from(edit self, shelf_index: Size, at_least: Resolution) -> Part {
  edit shelf = @shelves[shelf_index]
  at = shelf.lots.find_min_by(lot => {
    (not lot.resolution.covers(at_least), lot.resolution.pixels(), lot.ids[0])
  }) else panic("the shelf is empty")

  resolution = shelf.lots[at].resolution
  id = shelf.lots[at].ids.remove(0)
  if shelf.lots[at].ids.is_empty() { shelf.lots.remove(at) }
  Part {
    id,
    kind: shelf.design.kind,
    ends: shelf.design.ends,
    resolution,
    needs_power: shelf.design.needs_power,
  }
}
