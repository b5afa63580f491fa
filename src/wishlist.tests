import random
import tasks
import ./hardware { Connector, Gender }
import ./model
import ./plan
import ./samples {
  cable, computer, converter, coupler, full_hd, hd, modest, numbered, rated, screen, sxga,
  unpowered, wxga, xga,
}

// Returns the list once this many candidates have been tried, or all of them.
fn make(parts: [Part], demands: [Demand], most: Size = Size.max_items()) -> Wishlist {
  shortage = Shortage.of(parts, demands)
  shortage.wishlist(shortage.candidates.first_items(most).map(each => shortage.try_out(each)))
}

fn wishes(parts: [Part], needs: Needs = modest) -> List<Wish> {
  make(numbered(parts), [Demand { needs, desks: 9 }]).wishes
}

test "the adapter that completes the most desks comes first, with how many are needed" {
  parts = List.filled(3, computer([:hdmi])) + [computer([:vga])] + List.filled(5, screen([:dvi_d]))
  best = wishes(parts)[0]
  expect best == Wish {
    desks: 3,
    quantity: 3,
    ends: cable(:hdmi, :dvi_d).ends,
    resolution: xga,
    needs_power: false,
  }
}

test "a two-way adapter is counted for the desks that it completes in both directions" {
  parts = [computer([:hdmi]), computer([:dvi_d]), screen([:hdmi]), screen([:dvi_d])]
  expect wishes(parts)[0].desks == 2 and wishes(parts)[1].desks == 1
}

test "an adapter with a DVI-I socket is counted for both of the plugs that it takes" {
  screens = [Connector.dvi_i, :dvi_d].map(connector => {
    samples.part(:screen, [End { connector, gender: :plug, direction: :input }])
  })

  best = wishes(List.filled(2, computer([:hdmi])) + screens)[0]
  expect best.desks == 2
  expect best.ends.map(end => (end.connector, end.gender)) == [(:hdmi, :plug), (:dvi_i, :socket)]
}

test "an adapter may complete a chain that's partly in the bin" {
  parts = [computer([:hdmi]), screen([:vga]), cable(:vga, :vga)]
  expect wishes(parts).any(wish => wish.ends == converter(:hdmi, :vga).ends)
}

test "a converter that needs power isn't asked for if the desk has no outlet for it" {
  parts = [computer([:vga]), screen([:hdmi])]
  expect wishes(parts, Needs { min_resolution: xga, outlets: 3 })[0].needs_power
  expect wishes(parts, Needs { min_resolution: xga, outlets: 2 }).is_empty()
}

test "nothing is asked for if no order waits, or the bin can fill it, or screens are short" {
  parts = numbered([computer([:vga]), computer([:vga]), cable(:vga, :vga), screen([:vga])])
  expect make(parts, []) == Wishlist { desks_missing: 0, is_complete: true, wishes: [] }
  expect make(parts, [Demand { needs: modest, desks: 1 }])
    == Wishlist { desks_missing: 0, is_complete: true, wishes: [] }
  expect make(parts, [Demand { needs: modest, desks: 2 }])
    == Wishlist { desks_missing: 1, is_complete: true, wishes: [] }
}

test "nothing is asked for if rerouting would fill the order" {
  var parts = numbered(samples.office_pallet())
  var demands: List<Demand> = [Demand { needs: modest, desks: 5 }]
  expect make(parts, demands) == Wishlist { desks_missing: 0, is_complete: true, wishes: [] }
  expect serve(edit parts, edit demands) == [5]
  expect make(parts, demands) == Wishlist { desks_missing: 0, is_complete: true, wishes: [] }
}

test "whatever a computer and a screen have, some adapter is asked for that joins them" {
  from = End { connector: each(Connector.all), gender: each(Gender.all), direction: :output }
  to = End { connector: each(Connector.all), gender: each(Gender.all), direction: :input }
  parts = numbered([samples.part(:computer, [from]), samples.part(:screen, [to])])
  found = wishes(parts)
  if model.most_desks(parts, modest) == 1 {
    expect found.is_empty()
  } else {
    expect (found[0].desks, found[0].quantity) == (1, 1)
    expect hardware.problem_with_ends(:adapter, found[0].ends) is none  // So it can be recorded.
  }
}

// Given two HDMI-to-DVI cables, a desk goes out to a DVI coupler and back. One of the desks could
// come back through VGA instead.
fn spare_coupler(sets: Size) -> List<Part> {
  [computer([:hdmi]), screen([:hdmi]), coupler(:dvi_d)].flat_map(
    part => List.filled(sets, copy part)
  ) + [cable(:dvi_d, :vga), coupler(:vga), cable(:vga, :hdmi)]
}

test "an adapter isn't asked for if a longer chain would do without it" {
  sets = each(1, 2, 9)
  ends = cable(:hdmi, :dvi_d).ends
  wish =
    wishes(spare_coupler(sets)).first_where(each => each.ends == ends) else panic("no such wish")
  expect (wish.desks, wish.quantity) == (sets, 2 * sets - 1)
}

test "two adapters are asked for where a desk needs both" {
  parts = [computer([:hdmi]), screen([:hdmi]), coupler(:dvi_d)]
  ends = cable(:hdmi, :dvi_d).ends
  expect wishes(parts).any(wish => wish.ends == ends and (wish.desks, wish.quantity) == (1, 2))
}

test "a wish is only as good as the orders that it would serve ask" {
  parts = numbered(List.filled(2, rated(computer([:vga]), wxga)) + List.filled(2, screen([:vga])))
  demands = [full_hd, xga, hd].map(min_resolution => Demand {
    needs: Needs { min_resolution, outlets: none },
    desks: 1,
  })

  expect make(parts, demands).wishes[0].resolution == Resolution { width: 1280, height: 768 }
  expect make(parts, demands[..2]).wishes[0].resolution == xga
}

// An order for full HD would take both unpowered pieces for one desk. One that asks for less, and
// has one outlet, can use them for two.
fn contested_outlets() -> List<Part> {
  numbered([computer([:vga]), screen([:vga])].flat_map(part => [unpowered(part), rated(part, xga)]))
}

test "a weaker adapter is asked for if it completes more desks" {
  demands = [
    Demand { needs: Needs { min_resolution: full_hd, outlets: none }, desks: 1 },
    Demand { needs: Needs { min_resolution: xga, outlets: 1 }, desks: 2 },
  ]

  best = make(contested_outlets(), demands).wishes[0]
  expect (best.desks, best.quantity, best.resolution) == (2, 2, xga)
}

test "odd cables that lead nowhere don't keep donors from the wishlist" {
  others = Connector.all.filter(connector => connector != :hdmi)
  parts = List.filled(30, computer([:hdmi]))
    + List.filled(30, screen([:hdmi]))
    + others.flat_map(connector => [cable(:hdmi, connector), coupler(connector)])
  demands = List.filled(5, Demand { needs: modest, desks: 20 })
  list =
    tasks.isolated(limits: tasks.Limits { cpu: :total(5s) }, () => make(numbered(parts), demands))

  // One desk needs no gift. It goes out along the DVI-D cable, and back from the DVI-I coupler.
  expect list.desks_missing == 99
  expect list.wishes[0].desks == 29 and list.wishes[0].ends == cable(:hdmi, :hdmi).ends
}

// Plans each order as a technician would, and returns how many desks each gained.
fn serve(edit parts: List<Part>, edit demands: List<Demand>) -> List<Int> {
  var added = List<Int>()
  for edit demand in demands {
    desks = plan.make(parts, demand.needs, demand.desks).desks
    parts.retain(part => desks.all(desk => desk.pieces.all(piece => piece.part.id != part.id)))
    demand.desks -= desks.size
    added.push(desks.size)
  }

  added
}

// `width` and `height` are the greatest that were asked for by the orders which gained a desk.
data Donation { desks: Int, unused: Int, width: Int, height: Int }

const first_gift_id = 1000

fn donate(parts: [Part], demands: [Demand], gift: Part, quantity: Int) -> Donation {
  var with_gift = copy parts, waiting = copy demands, width = 0, height = 0
  for at in 0..quantity { with_gift.push(Part { ..copy gift, id: first_gift_id + at }) }
  added = serve(edit with_gift, edit waiting)
  for at, demand in demands {
    if added[at] > 0 {
      width = max(width, demand.needs.min_resolution.width)
      height = max(height, demand.needs.min_resolution.height)
    }
  }

  unused = with_gift.count(part => part.id >= first_gift_id)
  Donation { desks: added.sum(), unused, width, height }
}

fn adapter(ends: [End], resolution: Resolution, needs_power: Bool) -> Part {
  Part { id: 0, kind: :adapter, ends: copy ends, resolution, needs_power }
}

// Pairs each width that an order asks for with each height.
fn gift_resolutions(demands: [Demand]) -> List<Resolution> {
  asked = demands.map(demand => demand.needs.min_resolution)
  pairs = asked.flat_map(one => asked.map(other => Resolution { ..one, height: other.height }))
  Set.of(pairs).keys()
}

// A wishlist, with what's left of the bin and the orders once those have been planned.
data Drawn { list: Wishlist, parts: List<Part>, demands: List<Demand> }

fn draw(edit rng: random.Rng, bin: [Part]) -> Drawn {
  var parts = samples.rewired(edit rng, bin)
  var demands = List.filled_by(1 + rng.below(3), _ => Demand {
    needs: Needs {
      ..samples.random_needs(edit rng),
      min_resolution: samples.shapes[rng.below(samples.shapes.size)],
    },
    desks: 1 + rng.below(4),
  })

  list = make(parts, demands)
  _ = serve(edit parts, edit demands)
  Drawn { list, parts, demands }
}

test "each wish comes true, and asks for no more and no better than its desks need" (seed: u64) {
  var rng = random.new(seed)
  for bin in [
    samples.random_parts(edit rng, computers: 5, screens: 5, adapters: 3),
    samples.random_parts(edit rng, computers: 6, screens: 6, adapters: 8),
    samples.varied(edit rng, spare_coupler(1 + rng.below(3))),
    samples.random_office(edit rng, desks: 8, is_plain: false),
    samples.mixed_signals(edit rng, rows: 5, most_adapters: 2),
  ] {
    Drawn { list, parts, demands } = draw(edit rng, bin)
    expect list.desks_missing == demands.sum(demand => demand.desks)
    for wish in list.wishes {
      var gift = adapter(wish.ends, wish.resolution, wish.needs_power)
      rng.shuffle(edit gift.ends)  // A volunteer may record either end first.
      expect wish.desks > 0
      expect donate(parts, demands, gift, wish.quantity) == Donation {
        desks: wish.desks,
        unused: 0,
        width: wish.resolution.width,
        height: wish.resolution.height,
      }

      expect donate(parts, demands, gift, wish.quantity - 1).desks < wish.desks
    }
  }
}

test "a list that's cut short says so, and has the whole list's count and some of its wishes" (
  seed: u64,
) {
  var rng = random.new(seed)
  parts = samples.random_office(edit rng, desks: 8, is_plain: false)
  demands = [Demand { needs: samples.random_needs(edit rng), desks: 9 }]
  (whole, count) = (make(parts, demands), Shortage.of(parts, demands).candidates.size)
  list = make(parts, demands, most: rng.below(count))
  expect whole.is_complete and not list.is_complete and list.desks_missing == whole.desks_missing
  expect list.wishes == whole.wishes.filter(wish => list.wishes.has(wish))
}

test "each adapter that would complete a desk is listed, and none would beat the first" (
  seed: u64,
) {
  set_time_limit(120s)
  var rng = random.new(seed)
  bin = samples.random_parts(edit rng, computers: 5, screens: 5, adapters: 3)
  Drawn { list, parts, demands } = draw(edit rng, bin)

  var most = 0
  for design in catalog.designs() {
    gain = donate(parts, demands, adapter(design.ends, full_hd, design.needs_power), 16).desks
    expect (gain > 0) == list.wishes.any(wish => wish.ends == design.ends)
    if gain == 0 { continue }
    for resolution in gift_resolutions(demands) {
      gift = adapter(design.ends, resolution, design.needs_power)
      most = max(most, donate(parts, demands, gift, 16).desks)
    }
  }

  expect most == (list.wishes.first()?.desks else 0)
  expect list.wishes.map(wish => -wish.desks).is_sorted()
}

test "no resolution or quantity of an adapter completes more desks than its wish" (seed: u64) {
  var rng = random.new(seed)
  for bin in [
    samples.random_parts(edit rng, computers: 7, screens: 7, adapters: rng.below(4)),
    samples.varied(edit rng, contested_outlets()),
  ] {
    // Older orders ask for more pixels, so a weaker gift passes them by.
    var parts = copy bin
    asked = if rng.below(2) == 0 { [full_hd, hd, xga] } else { [sxga, wxga, xga] }
    var demands = asked.map(min_resolution => Demand {
      needs: Needs { min_resolution, outlets: 1 + rng.below(2) },
      desks: 1 + rng.below(3),
    })

    list = make(parts, demands)
    _ = serve(edit parts, edit demands)
    for wish in list.wishes {
      for resolution in gift_resolutions(demands) {
        gift = adapter(wish.ends, resolution, wish.needs_power)
        for quantity in 1..=8 {
          expect donate(parts, demands, gift, quantity).desks <= wish.desks
        }
      }
    }
  }
}

// These gifts don't come from the catalog. HDMI and DVI carry one signal, so each is two-way.
test "no real adapter, once it's recorded, completes more desks than the first wish" (seed: u64) {
  var rng = random.new(seed)
  physical =
    samples.with_dvi_i(samples.random_parts(edit rng, computers: 5, screens: 5, adapters: 2))
  var parts = samples.recorded_either_way(edit rng, physical)
  var demands: List<Demand> = [Demand { needs: samples.random_needs(edit rng), desks: 5 }]
  promised = make(parts, demands).wishes.first()?.desks else 0
  _ = serve(edit parts, edit demands)

  ends = [Connector.hdmi, :dvi_d, :dvi_i].flat_map(connector => {
    Gender.all.map(gender => End { connector, gender, direction: :both })
  })

  for at, one in ends {
    for other in ends[at..] {
      gift = samples.part(:adapter, [one, other])
      expect donate(parts, demands, gift, 10).desks <= promised
    }
  }
}
