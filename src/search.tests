import random
import tasks
import ./bin { Bin }
import ./chain { Chain, Piece }
import ./hardware { Part }
import ./model
import ./needs { Needs }
import ./samples { cable, computer, converter, coupler, modest, numbered, powered, screen, xga }

// Returns the cheapest chain from each end of the computer to each screen's jack.
fn chains(parts: [Part], needs: Needs) -> List<Chain> {
  bin = Bin.of(parts)
  stock = Stock.new(bin, needs)
  start = bin.shelves.find_where(shelf => shelf.design.kind == :computer) else panic("no computer")
  if stock.left[start] == 0 { return [] }

  ways_out = List.filled_by(bin.shelves[start].design.ends.size, way_out => way_out)
  ways_out.flat_map(way_out => routes_from(stock, start, way_out)).map(route => {
    var rest = copy bin, pieces = List<Piece>()
    for step in route.steps {
      part = rest.take_from(step.shelf, needs.min_resolution)
      pieces.push(Piece { part, way_in: step.way_in, way_out: step.way_out })
    }

    Chain.of(pieces) else panic("the route doesn't work")
  })
}

fn ids(parts: [Part], needs: Needs = modest) -> List<List<Int>> {
  chains(numbered(parts), needs).map(found => found.pieces.map(piece => piece.part.id))
}

test "a converter is used forward, and never backward" {
  adapters: List<Part> = [converter(:hdmi, :vga), cable(:vga, :vga)]
  expect ids(adapters + [computer([:hdmi]), screen([:vga])]) == [[2, 0, 1, 3]]
  expect ids(adapters + [computer([:vga]), screen([:hdmi])]).is_empty()
}

test "going out and back takes two cables" {
  parts: List<Part> = [computer([:hdmi]), screen([:hdmi]), coupler(:dvi_d), cable(:hdmi, :dvi_d)]
  expect ids(parts).is_empty()
  expect ids(parts + [cable(:hdmi, :dvi_d)]) == [[0, 3, 2, 4, 1]]
  expect ids(parts + [cable(:dvi_d, :vga), coupler(:vga), cable(:vga, :hdmi)])[0].size == 7
}

test "a desk that needs one kind of cable for each signal takes two of them" {
  parts = samples.row(
    "hdmi | hdmi plug = dvi_i socket | dvi_i plug = dms_59 plug | dms_59 socket > dvi_i socket"
      + " | dms_59 socket = vga plug | vga"
  )

  expect ids(parts).is_empty()
  expect ids(parts + [cable(:dvi_i, :dms_59)]) == [[0, 1, 2, 3, 6, 4, 5]]
}

test "a longer chain is taken when the short one needs too many outlets" {
  parts = [
    computer([:hdmi]),
    screen([:vga]),
    powered(cable(:hdmi, :vga)),
    converter(:hdmi, :vga),
    cable(:vga, :vga),
  ]
  expect ids(parts, Needs { min_resolution: xga, outlets: 3 }) == [[0, 2, 1]]
  expect ids(parts, Needs { min_resolution: xga, outlets: 2 }) == [[0, 3, 4, 1]]
  expect ids(parts, Needs { min_resolution: xga, outlets: 1 }).is_empty()
}

test "each screen that trying every chain can reach is found, by a chain as cheap" (seed: u64) {
  var rng = random.new(seed)
  for _ in 0..10 {
    parts = samples.random_parts(edit rng, computers: 1, screens: 3, adapters: 7)
    needs = samples.random_needs(edit rng)
    compare_with_model(edit rng, parts, needs)
    compare_with_model(edit rng, samples.with_dvi_i(parts), needs)

    min_resolution = samples.shapes[rng.below(samples.shapes.size)]
    reshaped = samples.reshaped(edit rng, parts)
    compare_with_model(edit rng, reshaped, Needs { ..needs, min_resolution })
  }

  office = samples.random_office(edit rng, desks: 2, is_plain: true)
  odd = samples.odd_adapters(edit rng, 4, hardware.Direction.all)
  screens = office.filter(part => part.kind == :screen)
  compare_with_model(edit rng, numbered(office[..1] + screens + odd), modest)

  dead_ends = samples.dead_ends(edit rng, connector_count: 6)
  compare_with_model(edit rng, dead_ends, modest)
}

test "where plain wire meets analog and digital ends, each screen in reach is found as cheaply" (
  seed: u64,
) {
  var rng = random.new(seed)
  for _ in 0..10 {
    drawn = samples.mixed_signals(edit rng, rows: 2, most_adapters: 4)
    odd = samples.odd_adapters(edit rng, rng.below(2), [:both])
    parts = numbered(drawn[..1] + drawn.filter(part => part.kind != :computer) + odd)
    compare_with_model(edit rng, parts, samples.random_needs(edit rng))
  }
}

// The search is given the parts as they're recorded, and the model has them as they are.
fn compare_with_model(edit rng: random.Rng, physical: [Part], needs: Needs) {
  parts = samples.recorded_either_way(edit rng, physical)
  found = chains(parts, needs)
  expected = model.every_chain(physical, physical[0], needs)
  for goal in parts.filter(part => part.kind == :screen) {
    best = expected
      .filter(way => way[way.size - 1].id == goal.id)
      .map(way => (way.size, way.count(part => part.needs_power)))
      .min()
    got = found
      .filter(way => could_end_at(way, goal, needs))
      .map(way => (way.pieces.size, way.outlets()))
    expect got.min() == best
  }

  bin = Bin.of(parts)
  stock = Stock.new(bin, needs)
  cheapest = stock.shelves_of(:computer).filter_map(at => cheapest_route(stock, at)).first()
  expect cheapest.map(route => (route.steps.size, route.outlets))
    == expected.map(way => (way.size, way.count(part => part.needs_power))).min()
}

// A wishlist takes thousands of searches, and has 9 s for them.
test "however many adapters lead nowhere, a search takes under 5 ms" (seed: u64) {
  var rng = random.new(seed)
  parts = samples.dead_ends(edit rng, connector_count: 12)
  expect tasks.isolated(limits: tasks.Limits { cpu: :total(50ms) }, () => {
    for _ in 0..10 { _ = chains(parts, modest) }
  }) succeeds
}

fn could_end_at(way: Chain, goal: Part, needs: Needs) -> Bool {
  last = way.pieces[way.pieces.size - 1]
  goal.resolution.width >= needs.min_resolution.width
    and goal.resolution.height >= needs.min_resolution.height
    and goal.needs_power == last.part.needs_power
    and goal.ends.any(end => end == last.end_in())
}
