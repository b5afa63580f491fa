import random
import ./effort { Effort }
import ./hardware { End, Resolution }
import ./model
import ./samples {
  cable, computer, converter, full_hd, modest, numbered, part, powered, rated, screen, unpowered,
  xga,
}

fn ids(parts: [Part], needs: Needs = modest, wanted: Size = 9) -> List<List<Int>> {
  make(numbered(parts), needs, wanted).desks.map(desk => desk.pieces.map(piece => piece.part.id))
}

// Plans with a search that gives up as soon as it may.
fn hasty_plan(parts: [Part], needs: Needs, wanted: Size) -> planner.Proposal {
  planner.propose(Bin.of(numbered(parts)), needs, wanted, effort: Effort(each: 0, extra: 0))
}

fn hasty_ids(parts: [Part], needs: Needs, wanted: Size) -> List<List<Int>> {
  var bin = Bin.of(numbered(parts))
  desks = hasty_plan(parts, needs, wanted).take_desks(edit bin, needs)
  desks.map(desk => desk.map(piece => piece.part.id))
}

test "a computer with one choice of screen is served before one with two" {
  parts = [
    computer([:vga, :hdmi]),
    computer([:vga]),
    screen([:vga]),
    screen([:hdmi]),
    cable(:vga, :vga),
    cable(:hdmi, :hdmi),
  ]
  expect ids(parts) == [[1, 4, 2], [0, 5, 3]]
  expect ids(parts, wanted: 1) == [[1, 4, 2]]
  expect ids(parts, wanted: 0).is_empty()
}

test "of two computers with the same choice, the one that needs more adapters is served" {
  parts = [
    computer([:vga]),
    computer([:hdmi]),
    screen([:vga]),
    cable(:vga, :vga),
    converter(:hdmi, :vga),
  ]
  expect ids(parts) == [[1, 4, 3, 2]]
}

test "the weakest part that's good enough is used" {
  parts = [computer([:vga]), screen([:vga]), cable(:vga, :vga), rated(cable(:vga, :vga), xga)]
  expect ids(parts) == [[0, 3, 1]]
  expect ids(parts, Needs { min_resolution: full_hd, outlets: none }) == [[0, 2, 1]]
}

test "of the parts that are wide and tall enough, the oldest with the fewest pixels is used" {
  sizes = [(1200, 800), (1000, 768), (1600, 1200), (1600, 900), (1440, 1000), (1600, 900)]
  cables = sizes.map(((width, height)) => rated(cable(:vga, :vga), Resolution { width, height }))
  parts = cables + List.filled(6, computer([:vga])) + List.filled(6, screen([:vga]))
  expect ids(parts).map(desk => desk[1]) == [0, 3, 4, 5, 2]
}

test "a cable is the same part whichever end was recorded first" {
  (one, other) = (cable(:vga, :dvi_i), cable(:dvi_i, :vga))
  expect ids([computer([:vga]), screen([:dvi_i]), one, rated(other, xga)]) == [[0, 3, 1]]
  expect ids([computer([:vga]), screen([:dvi_i]), other, rated(one, xga)]) == [[0, 3, 1]]
}

test "the order in which ends were recorded makes no difference to a plan" (seed: u64) {
  var rng = random.new(seed)
  parts = samples.random_parts(edit rng, computers: 6, screens: 6, adapters: 12)
  needs = samples.random_needs(edit rng)
  var shuffled = copy parts
  for edit each in shuffled { rng.shuffle(edit each.ends) }
  expect ids(shuffled, needs) == ids(parts, needs)
}

expect ids([]).is_empty()

test "the first desk goes to a computer that reaches the fewest screens" (seed: u64) {
  var rng = random.new(seed)
  parts = samples.random_parts(edit rng, computers: 4, screens: 4, adapters: 6)
  needs = samples.random_needs(edit rng)
  reaches = parts[..4].map(part => model.count_screens_in_reach(parts, part, needs))
  served = make(parts, needs, 1).desks.first().map(desk => reaches[desk.pieces[0].part.id])
  expect served == reaches.filter(count => count > 0).min()
}

test "no desk can be made from what a short plan leaves" (seed: u64) {
  var rng = random.new(seed)
  parts = samples.random_parts(edit rng, computers: 6, screens: 6, adapters: 8)
  needs = samples.random_needs(edit rng)
  used = make(parts, needs, 6).desks.flat_map(desk => desk.pieces.map(piece => piece.part.id))
  rest = parts.filter(part => not used.has(part.id))
  expect rest.all(part => part.kind != :computer or model.every_chain(rest, part, needs).is_empty())
}

test "the check refuses a plan that breaks any rule" {
  parts = numbered([computer([:vga]), screen([:vga]), rated(cable(:vga, :vga), xga)])
  desks = make(parts, modest, 1).desks
  expect is_sound(desks, parts, modest, 1)
  expect not is_sound(desks, parts, modest, 0)
  expect not is_sound(desks + desks, parts, modest, 2)
  expect not is_sound(desks, parts[..2], modest, 1)
  expect not is_sound(desks, parts, Needs { min_resolution: full_hd, outlets: none }, 1)
  expect not is_sound(
    desks,
    parts,
    Needs { min_resolution: Resolution { width: 1025, height: 1 }, outlets: none },
    1,
  )
  expect not is_sound(desks, parts, Needs { min_resolution: xga, outlets: 1 }, 1)
}

test "the check refuses a desk with two plugs in one DVI-I socket" {
  plug = End { connector: :dvi_i, gender: :plug, direction: :output }
  socket = End { ..plug, gender: :socket, direction: :both }
  parts = numbered([
    part(:computer, [plug]),
    samples.recorded_the_old_way(part(:adapter, [socket, End { ..socket, connector: :hdmi }])),
    part(:screen, [End { ..plug, connector: :dvi_d, direction: :input }]),
  ])

  desk = Chain.of([
    Piece { part: parts[0], way_in: none, way_out: 0 },
    Piece { part: parts[1], way_in: 0, way_out: 2 },
    Piece { part: parts[2], way_in: 0, way_out: none },
  ]) else panic("each joint fits")
  expect not is_sound([desk], parts, modest, 1)
}

fn has_desk(row: Str) -> Bool { not ids(samples.row(row)).is_empty() }

test has_desk {
  "dvi_d | dvi_d plug = dvi_d plug | dvi_i socket = vga plug | vga"   => false
  "vga | vga plug = dvi_i plug | dvi_i socket = hdmi plug | hdmi"     => false
  "hdmi | hdmi plug = dvi_i socket | dvi_i plug = dvi_i socket | dvi_i plug = vga plug | vga" => false
  "dvi_i | dvi_i plug = vga plug | vga"                               => true
  "dms_59 | dms_59 plug = dvi_i socket | dvi_i plug = vga plug | vga" => true
  "hdmi | hdmi plug = dvi_i socket | dvi_i plug = dvi_i plug | dvi_i" => true
  "hdmi | hdmi plug = dvi_i socket | dvi_i plug > vga plug | vga"     => true
}

test "the check refuses a desk whose plain wire would have to change the signal" {
  row = samples.row("dvi_d | dvi_d plug = dvi_d plug | dvi_i socket = vga plug | vga")
  is_old = each(false, true)
  parts = numbered(if is_old { row.map(part => samples.recorded_the_old_way(part)) } else { row })
  desk = Chain.of([
    Piece { part: parts[0], way_in: none, way_out: 0 },
    Piece { part: parts[1], way_in: 0, way_out: 1 },
    Piece { part: parts[2], way_in: if is_old { 2 } else { 0 }, way_out: 1 },
    Piece { part: parts[3], way_in: 0, way_out: none },
  ]) else panic("each joint fits")
  expect not is_sound([desk], parts, modest, 1)
}

test "an earlier desk takes another cable, so that a later one can be made" {
  both = screen([:vga, :hdmi])
  parts = [
    computer([:vga, :hdmi]),
    computer([:vga, :dvi_d]),
    both,
    both,
    cable(:vga, :vga),
    cable(:hdmi, :hdmi),
  ]
  expect ids(parts) == [[0, 5, 2], [1, 4, 3]]
}

test "a desk changes both its cable and its screen, so that a harder computer gets its place" {
  parts: List<Part> = [
    computer([:vga]),
    computer([:vga, :dvi_d]),
    screen([:vga, :dvi_d]),
    screen([:vga, :displayport]),
    cable(:vga, :vga),
    cable(:dvi_d, :dvi_d),
  ]
  easier = [computer([:hdmi]), cable(:hdmi, :hdmi)] + List.filled(3, screen([:hdmi]))
  expect ids(parts, wanted: 2) == [[0, 4, 3], [1, 5, 2]]
  expect ids(parts + easier, wanted: 2) == [[0, 4, 3], [1, 5, 2]]
}

test "every computer of an office's pallet gets a desk, however its ends were recorded" {
  copies = each(1, 100)
  parts = List.filled(copies, samples.office_pallet()).flat_map(pallet => copy pallet)
  planned = ids(parts, wanted: 5 * copies)
  expect planned.size == 5 * copies

  reversed = parts.map(each => Part { ..copy each, ends: each.ends.reversed() })
  expect ids(reversed, wanted: 5 * copies) == planned
}

test "desks are rerouted around an HDMI-to-DVI cable, and within a limit on outlets" {
  pallet = [
    computer([:displayport, :displayport]),
    computer([:vga, :displayport]),
    computer([:vga, :hdmi]),
    screen([:hdmi]),
    screen([:hdmi, :vga]),
    screen([:vga, :dvi_d]),
    converter(:displayport, :dvi_d),
    cable(:hdmi, :dvi_d),
    cable(:hdmi, :hdmi),
    cable(:vga, :vga),
  ]
  copies = each(1, 100)
  parts = pallet.flat_map(each => List.filled(copies, copy each))
  needs = Needs { min_resolution: xga, outlets: each<Size?>(none, 2) }
  expect ids(parts, needs, 3 * copies).size == 3 * copies
}

test "an adapter that has no way out from one of its ends isn't taken for a screen" {
  way_in = End { connector: :vga, gender: :plug, direction: :both }
  dead_end = part(:adapter, [way_in, End { ..way_in, connector: :hdmi, direction: :input }])
  parts = List.filled(2, computer([:vga])) + List.filled(2, screen([:vga]))
  expect ids(parts + [cable(:vga, :vga), dead_end]) == [[0, 4, 2]]
}

// 0 and 1 are alike, and both have a desk only if adapter 6 goes to screen 4. That leaves screen 3,
// which the easier 2 could use too.
fn contested_screen() -> List<Part> {
  [
    computer([:hdmi]),
    computer([:hdmi]),
    part(:computer, [End { connector: :hdmi, gender: :plug, direction: :output }]),
    unpowered(screen([:usb_c, :hdmi])),
    screen([:usb_c]),
    powered(cable(:hdmi, :hdmi)),
    part(:adapter, [
      End { connector: :hdmi, gender: :plug, direction: :both },
      End { connector: :usb_c, gender: :plug, direction: :both },
      End { connector: :hdmi, gender: :socket, direction: :both },
    ]),
  ]
}

test "a screen that rerouting frees goes to the harder computer" {
  expect ids(contested_screen(), wanted: each(2, 3)) == [[0, 5, 3], [1, 6, 4]]
}

// 0's cheapest chain has 6 and 3, but 1 needs screen 3, and 2 needs cable 6.
fn abandoned_screen() -> List<Part> {
  [
    computer([:vga, :hdmi]),
    computer([:dvi_d, :dvi_i]),
    computer([:displayport, :vga, :dms_59]),  // It's as hard as 1, so its extra end puts it last.
    unpowered(screen([:displayport, :hdmi, :usb_c])),
    screen([:dvi_d]),
    unpowered(screen([:vga])),
    cable(:vga, :displayport),
    cable(:hdmi, :dvi_d),
    powered(cable(:dvi_d, :usb_c)),
    converter(:dvi_i, :displayport),
  ]
}

test "a screen that rerouting leaves unused makes another desk, if the order has room for it" {
  expect ids(abandoned_screen(), wanted: 3) == [[0, 7, 4], [1, 8, 3], [2, 6, 5]]
  expect ids(abandoned_screen(), wanted: 2) == [[0, 7, 4], [1, 8, 3]]
}

test "no computer is left out while easier ones, or the bin, hold parts that would connect it" (
  seed: u64,
) {
  var rng = random.new(seed)
  for _ in 0..5 {
    for parts in [
      samples.random_parts(edit rng, computers: 6, screens: 5, adapters: 6),
      samples.varied(edit rng, contested_screen()),
      samples.varied(edit rng, abandoned_screen()),
    ] {
      (needs, wanted) = (samples.random_needs(edit rng), 1 + rng.below(6))
      expect model.passed_over(parts, needs, wanted, ids(parts, needs, wanted)).is_empty()
      expect model.passed_over(parts, needs, wanted, hasty_ids(parts, needs, wanted)).is_empty()
    }
  }
}

fn computers(parts: [Part], needs: Needs, wanted: Size) -> List<Int> {
  ids(parts, needs, wanted).map(desk => desk[0])
}

test "in a plain case, no other chains make more desks or serve a harder computer" (seed: u64) {
  set_time_limit(120s)
  var rng = random.new(seed)
  for _ in 0..5 {
    parts = samples.random_office(edit rng, desks: 6, is_plain: true)
    wanted = 3 + rng.below(4)
    expect computers(parts, modest, wanted) == model.chosen_computers(parts, modest, wanted)

    // So size is no obstacle.
    expect hasty_ids(parts, modest, wanted) == ids(parts, modest, wanted)

    few = samples.random_office(edit rng, desks: 4, is_plain: true)
    expect ids(few).size == model.most_desks(few, modest)
  }
}

test "a plain pallet of 30 computers makes the most desks possible" (seed: u64) {
  var rng = random.new(seed)
  office = samples.random_office(edit rng, desks: 30, is_plain: true)
  one_way = samples.odd_adapters(edit rng, 6, [:input, :output])
  for parts in [office, office + one_way] {
    expect ids(parts, wanted: 30).size == model.most_plain_desks(parts)
  }
}

test "in any small bin, a computer gets a desk if it and the harder ones can all have one" (
  seed: u64,
) {
  set_time_limit(120s)
  var rng = random.new(seed)
  for _ in 0..3 {
    for parts in [
      samples.random_office(edit rng, desks: 6, is_plain: false),
      samples.random_parts(edit rng, computers: 5, screens: 5, adapters: 6),
      samples.varied(edit rng, contested_screen()),
      samples.varied(edit rng, abandoned_screen()),
    ] {
      outlets = if rng.below(3) == 0 { none } else { 1 + rng.below(3) }
      (needs, wanted) = (Needs { min_resolution: xga, outlets }, 2 + rng.below(5))
      expect computers(parts, needs, wanted) == model.chosen_computers(parts, needs, wanted)
    }
  }
}

test "the right computers get desks with odd adapters, and DVI-I sockets recorded either way" (
  seed: u64,
) {
  set_time_limit(120s)
  var rng = random.new(seed)
  office = samples.random_office(edit rng, desks: 5, is_plain: false)
  rest = office.filter(part => part.kind != :adapter or rng.below(2) == 0)
  adapters = samples.odd_adapters(edit rng, 3, hardware.Direction.all)
  recorded = samples.recorded_either_way(edit rng, adapters)
  needs = samples.random_needs(edit rng)
  expect computers(rest + recorded, needs, 5)
    == model.chosen_computers(numbered(rest + adapters), needs, 5)
}

test "the right computers get desks where plain wire meets analog and digital ends" (seed: u64) {
  set_time_limit(120s)
  var rng = random.new(seed)
  for _ in 0..15 {
    parts = samples.mixed_signals(edit rng, rows: 4, most_adapters: 3)
    needs = samples.random_needs(edit rng)
    expect computers(parts, needs, 4) == model.chosen_computers(parts, needs, 4)
  }
}

test "a DVI-I socket that's recorded as two ends doesn't turn a DVI-D signal into VGA" {
  parts = samples.row("dvi_d | dvi_d plug = dvi_d plug | dvi_i socket = vga plug | vga")
  expect ids(parts.map(each => samples.recorded_the_old_way(each))).is_empty()
}

test "no desk could have a cheaper chain from its own parts and the spare ones" (seed: u64) {
  var rng = random.new(seed)
  parts = samples.random_office(edit rng, desks: 10, is_plain: false)
  needs = samples.random_needs(edit rng)
  desks = ids(parts, needs, 10)
  for desk in desks {
    rest = parts.filter(part => desk.has(part.id) or desks.all(other => not other.has(part.id)))
    costs = model.every_chain(rest, parts[desk[0]], needs)
      .map(way => (way.size, way.count(part => part.needs_power)))
    expect costs.min() == (desk.size, desk.count(id => parts[id].needs_power))
  }
}

test "a plan that misses a complete desk says that it gave up, and a full one doesn't" (seed: u64) {
  var rng = random.new(seed)
  for outlets in 1..=3 {
    desks = 10 + rng.below(20)
    needs = Needs { min_resolution: xga, outlets }
    planned = hasty_plan(samples.complete_desks(edit rng, desks, outlets), needs, desks)
    expect planned.gave_up == (planned.routes.size < desks)
  }
}

test "a short plan that didn't give up serves just the computers that it should" (seed: u64) {
  set_time_limit(120s)
  var rng = random.new(seed)
  for _ in 0..5 {
    for parts in [
      samples.random_parts(edit rng, computers: 5, screens: 5, adapters: 6),
      samples.varied(edit rng, contested_screen()),
      samples.varied(edit rng, abandoned_screen()),
    ] {
      needs = samples.random_needs(edit rng)
      served = hasty_ids(parts, needs, 20).map(desk => desk[0])
      expect hasty_plan(parts, needs, 20).gave_up
        or served == model.chosen_computers(parts, needs, 20)

      // With its usual effort, the search gets to the end of a bin this small.
      expect not make(parts, needs, 20).gave_up
    }
  }
}

test "a plain case never gives up, even with cables that could carry either signal" (seed: u64) {
  var rng = random.new(seed)
  office = samples.random_office(edit rng, desks: 30, is_plain: true)
  one_way = samples.odd_adapters(edit rng, 6, [:input, :output])
  couplers = List.filled(rng.below(3), samples.coupler(:dvi_i))
  expect not hasty_plan(office + one_way + couplers, modest, 99).gave_up
}

// The search may give up, so these are the same bins each time.
test "bins of 20, 40 and 100 complete desks are all filled" {
  set_time_limit(120s)
  var rng = random.new(1), short = 0
  for desks in [20, 40, 100] {
    for at in 0..60 {
      needs = Needs { min_resolution: xga, outlets: 1 + at % 3 }
      if ids(samples.complete_desks(edit rng, desks, 1 + at % 3), needs, desks).size < desks {
        short += 1
      }
    }
  }

  expect short == 0
}

// Outside a plain case, a hard computer may take parts that two easy ones could have used. That
// costs a desk in 14 of these bins.
test "nearly every small bin gives as many desks as the best plan would" {
  set_time_limit(120s)
  var rng = random.new(1), short = 0
  for _ in 0..1000 {
    parts = samples.random_parts(edit rng, computers: 4, screens: 4, adapters: 5)
    needs = samples.random_needs(edit rng)
    gap = model.most_desks(parts, needs) - make(parts, needs, 4).desks.size
    expect 0 <= gap <= 1
    short += gap
  }

  expect short <= 14
}
