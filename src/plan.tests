import random
import ./model
import ./samples { cable, computer, converter, full_hd, modest, numbered, rated, screen, xga }

fn ids(parts: [Part], needs: Needs = modest, wanted: Size = 9) -> List<List<Int>> {
  make(numbered(parts), needs, wanted).map(desk => desk.pieces.map(piece => piece.part.id))
}

test "a computer with one choice of screen is served before one with two" {
  parts = [
    computer([:vga, :hdmi]),
    computer([:vga]),
    screen([:vga]),
    screen([:hdmi]),
    cable(:vga, :vga),
    cable(:hdmi, :hdmi),
  ]
  expect ids(parts) == [[1, 4, 2], [0, 5, 3]]
  expect ids(parts, wanted: 1) == [[1, 4, 2]]
  expect ids(parts, wanted: 0).is_empty()
}

test "of two computers with the same choice, the one that needs more adapters is served" {
  parts = [
    computer([:vga]),
    computer([:hdmi]),
    screen([:vga]),
    cable(:vga, :vga),
    converter(:hdmi, :vga),
  ]
  expect ids(parts) == [[1, 4, 3, 2]]
}

test "the weakest part that's good enough is used" {
  parts = [computer([:vga]), screen([:vga]), cable(:vga, :vga), rated(cable(:vga, :vga), xga)]
  expect ids(parts) == [[0, 3, 1]]
  expect ids(parts, Needs { min_resolution: full_hd, outlets: none }) == [[0, 2, 1]]
}

expect ids([]).is_empty()

test "the first desk goes to a computer that reaches the fewest screens" (seed: u64) {
  var rng = random.new(seed)
  parts = samples.random_parts(edit rng, computers: 4, screens: 4, adapters: 6)
  needs = samples.random_needs(edit rng)
  reaches = parts[..4].map(part => model.count_screens_in_reach(parts, part, needs))
  served = make(parts, needs, 1).first().map(desk => reaches[desk.pieces[0].part.id])
  expect served == reaches.filter(count => count > 0).min()
}

test "no desk can be made from what a short plan leaves" (seed: u64) {
  var rng = random.new(seed)
  parts = samples.random_parts(edit rng, computers: 6, screens: 6, adapters: 8)
  needs = samples.random_needs(edit rng)
  used = make(parts, needs, 6).flat_map(desk => desk.pieces.map(piece => piece.part.id))
  rest = parts.filter(part => not used.has(part.id))
  expect rest.all(part => part.kind != :computer or model.every_chain(rest, part, needs).is_empty())
}

test "the check refuses a plan that breaks any rule" {
  parts = numbered([computer([:vga]), screen([:vga]), rated(cable(:vga, :vga), xga)])
  desks = make(parts, modest, 1)
  expect is_sound(desks, parts, modest, 1)
  expect not is_sound(desks, parts, modest, 0)
  expect not is_sound(desks + desks, parts, modest, 2)
  expect not is_sound(desks, parts[..2], modest, 1)
  expect not is_sound(desks, parts, Needs { min_resolution: full_hd, outlets: none }, 1)
  expect not is_sound(desks, parts, Needs { min_resolution: xga, outlets: 1 }, 1)
}

test "an earlier desk takes another cable, so that a later one can be made" {
  both = screen([:vga, :hdmi])
  parts = [
    computer([:vga, :hdmi]),
    computer([:vga, :dvi_d]),
    both,
    both,
    cable(:vga, :vga),
    cable(:hdmi, :hdmi),
  ]
  expect ids(parts) == [[0, 5, 2], [1, 4, 3]]
}

// The planner doesn't promise the most desks, since a hard case may take parts that two easy ones
// could have used. It's a desk short in 17 of these bins, and this notices if it gets worse.
test "nearly every small bin gives as many desks as the best plan would" {
  set_time_limit(120s)
  var rng = random.new(1), short = 0
  for _ in 0..1000 {
    parts = samples.random_parts(edit rng, computers: 4, screens: 4, adapters: 5)
    needs = samples.random_needs(edit rng)
    gap = model.most_desks(parts, needs) - make(parts, needs, 4).size
    expect 0 <= gap <= 1
    short += gap
  }

  expect short <= 17
}
