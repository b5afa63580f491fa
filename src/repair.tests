import random
import tasks
import ./model
import ./plan
import ./samples { cable, computer, converter, coupler, hd, modest, numbered, rated, screen, xga }

// The good pieces are numbered first, and then the free items.
fn ids(good: [Part], free: [Part], needs: Needs = modest) -> List<Int>? {
  parts = numbered(good + free)
  desk = try plan.remake(parts[..good.size], parts[good.size..], needs)
  desk.pieces.map(piece => piece.part.id)
}

expect ids([], []) is none

test "a desk keeps its computer, even if another would take less from the bin" {
  good = [computer([:hdmi]), cable(:vga, :vga), screen([:vga])]
  free = [computer([:vga]), converter(:hdmi, :dvi_d), converter(:dvi_d, :vga)]
  expect ids(good, free) == [0, 4, 5, 1, 2]
  expect ids(good, free[..2]) == [3, 1, 2]
}

test "a good piece is kept before a weaker one from the bin, unless it's too weak itself" {
  good = [computer([:vga]), rated(screen([:vga]), hd)]
  free = [cable(:vga, :vga), screen([:vga])] + List.filled(2, rated(cable(:vga, :vga), xga))
  expect ids(good, free, Needs { min_resolution: hd, outlets: none }) == [0, 2, 1]
  expect ids(good, free) == [0, 4, 3]
  expect ids(good[..1] + [screen([:vga])], free + [rated(screen([:vga]), xga)]) == [0, 4, 1]
}

test "a good piece that would have to be used twice gets a twin from the bin" {
  good = [computer([:hdmi]), cable(:hdmi, :dvi_d), coupler(:dvi_d), screen([:hdmi])]
  expect ids(good, []) is none
  expect ids(good, [cable(:hdmi, :dvi_d)]).map(found => found.sorted()) == [0, 1, 2, 3, 4]
  expect ids(good, [cable(:hdmi, :dvi_d), cable(:hdmi, :hdmi)]) == [0, 5, 3]
}

test "the harder computer wins, and of two that are equally hard, the one with the shorter chain" {
  good = [converter(:vga, :hdmi), cable(:hdmi, :hdmi), screen([:hdmi])]
  free: List<Part> = [computer([:vga]), computer([:hdmi])]
  expect ids(good, free) == [3, 0, 1, 2]

  // With this in the bin, the VGA computer's shortest chain is as short as the other's.
  expect ids(good, free + [cable(:vga, :hdmi)]) == [4, 1, 2]
}

// The repair is given the parts as they're recorded, and the model has them as they are.
fn compare_with_model(edit rng: random.Rng, physical: [Part], good: [Int], needs: Needs) {
  var parts = List<Part>()
  for part in physical {
    parts.append(
      if part.kind == :adapter {
        samples.recorded_either_way(edit rng, [part])
      } else {
        [copy part]
      }
    )
  }

  best = model.best_repairs(physical, good, needs)
  desk = plan.remake(
    parts.filter(part => good.has(part.id)),
    parts.filter(part => not good.has(part.id)),
    needs,
  ) else {
    expect best.is_empty()
    return
  }

  used = desk.pieces.map(piece => piece.part.id)
  expect best.has(used)

  // No part that differs only in resolution would have done, and is weaker or else older.
  for id in used {
    for other in parts {
      if used.has(other.id) or good.has(other.id) != good.has(id) { continue }
      if are_alike(other, parts[id]) and other.resolution.covers(needs.min_resolution) {
        expect (parts[id].resolution.pixels(), id) < (other.resolution.pixels(), other.id)
      }
    }
  }
}

fn are_alike(one: Part, other: Part) -> Bool {
  (one.kind, one.needs_power) == (other.kind, other.needs_power)
    and one.ends.map(end => end.rank()).sorted() == other.ends.map(end => end.rank()).sorted()
}

// Picks what might be left of a desk: about half of the adapters, and perhaps a computer and a
// screen.
fn random_good(edit rng: random.Rng, parts: [Part]) -> List<Int> {
  var good = parts.filter(part => part.kind == :adapter and rng.below(2) == 0).map(part => part.id)
  for kind in [hardware.Kind.computer, :screen] {
    choices = parts.filter(part => part.kind == kind)
    if rng.below(3) > 0 { good.push(choices[rng.below(choices.size)].id) }
  }

  good
}

test "a repair is found whenever one exists, and no chain would be a better one" (seed: u64) {
  set_time_limit(120s)
  var rng = random.new(seed)
  for _ in 0..5 {
    small = samples.random_parts(edit rng, computers: 4, screens: 2, adapters: 7)
    office = samples.random_office(edit rng, desks: 4, is_plain: false)
    odd = samples.odd_adapters(edit rng, 4, hardware.Direction.all)
    for parts in [
      samples.varied(edit rng, small[..11]),
      samples.with_dvi_i(small),
      samples.reshaped(edit rng, small),
      office,
      numbered(office.filter(part => part.kind != :adapter) + odd),
      samples.varied(edit rng, samples.dead_ends(edit rng, connector_count: 5)),
      samples.mixed_signals(edit rng, rows: 3, most_adapters: 3),
    ] {
      needs = if rng.below(2) == 0 { modest } else { samples.random_needs(edit rng) }
      compare_with_model(edit rng, parts, random_good(edit rng, parts), needs)
    }
  }
}

test "however many adapters lead nowhere, a repair takes under 20 ms" (seed: u64) {
  var rng = random.new(seed)
  parts = samples.dead_ends(edit rng, connector_count: 12)
  good = random_good(edit rng, parts)
  (own, free) =
    (parts.filter(part => good.has(part.id)), parts.filter(part => not good.has(part.id)))
  expect tasks.isolated(limits: tasks.Limits { cpu: :total(100ms) }, () => {
    for _ in 0..5 { _ = propose(own, free, modest) }
  }) succeeds
}
