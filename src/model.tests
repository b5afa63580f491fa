// A slow and obvious search, written from the spec's words. It shares no code with the real one.
// Each end here is one physical plug or socket, however volunteers would record it.
import graph
import ./hardware { End, Part, Resolution }
import ./needs { Needs }

// Returns every working chain from the computer, as the parts that it uses.
pub fn every_chain(parts: [Part], computer: Part, needs: Needs) -> List<List<Part>> {
  var found = List<List<Part>>()
  extend(parts, [copy computer], none, :either, needs, edit found)
  found
}

// `signal` is what the joints so far have settled about the last one.
fn extend(
  parts: [Part],
  so_far: List<Part>,
  way_in: Int?,
  signal: Signal,
  needs: Needs,
  edit found: List<List<Part>>,
) {
  last = so_far[so_far.size - 1]
  if last.resolution.width < needs.min_resolution.width { return }
  if last.resolution.height < needs.min_resolution.height { return }
  if needs.outlets is some(most) and so_far.count(part => part.needs_power) > most { return }
  if last.kind == :screen { return found.push(so_far) }

  for way_out, near in last.ends {
    if way_in == way_out { continue }
    is_wire = way_in is some(at) and is_plain_wire(last.ends[at], near)
    for next in parts {
      if next.kind == :computer or so_far.any(used => used.id == next.id) { continue }
      for next_way_in, far in next.ends {
        if not leads_to(near, far) { continue }
        own = signal_of(if near.gender == :plug { near } else { far })
        settled = (if is_wire { agreed(signal, own) } else { own }) else continue
        extend(parts, so_far + [copy next], next_way_in, settled, needs, edit found)
      }
    }
  }
}

type Signal = analog | digital | either

fn signal_of(plug: End) -> Signal {
  match plug.connector {
    :vga | :mini_vga => :analog
    :dvi_i | :mini_dvi | :dms_59 => :either
    else => :digital
  }
}

fn agreed(one: Signal, other: Signal) -> Signal? {
  if one == :either { other } else if other == :either or other == one { one } else { none }
}

fn is_plain_wire(way_in: End, way_out: End) -> Bool {
  ends = [way_in, way_out]
  ends.all(end => end.direction == :both)
    and ends.any(end => end.connector is :dvi_i | :mini_dvi | :dms_59)
}

fn leads_to(near: End, far: End) -> Bool {
  (goes_into(near, far) or goes_into(far, near))
    and near.direction != :input
    and far.direction != :output
}

fn goes_into(plug: End, socket: End) -> Bool {
  plug.gender == :plug
    and socket.gender == :socket
    and (plug.connector == socket.connector
      or (plug.connector == :dvi_d and socket.connector == :dvi_i))
}

pub fn count_screens_in_reach(parts: [Part], computer: Part, needs: Needs) -> Int {
  Set.of(every_chain(parts, computer, needs).map(way => way[way.size - 1].id)).size
}

// The most desks that any plan could make.
pub fn most_desks(parts: [Part], needs: Needs) -> Int {
  computer = parts.first_where(part => part.kind == :computer) else return 0
  var most = most_desks(parts.filter(part => part.id != computer.id), needs)
  for way in every_chain(parts, computer, needs) {
    rest = parts.filter(part => way.all(used => used.id != part.id))
    most = max(most, 1 + most_desks(rest, needs))
  }

  most
}

// The same for a plain case of any size, in which every part is good enough. Each part is an edge
// that one picture can pass along, and each joint that could be made leads from one to the next.
pub fn most_plain_desks(parts: [Part]) -> Int {
  (source, sink) = (2 * parts.size, 2 * parts.size + 1)
  var edges = List<(Int, Int)>()
  for at, part in parts {
    edges.push((2 * at, 2 * at + 1))
    if part.kind == :computer { edges.push((source, 2 * at)) }
    if part.kind == :screen { edges.push((2 * at + 1, sink)) }
    for next_at, next in parts {
      if part.ends.any(near => next.ends.any(far => leads_to(near, far))) {
        edges.push((2 * at + 1, 2 * next_at))
      }
    }
  }

  network = graph.Network.from_edges(sink + 1, edges) else panic("each edge joins two nodes")
  network.max_flow(source, sink, List.filled(edges.size, u32(1))).total
}

// A harder computer has a smaller answer: it reaches fewer screens, or as many by a longer chain.
fn ease(parts: [Part], computer: Part, needs: Needs) -> (Int, Int) {
  shortest = every_chain(parts, computer, needs).map(way => way.size).min() else 0
  (count_screens_in_reach(parts, computer, needs), -shortest)
}

// Returns the ids of the computers that should get desks. Hardest first, until the order is full,
// each gets one if it and those already chosen can all be connected at once, by any chains.
pub fn chosen_computers(parts: [Part], needs: Needs, wanted: Int) -> List<Int> {
  ranked = parts.filter(part => part.kind == :computer).sorted_by(computer => {
    ends = computer.ends.map(end => (Int(end.connector), Int(end.gender))).sorted()
    pixels = computer.resolution.width * computer.resolution.height
    (ease(parts, computer, needs), (ends.size, computer.needs_power, ends), (pixels, computer.id))
  })

  // Each way of connecting the chosen computers is the set of parts that it uses, as bits.
  var chosen = List<Int>(), plans = Set.of([u64(0)])
  for computer in ranked {
    if chosen.size == wanted { break }
    ways = every_chain(parts, computer, needs).map(way => way.sum(part => u64(1) << part.id))
    var longer = Set<u64>()
    for way in Set.of(ways) {
      for used in plans {
        if (used & way) == 0 { longer.add(used | way) }
      }
    }

    if not longer.is_empty() {
      chosen.push(computer.id)
      plans = longer
    }
  }

  chosen
}

// Returns the ids of the computers that a plan wrongly leaves out. Such a computer could have a
// desk made of what's left over and what easier computers were given, and the order has room for it
// once those make way. Each desk is given as its ids, and each part's id is its position.
pub fn passed_over(parts: [Part], needs: Needs, wanted: Int, desks: [List<Int>]) -> List<Int> {
  eases = Map.of(
    parts.filter(part => part.kind == :computer),
    computer => (computer.id, ease(parts, computer, needs)),
  )

  eases.keys().filter(id => {
    kept = desks.filter(desk => eases[desk[0]] <= eases[id])
    rest = parts.filter(part => kept.all(desk => not desk.has(part.id)))
    desks.all(desk => desk[0] != id)
      and kept.size < wanted
      and not every_chain(rest, parts[id], needs).is_empty()
  })
}

// A better repair has a smaller cost.
data RepairCost {
  changes_computer: Bool,
  taken: Int,
  ease: (Int, Int, Int),
  pieces: Int,
  outlets: Int,
}

RepairCost is Ordered

fn cost_of(way: [Part], good: [Int], computer_ease: (Int, Int)) -> RepairCost {
  RepairCost {
    changes_computer: not good.has(way[0].id),
    taken: way.count(part => not good.has(part.id)),
    ease: (computer_ease.0, computer_ease.1, way[0].ends.size),
    pieces: way.size,
    outlets: way.count(part => part.needs_power),
  }
}

// Returns the ids of each chain that's as good a repair as any. `parts` has the free items, and the
// desk's good pieces, whose ids are `good`.
pub fn best_repairs(parts: [Part], good: [Int], needs: Needs) -> List<List<Int>> {
  var repairs = List<(RepairCost, List<Int>)>()
  for computer in parts.filter(part => part.kind == :computer) {
    computer_ease = ease(parts, computer, needs)
    for way in every_chain(parts, computer, needs) {
      repairs.push((cost_of(way, good, computer_ease), way.map(part => part.id)))
    }
  }

  least = repairs.map(((cost, _)) => cost).min()
  repairs.filter(((cost, _)) => cost == least).map(((_, ids)) => copy ids)
}

// How many pixels each piece lacks across, and how many down.
pub fn shortfalls(pieces: [Resolution], asked: Resolution) -> List<Int> {
  pieces.flat_map(piece => [max(asked.width - piece.width, 0), max(asked.height - piece.height, 0)])
}
