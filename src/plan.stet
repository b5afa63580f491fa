// The rules for a plan as a whole. The planner may be as clever as it likes, since nothing that it
// proposes gets past here unless it keeps them.
import ./bin { Bin }
import ./chain { Chain, Piece }
import ./hardware { Connector, Part, Signal }
import ./needs { Needs }
import ./planner
import ./repair

// `gave_up` says that there are fewer desks than were wanted, and the search may have missed some.
pub data Plan { desks: List<Chain>, gave_up: Bool }

// Returns the chains for up to `wanted` desks, hardest first. The parts' ids have to be unique.
pub fn make(parts: [Part], needs: Needs, wanted: Size) -> Plan {
  claim result.desks.size <= wanted
  claim every desk in result.desks { suits(desk, needs) and wire_converts_nothing(desk) }
  claim every desk in result.desks {
    every piece in desk.pieces { parts.has(piece.part) }
  }

  claim shares_no_item(result.desks)
  claim every desk in result.desks {
    every piece in desk.pieces { not joins_one_end_twice(piece) }
  }

  var bin = Bin.of(parts)
  proposed = planner.propose(bin, needs, wanted)
  pieces = proposed.take_desks(edit bin, needs)
  Plan { desks: accept(pieces, parts, needs, wanted), gave_up: proposed.gave_up }
}

// Returns a failed desk's new chain, or none if there's none. It keeps the same rules as a plan's.
pub fn remake(good: [Part], free: [Part], needs: Needs) -> Chain? {
  claim if result is some(desk) { suits(desk, needs) and shares_no_item([desk]) }
  claim if result is some(desk) { wire_converts_nothing(desk) }
  claim if result is some(desk) {
    every piece in desk.pieces {
      (good.has(piece.part) or free.has(piece.part)) and not joins_one_end_twice(piece)
    }
  }

  proposed = try repair.propose(good, free, needs)
  accept([proposed], good + free, needs, wanted: 1)[0]
}

// Panics if the proposal breaks a rule.
fn accept(proposed: [List<Piece>], parts: [Part], needs: Needs, wanted: Size) -> List<Chain> {
  positions = Map.of_pairs(List.filled_by(parts.size, at => (parts[at].id, at)))
  desks = proposed.map(shelved => {
    pieces = shelved.map(piece => as_recorded(piece, parts[positions[piece.part.id]]))
    Chain.of(pieces) else panic("a proposed chain doesn't work")
  })

  if not is_sound(desks, parts, needs, wanted) { panic("a proposed plan breaks a rule") }
  desks
}

// The planner numbers a part's ends in order of rank, and a saved desk as they were recorded.
fn as_recorded(piece: Piece, part: Part) -> Piece {
  recorded = List.filled_by(part.ends.size, at => at).sorted_by(at => part.ends[at].rank())
  Piece {
    part,
    way_in: piece.way_in.map(at => recorded[at]),
    way_out: piece.way_out.map(at => recorded[at]),
  }
}

// No piece lets the school down, and everything can be plugged in.
pub spec fn suits(desk: Chain, needs: Needs) -> Bool {
  (every piece in desk.pieces {
    piece.part.resolution.width >= needs.min_resolution.width
      and piece.part.resolution.height >= needs.min_resolution.height
  })
    and if needs.outlets is some(most) {
      desk.pieces.count(piece => piece.part.needs_power) <= most
    }
}

pub spec fn wire_converts_nothing(desk: Chain) -> Bool {
  every joint in 1..desk.pieces.size { agrees_with_earlier_joints(desk, joint) }
}

// Wherever only plain wire lies between two joints, they aren't one analog and one digital. Joint n
// comes just before piece n.
spec fn agrees_with_earlier_joints(desk: Chain, later: Int) -> Bool {
  every earlier in 1..later {
    if every between in earlier..later { is_wire(desk.pieces[between]) } {
      not (is_analog(desk, earlier) and is_digital(desk, later))
        and not (is_digital(desk, earlier) and is_analog(desk, later))
    }
  }
}

spec fn is_wire(piece: Piece) -> Bool {
  near = piece.end_in() else return false
  far = piece.end_out() else return false
  near.direction == :both
    and far.direction == :both
    and (near.connector is :dvi_i | :mini_dvi | :dms_59
      or far.connector is :dvi_i | :mini_dvi | :dms_59)
}

spec fn plug_at(desk: Chain, joint: Int) -> Connector? {
  near = try (try desk.pieces.get(joint - 1)).end_out()
  far = try (try desk.pieces.get(joint)).end_in()
  if near.gender == :plug { near.connector } else { far.connector }
}

spec fn is_analog(desk: Chain, joint: Int) -> Bool {
  plug_at(desk, joint) is some(:vga | :mini_vga)
}

spec fn is_digital(desk: Chain, joint: Int) -> Bool {
  plug_at(desk, joint) is not some(:vga | :mini_vga | :dvi_i | :mini_dvi | :dms_59)
}

pub spec fn shares_no_item(desks: [Chain]) -> Bool {
  ids = desks.flat_map(desk => desk.pieces.map(piece => piece.part.id))
  every later in 0..ids.size {
    every earlier in 0..later { ids[earlier] != ids[later] }
  }
}

fn is_sound(desks: [Chain], parts: [Part], needs: Needs, wanted: Size) -> Bool {
  desks.size <= wanted
    and desks.all(desk => meets(desk, needs))
    and desks.all(desk => desk.pieces.all(piece => parts.has(piece.part)))
    and desks.all(desk => desk.pieces.all(piece => not joins_one_end_twice(piece)))
    and desks.all(desk => keeps_its_signals(desk))
    and uses_each_item_once(desks)
}

// This and the next aren't among a Chain's rules, since a desk that's already saved has to stay
// readable.
fn joins_one_end_twice(piece: Piece) -> Bool {
  piece.way_in is some(way_in)
    and piece.way_out is some(way_out)
    and hardware.are_one_end(piece.part.ends, way_in, way_out)
}

fn keeps_its_signals(desk: Chain) -> Bool {
  claim if result { wire_converts_nothing(desk) }

  // These say what each joint can carry, since the last piece that wasn't plain wire.
  var analog = true, digital = true
  for at in 1..desk.pieces.size {
    invariant every earlier in 1..at {
      if every between in earlier..at - 1 { is_wire(desk.pieces[between]) } {
        not (analog and is_digital(desk, earlier)) and not (digital and is_analog(desk, earlier))
      }
    }

    is_new_run = not is_plain_wire(desk.pieces[at - 1])
    analog = (analog or is_new_run) and joint_carries(desk, at, :analog)
    digital = (digital or is_new_run) and joint_carries(desk, at, :digital)
    if not analog and not digital { return false }
  }

  true
}

fn is_plain_wire(piece: Piece) -> Bool {
  claim if is_wire(piece) { result }

  piece.way_in is some(way_in)
    and piece.way_out is some(way_out)
    and hardware.is_plain_wire(piece.part.ends, way_in, way_out)
}

fn joint_carries(desk: Chain, joint: Size, signal: Signal) -> Bool {
  require 1 <= joint < desk.pieces.size
  claim result
    == not if signal == :analog { is_digital(desk, joint) } else { is_analog(desk, joint) }

  near = desk.pieces[joint - 1].end_out() else panic("a chain's pieces are joined")
  far = desk.pieces[joint].end_in() else panic("a chain's pieces are joined")
  hardware.carries(near.connector, signal) and hardware.carries(far.connector, signal)
}

fn meets(desk: Chain, needs: Needs) -> Bool {
  claim result == suits(desk, needs)

  if needs.outlets is some(most) and desk.outlets() > most { return false }
  desk.pieces.all(piece => piece.part.resolution.covers(needs.min_resolution))
}

fn uses_each_item_once(desks: [Chain]) -> Bool {
  claim if result { shares_no_item(desks) }

  ids = desks.flat_map(desk => desk.pieces.map(piece => piece.part.id))
  var seen = Set<Int>()
  for id in ids {
    if seen.has(id) { return false }
    seen.add(id)
  }

  true
}
