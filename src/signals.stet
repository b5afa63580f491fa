// The search's rules for analog and digital: by which lanes a picture can leave a part.
import ./bin { Shelf }
import ./hardware { End, Signal, are_one_end, carries, carries_both, is_plain_wire }
import ./lanes { LaneSet, lane_of }

// Only wire from a VGA end needs DVI-I's analog pins. If the bin has none, those pins are left out,
// which keeps a plain case plain.
pub type SignalRules { has_analog_wire: Bool }

// `supply` says how many of each shelf's parts can be used.
pub fn SignalRules.new(shelves: [Shelf], supply: [Int]) -> SignalRules {
  for at, shelf in shelves {
    if shelf.design.kind == :adapter and supply[at] > 0 and is_analog_wire(shelf.design.ends) {
      return SignalRules { has_analog_wire: true }
    }
  }

  SignalRules { has_analog_wire: false }
}

// Whether it's plain wire from a VGA end.
fn is_analog_wire(ends: [End]) -> Bool {
  for way_in, end in ends {
    if carries(end.connector, :digital) { continue }
    for way_out in 0..ends.size {
      if is_plain_wire(ends, way_in, way_out) { return true }
    }
  }

  false
}

// Whether this signal can ever come out of this end.
pub fn SignalRules.can_send(self, end: End, signal: Signal) -> Bool {
  end.can_send()
    and carries(end.connector, signal)
    and (signal == :digital or @has_analog_wire or not carries_both(end.connector))
}

// Whether a picture that came in by `way_in`, as `given`, can leave by `way_out` as `signal`.
pub fn SignalRules.can_pass(
  self,
  ends: [End],
  way_in: Size,
  given: Signal,
  way_out: Size,
  signal: Signal,
) -> Bool {
  @can_send(ends[way_out], signal)
    and not are_one_end(ends, way_in, way_out)
    and (signal == given or not is_plain_wire(ends, way_in, way_out))
}

// Returns every lane that a part can send on, wherever its picture comes from.
pub fn SignalRules.outputs(self, ends: [End]) -> LaneSet {
  var found = LaneSet.empty()
  for end in ends {
    for signal in Signal.all {
      if @can_send(end, signal) { found.add(lane_of(end, signal)) }
    }
  }

  found
}

// Returns the lanes that are open to a picture that came in by `way_in`, as `given`.
pub fn SignalRules.exits(self, ends: [End], way_in: Size, given: Signal) -> LaneSet {
  var found = LaneSet.empty()
  for way_out, end in ends {
    for signal in Signal.all {
      if @can_pass(ends, way_in, given, way_out, signal) { found.add(lane_of(end, signal)) }
    }
  }

  found
}
