// A lane is a fitting along with the signal on it. DVI-I has two that work, and most have one. The
// picture leaves each piece by one lane, and enters the next by one of that lane's mates.
//
// A lane says what kind of end is used. Which of a part's ends that is, is a `way_in` or a
// `way_out`.
import ./hardware { Connector, End, Gender, Signal, carries }
import ./jacks { fitting, fitting_count }

pub const lane_count = fitting_count * 2
pub type Lane = Int where 0 <= it < lane_count

pub fn lane_of(end: End, signal: Signal) -> Lane { fitting(end) * 2 + Int(signal) }
pub fn fitting_on(lane: Lane) -> Size { lane / 2 }

// For each lane, those that it can be joined to. One of its own connector comes first.
pub const mates: List<List<Lane>> = list_mates()

fn list_mates() -> List<List<Lane>> {
  ends = Connector.all.flat_map(connector => {
    Gender.all.map(gender => End { connector, gender, direction: :both })
  })

  ends.flat_map(end => Signal.all.map(signal => {
    others = ends.filter(other => end.fits(other) and carries(other.connector, signal))
    others.sorted_by(other => other.connector != end.connector).map(other => lane_of(other, signal))
  }))
}

pub type LaneSet { bits: u64 = 0 }

pub fn LaneSet.empty() -> LaneSet { LaneSet {} }

pub fn LaneSet.add(edit self, lane: Lane) {
  claim never panics  // So there are no more lanes than bits.

  @bits |= u64(1) << lane
}

pub fn LaneSet.add_all(edit self, other: LaneSet) { @bits |= other.bits }
pub fn LaneSet.has_any(self, other: LaneSet) -> Bool { (@bits & other.bits) != 0 }
pub fn LaneSet.is_empty(self) -> Bool { @bits == 0 }
pub fn LaneSet.size(self) -> Int { @bits.count_ones() }

// Lowest first.
pub fn LaneSet.for_each(self, visit: fn(Lane)) {
  var rest = @bits
  while rest != 0 {
    visit(rest.trailing_zeros())
    rest &= rest - 1
  }
}
