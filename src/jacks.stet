// However many designs of computer and screen there are, they have only a few kinds of end. The
// search works on those, so it does the same work for a thousand models as for ten.
import ./bin { Design }
import ./hardware { Connector, End, Gender, Signal, carries }

// A fitting is a connector of one gender, as a number.
pub const fitting_count = Connector.all.size * 2

pub fn fitting(end: End) -> Size { Int(end.connector) * 2 + Int(end.gender) }

// A lane is a fitting along with the signal on it. DVI-I has two that work, and most have one.
pub const lane_count = fitting_count * 2

pub fn lane(end: End, signal: Signal) -> Size { fitting(end) * 2 + Int(signal) }
pub fn fitting_on(lane: Size) -> Size { lane / 2 }

// For each lane, those that it can be joined to. One of its own connector comes first.
pub const mates: List<List<Size>> = list_mates()

fn list_mates() -> List<List<Size>> {
  ends = Connector.all.flat_map(connector => {
    Gender.all.map(gender => End { connector, gender, direction: :both })
  })

  ends.flat_map(end => Signal.all.map(signal => {
    others = ends.filter(other => end.fits(other) and carries(other.connector, signal))
    others.sorted_by(other => other.connector != end.connector).map(other => lane(other, signal))
  }))
}

// A jack is a fitting on a computer or a screen, along with whether that needs power. Nothing else
// about either affects which adapters can join them.
pub const jack_count = fitting_count * 2
pub type Jack = Int where 0 <= it < jack_count

pub fn jack(fitting: Size, needs_power: Bool) -> Jack {
  fitting * 2 + if needs_power { 1 } else { 0 }
}

pub type JackSet { bits: u64 = 0 }

pub fn JackSet.empty() -> JackSet { JackSet {} }

pub fn JackSet.of(design: Design) -> JackSet {
  var jacks = JackSet {}
  for end in design.ends { jacks.add(jack(fitting(end), design.needs_power)) }
  jacks
}

pub fn JackSet.add(edit self, member: Jack) {
  claim never panics  // So there are no more jacks than bits.

  @bits |= u64(1) << member
}

pub fn JackSet.add_all(edit self, other: JackSet) { @bits |= other.bits }
pub fn JackSet.has_all(self, other: JackSet) -> Bool { (@bits & other.bits) == other.bits }
pub fn JackSet.has_any(self, other: JackSet) -> Bool { (@bits & other.bits) != 0 }
