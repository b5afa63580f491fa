// However many designs of computer and screen there are, they have only a few kinds of end. The
// search works on those, so it does the same work for a thousand models as for ten.
//
// It has three words for kinds of end. A fitting is a connector of one gender. A jack is a fitting
// on a computer or a screen, where a chain starts or stops. A lane (lanes.stet) is a fitting with a
// signal on it, at any joint along the way.
import ./bin { Design }
import ./hardware { Connector, End }

pub const fitting_count = Connector.all.size * 2

pub fn fitting(end: End) -> Size { Int(end.connector) * 2 + Int(end.gender) }

// A jack also says whether its computer or screen needs power. Nothing else about either affects
// which adapters can join them.
pub const jack_count = fitting_count * 2
pub type Jack = Int where 0 <= it < jack_count

pub fn jack(fitting: Size, needs_power: Bool) -> Jack {
  fitting * 2 + if needs_power { 1 } else { 0 }
}

pub type JackSet { bits: u64 = 0 }

pub fn JackSet.empty() -> JackSet { JackSet {} }

pub fn JackSet.of(design: Design) -> JackSet {
  var jacks = JackSet {}
  for end in design.ends { jacks.add(jack(fitting(end), design.needs_power)) }
  jacks
}

pub fn JackSet.add(edit self, member: Jack) {
  claim never panics  // So there are no more jacks than bits.

  @bits |= u64(1) << member
}

pub fn JackSet.add_all(edit self, other: JackSet) { @bits |= other.bits }
pub fn JackSet.has_all(self, other: JackSet) -> Bool { (@bits & other.bits) == other.bits }
pub fn JackSet.has_any(self, other: JackSet) -> Bool { (@bits & other.bits) != 0 }
