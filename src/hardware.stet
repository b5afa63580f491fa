// What volunteers record about a computer, a screen or an adapter.
import error
import json { Json }
import sql { Row }

// A cable is an adapter whose ends are plugs.
pub type Kind = computer | screen | adapter
pub Kind is Json
pub Kind is Row

pub type Connector =
  | vga
  | hdmi
  | dvi_d
  | dvi_i
  | displayport
  | usb_c
  | mini_displayport
  | mini_hdmi
  | micro_hdmi
  | mini_vga
  | mini_dvi
  | dms_59

pub type Signal = analog | digital

// A joint can carry a signal if its plug and its socket both can.
pub table carries(connector: Connector, signal: Signal) -> Bool {
  :dvi_i or :mini_dvi or :dms_59 | _        => true
  :vga or :mini_vga              | :analog  => true
  :vga or :mini_vga              | :digital => false
  _                              | :analog  => false
  _                              | :digital => true
}

// Such a connector has separate pins for each signal.
pub fn carries_both(connector: Connector) -> Bool {
  carries(connector, :analog) and carries(connector, :digital)
}

pub type Gender = plug | socket

// Which way the picture may pass through an end, as seen from the item that has it.
pub type Direction = input | output | both

// One of an item's plugs or sockets.
pub data End { connector: Connector, gender: Gender, direction: Direction }
pub End is Json { is_saved = true }

pub fn End.can_receive(self) -> Bool { @direction != :output }
pub fn End.can_send(self) -> Bool { @direction != :input }

// Whether one is a plug, and the other a socket that takes it.
pub fn End.fits(self, other: End) -> Bool {
  (plug, socket) = if @gender == :plug { (self, other) } else { (other, self) }
  @gender != other.gender
    and (plug.connector == socket.connector
      or (plug.connector, socket.connector) is (:dvi_d, :dvi_i))
}

// Gives ends an order that doesn't depend on how they were recorded.
pub fn End.rank(self) -> (Int, Int, Int) { (Int(@connector), Int(@gender), Int(@direction)) }

const dvi_i_socket = End { connector: :dvi_i, gender: :socket, direction: :both }
const dvi_d_socket = End { connector: :dvi_d, gender: :socket, direction: :both }

// Whether two positions in an item's ends are the same plug or socket, so that a picture can't go
// in by one and out by the other.
pub fn are_one_end(ends: [End], one: Size, other: Size) -> Bool {
  one == other or (is_half_a_socket(ends, one) and is_half_a_socket(ends, other))
}

// A DVI-I socket used to be recorded as two ends, `dvi_i` and `dvi_d`. Those are separate if the
// item has a second DVI socket, or no other end.
fn is_half_a_socket(ends: [End], at: Size) -> Bool {
  ends.size > 2
    and (ends[at] == dvi_i_socket or ends[at] == dvi_d_socket)
    and ends.count(end => end == dvi_i_socket) == 1
    and ends.count(end => end == dvi_d_socket) == 1
}

// Whether a picture that passes between these ends of an adapter keeps its signal. Any other way
// through an item is trusted to give whichever signal the next piece needs.
pub fn is_plain_wire(ends: [End], way_in: Size, way_out: Size) -> Bool {
  [way_in, way_out].all(at => ends[at].direction == :both)
    and [way_in, way_out].any(at => carries_both(ends[at].connector) or is_half_a_socket(ends, at))
}

pub type Pixels = Int where 1 <= it <= 65_535

// It's written as "1920x1080".
pub data Resolution { width: Pixels, height: Pixels }

// Of two resolutions, the weaker is the one with fewer pixels.
pub fn Resolution.pixels(self) -> Int { @width * @height }

// Whether it's good enough for an order, which more pixels alone don't make it.
pub fn Resolution.covers(self, asked: Resolution) -> Bool {
  @width >= asked.width and @height >= asked.height
}

// Returns the least resolution that covers all of these, or none if there are none.
pub fn Resolution.covering(asked: [Resolution]) -> Resolution? {
  Resolution {
    width: try asked.map(each => each.width).max(),
    height: try asked.map(each => each.height).max(),
  }
}

pub Resolution is Shown {
  fn text(self) -> Text { "{@width}x{@height}" }
}

pub Resolution is FromText {
  misfit = "must be a width and a height of 1 to 65535, such as 1920x1080"

  fn read(text: Str) -> Resolution? {
    (width, height) = text.cut('x')
    Resolution { width: try read_pixels(width), height: try read_pixels(try height) }
  }
}

fn read_pixels(digits: Str) -> Pixels? {
  if not digits.bytes.all(byte => byte.is_digit()) { return none }
  Pixels.of(try digits.to_int())
}

// Says why an item with these ends could never be part of a chain, or returns none if it could.
pub fn problem_with_ends(kind: Kind, ends: [End]) -> error.Sentence? {
  match kind {
    :computer => if ends.is_empty() or ends.any(end => end.direction != :output) {
      return "A computer needs at least one end, and each has to be an output."
    }
    :screen => if ends.is_empty() or ends.any(end => end.direction != :input) {
      return "A screen needs at least one end, and each has to be an input."
    }
    :adapter => {
      passes =
        ends.size >= 2 and ends.any(end => end.can_receive()) and ends.any(end => end.can_send())
      if not passes {
        return "An adapter needs one end that takes a picture in, and another that sends it out."
      }
    }
  }

  none
}

// One physical item, with all that matters for putting it in a chain.
pub data Part { id: Int, kind: Kind, ends: List<End>, resolution: Resolution, needs_power: Bool }
