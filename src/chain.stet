// What makes a chain work. Only this module can create a Chain, so every one obeys the claims
// below.
import ./hardware { End, Kind, Part, Resolution }

// A part in its place, and the positions in its `ends` by which the picture comes and goes. A
// computer has no way in, and a screen no way out.
pub data Piece { part: Part, way_in: Size?, way_out: Size? }

pub fn Piece.end_in(self) -> End? { @part.ends.get(try @way_in) }
pub fn Piece.end_out(self) -> End? { @part.ends.get(try @way_out) }

// Whether it's an adapter that has to face the right way. Ends that it doesn't use don't count.
pub fn Piece.is_one_way(self) -> Bool {
  @part.kind == :adapter and (@end_in()?.direction != :both or @end_out()?.direction != :both)
}

// The pieces of one desk, in the order that the picture passes through them.
pub type Chain { pub readonly pieces: List<Piece> }
  claim runs_from_computer_to_screen(@pieces)
  claim every at in 1..@pieces.size { is_plug_and_socket(@pieces[at - 1], @pieces[at]) }
  claim every at in 1..@pieces.size { runs_forward(@pieces[at - 1], @pieces[at]) }
  claim every piece in @pieces { piece.way_in != piece.way_out }  // An end makes only one joint.

spec fn runs_from_computer_to_screen(pieces: [Piece]) -> Bool {
  pieces.size >= 2
    and pieces[0].part.kind == :computer
    and pieces[pieces.size - 1].part.kind == :screen
    and every at in 1..pieces.size - 1 { pieces[at].part.kind == :adapter }
}

// Returns the ends that meet where one piece is joined to the next.
spec fn joint(before: Piece, after: Piece) -> (End, End)? {
  (try before.part.ends.get(try before.way_out), try after.part.ends.get(try after.way_in))
}

spec fn is_plug_and_socket(before: Piece, after: Piece) -> Bool {
  (near, far) = joint(before, after) else return false
  goes_into(near, far) or goes_into(far, near)
}

pub spec fn goes_into(plug: End, socket: End) -> Bool {
  plug.gender == :plug
    and socket.gender == :socket
    and (plug.connector == socket.connector
      or (plug.connector == :dvi_d and socket.connector == :dvi_i))
}

spec fn runs_forward(before: Piece, after: Piece) -> Bool {
  (near, far) = joint(before, after) else return false
  near.direction is :output | :both and far.direction is :input | :both
}

// Returns none if the pieces wouldn't carry a picture.
pub fn Chain.of(take pieces: List<Piece>) -> Chain? {
  claim if result is some(chain) { chain.pieces == old pieces }

  // No working chain is refused.
  claim if result is none {
    not runs_from_computer_to_screen(old pieces)
      or (old pieces).any(piece => piece.way_in == piece.way_out)
      or any at in 1..(old pieces).size {
        not is_plug_and_socket((old pieces)[at - 1], (old pieces)[at])
          or not runs_forward((old pieces)[at - 1], (old pieces)[at])
      }
  }

  if pieces.size < 2 or pieces.any(piece => piece.way_in == piece.way_out) { return none }
  last = pieces.size - 1
  if pieces[0].part.kind != :computer or pieces[last].part.kind != :screen { return none }
  for at in 1..last {
    if pieces[at].part.kind != :adapter { return none }
  }

  for at in 1..pieces.size {
    if not are_joined(pieces[at - 1], pieces[at]) { return none }
  }

  Chain { pieces }
}

fn are_joined(before: Piece, after: Piece) -> Bool {
  claim result == (is_plug_and_socket(before, after) and runs_forward(before, after))

  near = before.end_out() else return false
  far = after.end_in() else return false
  near.fits(far) and near.can_send() and far.can_receive()
}

pub fn Chain.resolution(self) -> Resolution {
  claim any piece in @pieces { piece.part.resolution == result }
  claim every piece in @pieces {
    result.width * result.height <= piece.part.resolution.width * piece.part.resolution.height
  }

  weakest = @pieces.min_by(piece => piece.part.resolution.pixels()) else panic("a chain has pieces")
  weakest.part.resolution
}

pub fn Chain.outlets(self) -> Int { @pieces.count(piece => piece.part.needs_power) }
