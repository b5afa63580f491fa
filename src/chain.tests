import ./samples { cable, computer, converter, coupler, full_hd, powered, rated, screen, xga }

fn forward(part: Part) -> Piece { Piece { part, way_in: 0, way_out: 1 } }
fn backward(part: Part) -> Piece { Piece { part, way_in: 1, way_out: 0 } }

fn join(from: hardware.Connector, adapters: [Piece], to: hardware.Connector) -> Chain? {
  var pieces: List<Piece> = [Piece { part: computer([from]), way_in: none, way_out: 0 }]
  pieces.extend(adapters)
  pieces.push(Piece { part: screen([to]), way_in: 0, way_out: none })
  Chain.of(pieces)
}

test "a plug has to meet a socket that takes it" {
  expect join(:vga, [forward(cable(:vga, :vga))], :vga) is not none
  expect join(:vga, [], :vga) is none
  expect join(:vga, [forward(cable(:vga, :vga)), forward(cable(:vga, :vga))], :vga) is none
  expect join(:vga, [forward(cable(:vga, :vga))], :hdmi) is none
}

test "a DVI-I socket also takes a DVI-D plug, and no other socket takes another's" {
  (plug, socket) = (each(hardware.Connector.all), each(hardware.Connector.all))
  fits = plug == socket or (plug == :dvi_d and socket == :dvi_i)
  expect (join(socket, [forward(cable(plug, :vga))], :vga) is not none) == fits
  expect (join(:vga, [forward(cable(:vga, plug))], socket) is not none) == fits
}

test "a cable works either way, and a converter only forward" {
  expect join(:dvi_d, [backward(cable(:hdmi, :dvi_d))], :hdmi) is not none
  expect join(:hdmi, [forward(converter(:hdmi, :vga)), forward(cable(:vga, :vga))], :vga)
    is not none
  expect join(:vga, [forward(cable(:vga, :vga)), backward(converter(:hdmi, :vga))], :hdmi) is none
}

test "one end can't be joined to two things" {
  expect join(:vga, [Piece { part: cable(:vga, :hdmi), way_in: 0, way_out: 0 }], :vga) is none
}

test "the weakest piece sets the resolution, and each powered one takes an outlet" {
  adapters = [forward(powered(rated(converter(:vga, :hdmi), xga))), forward(cable(:hdmi, :hdmi))]
  expect join(:vga, adapters, :hdmi) is some(chain)
    and chain.resolution() == xga
    and chain.outlets() == 3
}
