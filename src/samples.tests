// Parts for the other tests to use.
import ./hardware { Connector, Direction, End, Gender, Kind, Part, Resolution }

pub const xga = Resolution { width: 1024, height: 768 }
pub const full_hd = Resolution { width: 1920, height: 1080 }

pub fn part(kind: Kind, ends: [End]) -> Part {
  Part { id: 0, kind, ends: copy ends, resolution: full_hd, needs_power: kind != :adapter }
}

pub fn computer(sockets: [Connector]) -> Part {
  part(:computer, sockets.map(connector => End { connector, gender: :socket, direction: :output }))
}

pub fn screen(sockets: [Connector]) -> Part {
  part(:screen, sockets.map(connector => End { connector, gender: :socket, direction: :input }))
}

fn two_way(gender: Gender, connectors: [Connector]) -> Part {
  part(:adapter, connectors.map(connector => End { connector, gender, direction: :both }))
}

pub fn cable(one: Connector, other: Connector) -> Part { two_way(:plug, [one, other]) }
pub fn coupler(connector: Connector) -> Part { two_way(:socket, [connector, connector]) }

// It works one way, from its plug to its socket.
pub fn converter(from: Connector, to: Connector) -> Part {
  part(:adapter, [
    End { connector: from, gender: :plug, direction: :input },
    End { connector: to, gender: :socket, direction: :output },
  ])
}

pub fn powered(part: Part) -> Part { Part { ..copy part, needs_power: true } }
pub fn rated(part: Part, resolution: Resolution) -> Part { Part { ..copy part, resolution } }
