// Parts for the other tests to use.
import random
import ./hardware { Connector, Direction, End, Gender, Kind, Part, Resolution }
import ./model
import ./needs { Needs }

pub const xga = Resolution { width: 1024, height: 768 }
pub const hd = Resolution { width: 1280, height: 720 }
pub const full_hd = Resolution { width: 1920, height: 1080 }
pub const sxga = Resolution { width: 1280, height: 1024 }
pub const wxga = Resolution { width: 1366, height: 768 }

// Of two of these, one is often wider and the other taller.
pub const shapes: [Resolution] = [xga, hd, wxga, sxga, full_hd]

pub fn plug(connector: Connector, direction: Direction) -> End {
  End { connector, gender: :plug, direction }
}

pub fn socket(connector: Connector, direction: Direction) -> End {
  End { connector, gender: :socket, direction }
}

pub fn part(kind: Kind, ends: [End]) -> Part {
  Part { id: 0, kind, ends: copy ends, resolution: full_hd, needs_power: kind != :adapter }
}

pub fn computer(sockets: [Connector]) -> Part {
  part(:computer, sockets.map(connector => socket(connector, :output)))
}

pub fn screen(sockets: [Connector]) -> Part {
  part(:screen, sockets.map(connector => socket(connector, :input)))
}

pub fn adapter(ends: [End]) -> Part { part(:adapter, ends) }

fn two_way(gender: Gender, connectors: [Connector]) -> Part {
  part(:adapter, connectors.map(connector => End { connector, gender, direction: :both }))
}

pub fn cable(one: Connector, other: Connector) -> Part { two_way(:plug, [one, other]) }
pub fn coupler(connector: Connector) -> Part { two_way(:socket, [connector, connector]) }

// It works one way, from its plug to its socket.
pub fn converter(from: Connector, to: Connector) -> Part {
  adapter([plug(from, :input), socket(to, :output)])
}

pub fn one_way_cable(from: Connector, to: Connector) -> Part {
  adapter([plug(from, :input), plug(to, :output)])
}

pub fn hdmi_to_dvi_i() -> Part { adapter([plug(:hdmi, :both), socket(:dvi_i, :both)]) }

pub fn powered(part: Part) -> Part { Part { ..copy part, needs_power: true } }
pub fn unpowered(part: Part) -> Part { Part { ..copy part, needs_power: false } }
pub fn rated(part: Part, resolution: Resolution) -> Part { Part { ..copy part, resolution } }

// Reads parts such as "hdmi* | hdmi plug > vga socket | vga plug = vga plug | vga*": a computer,
// its adapters and a screen. `=` is two-way, `>` is one-way, and a star means that a part needs
// power.
pub fn row(text: Str) -> List<Part> {
  names = text.split('|').list()
  List.filled_by(names.size, at => {
    words = names[at].trim().trim_suffix("*").words().list()
    found = match words {
      [name] if at == 0 => computer([connector_named(name)])
      [name] => screen([connector_named(name)])
      [from, near, link, to, far] => part(:adapter, [
        end_named(from, near, if link == "=" { :both } else { :input }),
        end_named(to, far, if link == "=" { :both } else { :output }),
      ])
      else => panic("that isn't a part")
    }

    Part { ..found, needs_power: names[at].contains("*") }
  })
}

fn connector_named(name: Str) -> Connector { Connector.from_name(name) else panic("no such name") }

fn end_named(connector: Str, gender: Str, direction: Direction) -> End {
  End {
    connector: connector_named(connector),
    gender: Gender.from_name(gender) else panic("no such gender"),
    direction,
  }
}

// Gives each part its position as its id.
pub fn numbered(parts: [Part]) -> List<Part> {
  List.filled_by(parts.size, id => Part { ..copy parts[id], id })
}

pub const modest = Needs { min_resolution: xga, outlets: none }

pub fn vga_set() -> List<Part> { [computer([:vga]), cable(:vga, :vga), screen([:vga])] }

// Five desks can be made of these, but only if an earlier desk leaves an HDMI screen for the last.
pub fn office_pallet() -> List<Part> {
  List.filled(2, computer([:vga]))
    + [computer([:vga, :displayport]), computer([:vga, :dvi_d]), computer([:vga, :hdmi])]
    + List.filled(2, screen([:hdmi, :vga]))
    + List.filled(2, screen([:vga]))
    + [screen([:vga, :dvi_d]), cable(:hdmi, :hdmi)]
    + List.filled(4, cable(:vga, :vga))
}

// Ten desks of two outlets, whose cheapest chains take each other's parts.
pub fn tangled_desks() -> List<Part> { tangled_rows.flat_map(text => row(text)) }

const tangled_rows: [Str] = [
  "dvi_d* | dvi_d plug > vga socket | vga plug = displayport plug | displayport socket = usb_c plug* | usb_c",
  "displayport* | displayport plug = hdmi socket | hdmi plug > vga plug* | vga",
  "displayport | displayport plug > mini_vga socket* | mini_vga plug > hdmi socket | hdmi plug > vga plug | vga*",
  "dvi_d* | dvi_d plug > displayport plug* | displayport",
  "displayport | displayport plug > micro_hdmi plug | micro_hdmi socket = hdmi socket* | hdmi plug = displayport plug | displayport*",
  "mini_vga | mini_vga plug > dms_59 plug* | dms_59 socket = hdmi plug* | hdmi",
  "displayport | displayport plug = usb_c socket* | usb_c plug > hdmi plug* | hdmi",
  "usb_c | usb_c plug = hdmi plug* | hdmi socket > hdmi plug | hdmi socket > vga plug | vga*",
  "displayport* | displayport plug > hdmi plug | hdmi socket = hdmi plug* | hdmi",
  "dvi_d | dvi_d plug > micro_hdmi plug* | micro_hdmi socket = displayport plug | displayport socket = usb_c plug | usb_c*",
]

fn random_end(edit rng: random.Rng, direction: Direction) -> End {
  // With only three connectors, most bins have chains, and parts that several of them want.
  End { connector: Connector.all[rng.below(3)], gender: Gender.all[rng.below(2)], direction }
}

fn random_part(edit rng: random.Rng, kind: Kind) -> Part {
  is_two_way = rng.below(3) > 0
  var ends: List<End> = match kind {
    :computer => [random_end(edit rng, :output)]
    :screen => [random_end(edit rng, :input)]
    :adapter => [
      random_end(edit rng, if is_two_way { :both } else { :input }),
      random_end(edit rng, if is_two_way { :both } else { :output }),
    ]
  }

  if rng.below(4) == 0 {
    direction = if kind == :adapter { Direction.all[rng.below(3)] } else { ends[0].direction }
    ends.push(random_end(edit rng, direction))
  }

  resolution = if rng.below(5) == 0 { xga } else { full_hd }
  Part { id: 0, kind, ends, resolution, needs_power: rng.below(3) == 0 }
}

pub fn random_parts(
  edit rng: random.Rng,
  computers: Int,
  screens: Int,
  adapters: Int,
) -> List<Part> {
  var parts = List<Part>()
  for (kind, count) in [
    (Kind.computer, computers),
    (Kind.screen, screens),
    (Kind.adapter, adapters),
  ] {
    for _ in 0..count { parts.push(random_part(edit rng, kind)) }
  }

  numbered(parts)
}

pub fn random_needs(edit rng: random.Rng) -> Needs {
  min_resolution = if rng.below(3) == 0 { full_hd } else { xga }
  Needs { min_resolution, outlets: if rng.below(2) == 0 { none } else { rng.below(4) } }
}

// Returns ordinary office equipment, with about a cable for each computer. If it's plain, each
// cable has one connector at both ends.
pub fn random_office(edit rng: random.Rng, desks: Int, is_plain: Bool) -> List<Part> {
  var parts = List<Part>()
  for _ in 0..desks {
    for each in [
      computer(office_connectors(edit rng, 1 + rng.below(2))),
      screen(office_connectors(edit rng, 1 + rng.below(2))),
    ] {
      parts.push(Part { ..copy each, needs_power: rng.below(4) > 0 })
    }

    [one, other] = office_connectors(edit rng, 2) else panic("two were drawn")
    parts.push(cable(one, if is_plain or rng.below(3) > 0 { one } else { other }))
    if rng.below(2) == 0 {
      [from, to] = office_connectors(edit rng, 2) else panic("two were drawn")
      parts.push(Part { ..converter(from, to), needs_power: rng.below(2) == 0 })
    }
  }

  numbered(parts)
}

fn office_connectors(edit rng: random.Rng, count: Size) -> List<Connector> {
  List.filled_by(count, _ => [Connector.vga, :hdmi, :dvi_d, :dvi_i][rng.below(4)])
}

// Returns adapters of two to four ends, with any of these directions that could be recorded.
pub fn odd_adapters(edit rng: random.Rng, count: Size, directions: [Direction]) -> List<Part> {
  var adapters = List<Part>()
  while adapters.size < count {
    ends = office_connectors(edit rng, 2 + rng.below(3)).map(connector => End {
      connector,
      gender: Gender.all[rng.below(2)],
      direction: directions[rng.below(directions.size)],
    })

    if hardware.problem_with_ends(:adapter, ends) is none {
      adapters.push(Part { ..part(:adapter, ends), needs_power: rng.below(3) == 0 })
    }
  }

  adapters
}

// Returns a computer, some adapters and a screen, whose joints all fit. None needs power.
fn random_row(edit rng: random.Rng, connectors: [Connector], adapters: Size) -> List<Part> {
  var open = connectors[rng.below(connectors.size)], gender = Gender.plug
  var parts: List<Part> = [unpowered(computer([open]))]
  for at in 0..adapters {
    is_two_way = rng.below(2) == 0
    near = End { connector: open, gender, direction: if is_two_way { :both } else { :input } }
    far = End {
      connector: connectors[rng.below(connectors.size)],
      gender: if at == adapters - 1 { :plug } else { Gender.all[rng.below(2)] },
      direction: if is_two_way { :both } else { :output },
    }

    parts.push(part(:adapter, [near, far]))
    open = far.connector
    gender = if far.gender == :plug { :socket } else { :plug }
  }

  parts + [unpowered(screen([open]))]
}

// Returns the parts of working desks, each of which needs this many outlets.
pub fn complete_desks(edit rng: random.Rng, desks: Size, outlets: Size) -> List<Part> {
  var parts = List<Part>()
  while parts.count(part => part.kind == :computer) < desks {
    var row = numbered(random_row(edit rng, Connector.all, 1 + rng.below(3)))
    while row.count(part => part.needs_power) < outlets {
      row[rng.below(row.size)].needs_power = true
    }

    if not model.every_chain(row, row[0], modest).is_empty() { parts.append(row) }
  }

  parts
}

// Returns rows that are mostly plain wire, between analog and digital connectors and those that
// carry both. Many would show no picture as they stand. A computer comes first.
pub fn mixed_signals(edit rng: random.Rng, rows: Size, most_adapters: Size) -> List<Part> {
  connectors = [
    [Connector.vga, :mini_vga][rng.below(2)],
    [Connector.dvi_d, :hdmi][rng.below(2)],
    :dvi_i,
    [Connector.dvi_i, :mini_dvi, :dms_59][rng.below(3)],
  ]

  var parts = List<Part>()
  for _ in 0..rows {
    parts.append(random_row(edit rng, connectors, 1 + rng.below(most_adapters)))
  }

  for edit each in parts {
    each.needs_power = rng.below(4) == 0
    if each.kind == :adapter and rng.below(2) == 0 {
      for edit end in each.ends { end.direction = :both }
    }
  }

  numbered(parts)
}

// Returns the bin with a few of its parts doubled, and a few random ones added. Only about one
// random bin in 5,000 needs the planner's last round, but many of those near such a bin do.
pub fn varied(edit rng: random.Rng, bin: [Part]) -> List<Part> {
  var parts = copy bin
  for _ in 0..rng.below(4) { parts.push(bin[rng.below(bin.size)]) }
  for _ in 0..rng.below(5) { parts.push(random_part(edit rng, Kind.all[rng.below(3)])) }
  numbered(parts)
}

// Gives about half of the parts a resolution of any shape.
pub fn reshaped(edit rng: random.Rng, bin: [Part]) -> List<Part> {
  var parts = copy bin
  for edit each in parts {
    if rng.below(2) == 0 { each.resolution = shapes[rng.below(shapes.size)] }
  }

  parts
}

// Swaps the connectors around, so that a random bin's three may be any of the twelve.
pub fn rewired(edit rng: random.Rng, bin: [Part]) -> List<Part> {
  var connectors = copy Connector.all[..], parts = copy bin
  rng.shuffle(edit connectors)
  for edit each in parts {
    for edit end in each.ends { end.connector = connectors[Int(end.connector)] }
  }

  parts
}

// Puts DVI-I in place of VGA, so that a random bin has both kinds of DVI.
pub fn with_dvi_i(bin: [Part]) -> List<Part> {
  var parts = copy bin
  for edit each in parts {
    for edit end in each.ends {
      if end.connector == :vga { end.connector = :dvi_i }
    }
  }

  parts
}

// Records each DVI-I socket as two ends, as volunteers used to.
pub fn recorded_the_old_way(physical: Part) -> Part {
  sockets = physical.ends.filter(end => end.connector == :dvi_i and end.gender == :socket)
  Part {
    ..copy physical,
    ends: physical.ends + sockets.map(end => End { ..end, connector: :dvi_d }),
  }
}

// Records some parts the old way, and the rest as they are. An adapter with two-way sockets for
// both DVI-I and DVI-D can look like an old record, so it's always recorded the old way. Two
// such DVI-I sockets would be taken for separate DVI-D ones, which are trusted to reach a VGA end,
// so an adapter with those ends never is.
pub fn recorded_either_way(edit rng: random.Rng, physical: [Part]) -> List<Part> {
  physical.map(each => {
    looks_old = each.ends.size > 2 and [Connector.dvi_i, :dvi_d].all(connector => {
      each.ends.has(End { connector, gender: :socket, direction: :both })
    })

    two_way = each.ends.filter(end => end.direction == :both)
    would_mislead = two_way.count(end => (end.connector, end.gender) == (:dvi_i, :socket)) > 1
      and two_way.any(end => end.connector is :vga | :mini_vga)
    if looks_old or (rng.below(2) == 0 and not would_mislead) {
      recorded_the_old_way(each)
    } else {
      copy each
    }
  })
}

// Returns a computer, a screen and one-off adapters, many of which lead from one of a few
// connectors to a place where the picture can only turn around and come back.
pub fn dead_ends(edit rng: random.Rng, connector_count: Size) -> List<Part> {
  var connectors = copy Connector.all[..]
  rng.shuffle(edit connectors)
  connectors.truncate(connector_count)
  roots = connectors[..1 + rng.below(3)]
  var parts: List<Part> = [computer(roots[..1]), screen([roots[rng.below(roots.size)]])]
  for root in roots[1..] { parts.push(converter(roots[0], root)) }
  for far in connectors[roots.size..] {
    root = End { connector: roots[rng.below(roots.size)], gender: :plug, direction: :both }
    (one, other) = if rng.below(2) == 0 { (Gender.plug, Gender.socket) } else { (:socket, :plug) }
    parts.push(part(:adapter, [root, End { connector: far, gender: one, direction: :both }]))
    parts.push(two_way(other, [far, far]))

    // With this, the picture seems to have another way into the dead end.
    if rng.below(2) == 0 {
      parts.push(part(:adapter, [
        End { ..root, gender: :socket, direction: :input },
        End { connector: far, gender: other, direction: :output },
      ]))
    }
  }

  for _ in 0..rng.below(3) {
    parts.push(
      cable(connectors[rng.below(connectors.size)], connectors[rng.below(connectors.size)])
    )
  }

  numbered(parts)
}
