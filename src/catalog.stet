// The adapters that a donor could be asked for: one for each pair of a plug or socket with another.
import ./bin { Design }
import ./hardware { Connector, Direction, End, Gender }

// Connectors of one family can be joined without a converter.
type Family = vga | hdmi | displayport | usb_c

// DVI's digital signal is the same as HDMI's. Its analog pins aren't counted on, so a donor is
// asked for a converter between DVI-I and VGA.
table family(connector: Connector) -> Family {
  :vga or :mini_vga                        => :vga
  :hdmi or :mini_hdmi or :micro_hdmi       => :hdmi
  :dvi_d or :dvi_i or :mini_dvi or :dms_59 => :hdmi
  :displayport or :mini_displayport        => :displayport
  :usb_c                                   => :usb_c
}

// Whether the converters that are usually sold need a supply of their own.
table conversion_needs_power(from: Family, to: Family) -> Bool {
  :vga  | _                      => true
  :hdmi | :displayport or :usb_c => true
  _     | _                      => false
}

// An adapter within one family works both ways. Any other is a one-way converter.
pub fn designs() -> List<Design> {
  var fittings = List<(Connector, Gender)>()
  for connector in Connector.all {
    for gender in Gender.all { fittings.push((connector, gender)) }
  }

  var found = List<Design>()
  for i, from in fittings {
    for j, to in fittings {
      if family(from.0) != family(to.0) {
        needs_power = conversion_needs_power(family(from.0), family(to.0))
        found.push(Design {
          kind: :adapter,
          ends: [end(from, :input), end(to, :output)],
          needs_power,
        })
      } else if i <= j {
        found.push(Design {
          kind: :adapter,
          ends: [end(from, :both), end(to, :both)],
          needs_power: false,
        })
      }
    }
  }

  found
}

fn end(fitting: (Connector, Gender), direction: Direction) -> End {
  End { connector: fitting.0, gender: fitting.1, direction }
}
