// What a donor would be asked for, to get a picture from one connector to another.
type Offer = two_way | converter | powered_converter

fn offer(from: Connector, to: Connector) -> Offer {
  found = designs().filter(design => {
    design.ends.all(each => each.gender == :plug)
      and [design.ends, design.ends.reversed()].any(ends => {
        ends[0].connector == from
          and ends[0].can_receive()
          and ends[1].connector == to
          and ends[1].can_send()
      })
  })

  [design] = found else panic("there should be just one")
  if design.needs_power { return :powered_converter }
  if design.ends.all(each => each.direction == :both) { :two_way } else { :converter }
}

test offer {
  :vga, :mini_vga                 => :two_way
  :hdmi, :dvi_d                   => :two_way
  :dvi_i, :micro_hdmi             => :two_way
  :mini_dvi, :mini_hdmi           => :two_way
  :dms_59, :hdmi                  => :two_way
  :mini_displayport, :displayport => :two_way
  :usb_c, :usb_c                  => :two_way
  :hdmi, :vga                     => :converter
  :displayport, :hdmi             => :converter
  :usb_c, :displayport            => :converter
  :vga, :hdmi                     => :powered_converter
  :mini_vga, :usb_c               => :powered_converter
  :dvi_d, :displayport            => :powered_converter
  :hdmi, :usb_c                   => :powered_converter
}
