// GET /orders/:id/packing-list.
import ../hardware { Direction }
import ../main
import ../samples { adapter, cable, computer, one_way_cable, plug, rated, screen, socket, wxga }
import ./api {
  ask_for_plan, order_json, packing_list, piece_fields, place, plan_desk_of, plan_order, record,
}
import ./server { with_server }

with main

test "a packing list says what to join to what, and how good the picture is" {
  with_server(() => {
    _ = record(screen([:vga]), "Monitor")
    _ = record(cable(:vga, :vga), "VGA cable")
    _ = record(rated(adapter([socket(:vga, :output), plug(:hdmi, :input)]), wxga), "Converter")
    _ = record(computer([:usb_c, :hdmi]), "Laptop")
    expect plan_order(place(order_json(1, "1920x1080"))) == 0
    expect plan_order(place(order_json(1, outlets: 1))) == 0

    id = place(order_json(3, outlets: 2))
    expect ask_for_plan(id).body == `{"desks_added":1,"desks_missing":2,"gave_up":false}`
    pieces = [
      `{"item_id":4,"kind":"computer","label":"Laptop","resolution":"1920x1080","needs_power":true,"is_one_way":false,"joins_next_by":"hdmi socket"}`,
      `{"item_id":3,"kind":"adapter","label":"Converter","resolution":"1366x768","needs_power":false,"is_one_way":true,"joins_previous_by":"hdmi plug","joins_next_by":"vga socket"}`,
      `{"item_id":2,"kind":"adapter","label":"VGA cable","resolution":"1920x1080","needs_power":false,"is_one_way":false,"joins_previous_by":"vga plug","joins_next_by":"vga plug"}`,
      `{"item_id":1,"kind":"screen","label":"Monitor","resolution":"1920x1080","needs_power":true,"is_one_way":false,"joins_previous_by":"vga socket"}`,
    ]
    expect packing_list(id).json_at("desks")
      == `[{"number":1,"resolution":"1366x768","outlets":2,"passed_by":null,"passed_at":null,"pieces":[`
        + pieces.join(",")
        + "]}]"
  })
}

test "a packing list says which cables only work one way" {
  with_server(() => {
    (lead, shown) = each((one_way_cable(:hdmi, :hdmi), "true"), (cable(:hdmi, :hdmi), "false"))
    id = plan_desk_of([lead, computer([:hdmi]), screen([:hdmi])])
    expect piece_fields(id, "is_one_way") == ["false", shown, "false"]
  })
}

test "a piece is listed as one-way just if it would go dark when it's turned around" {
  with_server(() => {
    (near, far) = (each<Direction>(:input, :both), each<Direction>(:output, :both))
    unused = each<Direction>(:input, :both)
    hub = adapter([plug(:usb_c, unused), plug(:hdmi, far), plug(:vga, near)])

    id = plan_desk_of([hub, computer([:vga]), screen([:hdmi])])
    works_turned = far != :output and near != :input
    expect piece_fields(id, "is_one_way") == ["false", "{not works_turned}", "false"]
  })
}
