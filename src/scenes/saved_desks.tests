// Desks that no plan would make today, but that an earlier build may have saved.
import ../main
import ../samples { cable, computer, hdmi_to_dvi_i, rated, screen, sxga }
import ./api {
  ShownRepair, ask_for_plan, listed_items, order_json, packed_items, packing_list, pass_desk,
  pass_every_desk, place, plan_order, record, record_all, repair_of, ship, take_apart,
}
import ./rows { save_desk }
import ./server { with_server }

with main

// Returns the id of an order whose one desk has passed, though its plain wire would have to turn
// HDMI into VGA.
fn save_dark_desk() -> Int {
  record_all([computer([:hdmi]), hdmi_to_dvi_i(), cable(:dvi_i, :vga), screen([:vga])])
  id = place(order_json(1))
  save_desk(order: id, desk: 1, items: [1, 2, 3, 4])
  expect packed_items(id) == [1, 2, 3, 4]
  pass_every_desk(id)
  id
}

test "a dark desk that's already saved is listed, passed and shipped" {
  with_server(() => { expect ship(save_dark_desk()).status() == 200 })
}

test "a dark desk that fails isn't made again by its repair" {
  with_server(() => {
    id = save_dark_desk()
    spare = record(screen([:vga]))
    expect repair_of(id, [4]) == ShownRepair { desk: none, returned: [1, 2, 3] }
    expect listed_items("is_free=true") == [1, 2, 3, spare]
  })
}

test "a dark desk that's taken apart isn't planned again" {
  with_server(() => {
    id = save_dark_desk()
    expect take_apart(id, 1).status() == 204
    expect ask_for_plan(id).body == `{"desks_added":0,"desks_missing":1,"gave_up":false}`
  })
}

test "a desk that was saved with too narrow a screen is still listed and shipped" {
  with_server(() => {
    record_all([computer([:vga]), cable(:vga, :vga), rated(screen([:vga]), sxga)])
    id = place(order_json(1, "1366x768"))
    save_desk(order: id, desk: 1, items: [1, 2, 3])

    expect plan_order(id) == 0 and packing_list(id).text_at("desks.0.resolution") == "1280x1024"
    pass_every_desk(id)
    expect ship(id).status() == 200
  })
}

test "desks that fall short of their order stay, but new and repaired ones meet it" {
  with_server(() => {
    for _ in 0..3 {
      record_all([computer([:vga]), cable(:vga, :vga), rated(screen([:vga]), sxga)])
    }

    id = place(order_json(3, "1920x1080"))
    save_desk(order: id, desk: 1, items: [1, 2, 3])
    save_desk(order: id, desk: 2, items: [4, 5, 6])

    pass_every_desk(id)
    desks = packing_list(id).json_at("desks")
    expect plan_order(id) == 0 and packing_list(id).json_at("desks") == desks

    wide = record(screen([:vga]))
    expect repair_of(id, [2]) == ShownRepair { desk: [1, 8, wide], taken: [8, wide], returned: [3] }
    expect pass_desk(id, 1, [1, 8, wide]).status() == 200 and ship(id).int_at("desks_passed") == 2
  })
}
