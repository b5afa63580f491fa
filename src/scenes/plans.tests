// POST /orders/:id/plan, and taking a desk apart to plan it again.
import json
import random
import ../hardware { Connector, Part, Resolution }
import ../main
import ../samples {
  adapter, cable, computer, converter, coupler, hdmi_to_dvi_i, one_way_cable, plug, powered, rated,
  screen, socket, sxga,
}
import ./api {
  ShownRepair, admin, ask_for_plan, ask_for_wishlist, desk_numbers, order_json, packed_items,
  packing_list, place, plan_order, record, record_all, record_vga_sets, repair_of, take_apart,
}
import ./rows { piece_row, run_sql }
import ./server { race_all, with_server }

with main

test "planning again fills only the desks that are missing" {
  with_server(() => {
    id = place(order_json(2))
    record_vga_sets(1)
    expect plan_order(id) == 1 and plan_order(id) == 0
    record_vga_sets(2)
    expect plan_order(id) == 1 and plan_order(id) == 0
    expect packed_items(id) == [1, 2, 3, 4, 5, 6]
  })
}

test "a splitter feeds only one screen" {
  with_server(() => {
    splitter = adapter([plug(:vga, :input), plug(:vga, :output), plug(:vga, :output)])
    record_all(List.filled(2, computer([:vga])) + List.filled(2, screen([:vga])) + [splitter])
    expect ask_for_plan(place(order_json(2))).body
      == `{"desks_added":1,"desks_missing":1,"gave_up":false}`
  })
}

test "ten desks that are in the bin are all found, though they compete for parts and outlets" {
  with_server(() => {
    record_all(samples.tangled_desks())
    id = place(order_json(10, outlets: 2))
    expect ask_for_wishlist().int_at("desks_missing") == 0
    expect ask_for_plan(id).body == `{"desks_added":10,"desks_missing":0,"gave_up":false}`
  })
}

test "a plan says so if it can't tell whether a missing desk could be made" {
  set_time_limit(120s)
  with_server(() => {
    var rng = random.new(2)  // Most such bins are too tangled to settle, and this is one.
    for part in samples.complete_desks(edit rng, desks: 40, outlets: 2) {
      if part.kind != :adapter or rng.below(12) > 0 { _ = record(part) }
    }

    id = place(order_json(40, outlets: 2))
    foreseen = ask_for_wishlist().int_at("desks_missing")
    reply = ask_for_plan(id)
    expect reply.json_at("gave_up") == "true" and reply.int_at("desks_missing") == foreseen > 0
  })
}

test "a desk with a broken part is taken apart, and planned again under its number" {
  with_server(() => {
    record_vga_sets(2)
    id = place(order_json(2))
    _ = plan_order(id)

    expect take_apart(id, 1).status() == 204
    expect take_apart(id, 1).status() == 404
    expect admin().delete("/items/2").status() == 204
    expect plan_order(id) == 0 and packed_items(id) == [4, 5, 6]

    spare = record(cable(:vga, :vga))
    expect plan_order(id) == 1 and packed_items(id) == [1, spare, 3, 4, 5, 6]
  })
}

test "an order is full once it has as many desks as it wants, whatever their numbers" {
  with_server(() => {
    record_vga_sets(4)
    id = place(order_json(4))
    _ = plan_order(id)
    for number in 1..=3 { expect take_apart(id, number).status() == 204 }

    run_sql("update school_order set desks_wanted = 2")
    expect ask_for_plan(id).body == `{"desks_added":1,"desks_missing":0,"gave_up":false}`
    expect desk_numbers(id) == [1, 4] and plan_order(id) == 0
    expect run_sql("update school_order set desks_wanted = 1") fails _
    expect run_sql(piece_row(item: 5, order: 1, desk: 2)) fails _
  })
}

// ## Which parts will do

test "a DVI-D plug fits a DVI-I socket either way, and a DVI-I plug doesn't fit a DVI-D one" {
  with_server(() => {
    (from, to) = each<(Connector, Connector)>((:dvi_i, :dvi_d), (:dvi_d, :dvi_i))
    record_all([computer([from]), screen([to]), cable(:dvi_i, :dvi_i)])
    id = place(order_json(1))
    expect plan_order(id) == 0

    lead = record(cable(:dvi_d, :dvi_d))
    expect ask_for_wishlist().body == `{"desks_missing":0,"is_complete":true,"wishes":[]}`
    expect plan_order(id) == 1 and packed_items(id) == [1, lead, 2]
    list = packing_list(id)
    expect list.text_at("desks.0.pieces.0.joins_next_by") == "{from.name} socket"
    expect list.text_at("desks.0.pieces.1.joins_previous_by") == "dvi_d plug"
    expect list.text_at("desks.0.pieces.1.joins_next_by") == "dvi_d plug"
    expect list.text_at("desks.0.pieces.2.joins_previous_by") == "{to.name} socket"
  })
}

test "a DVI-I socket that's recorded as two ends takes either plug, but not both at once" {
  with_server(() => {
    monitor = samples.part(:screen, [plug(:dvi_d, :input)])
    hdmi_to_dvi = adapter([plug(:hdmi, :both), socket(:dvi_i, :both), socket(:dvi_d, :both)])
    record_all([samples.part(:computer, [plug(:dvi_i, :output)]), monitor, hdmi_to_dvi])
    id = place(order_json(1))
    expect plan_order(id) == 0

    _ = record(coupler(:hdmi))
    expect plan_order(id) == 0
    _ = record(hdmi_to_dvi)
    expect plan_order(id) == 1 and packed_items(id) == [1, 3, 4, 5, 2]

    record_all([computer([:hdmi]), monitor, hdmi_to_dvi])
    next = place(order_json(1))
    expect plan_order(next) == 1 and packed_items(next) == [6, 8, 7]
    expect packing_list(next).text_at("desks.0.pieces.1.joins_next_by") == "dvi_d socket"
  })
}

test "plain wire isn't wished for, planned or used in a repair in place of a converter" {
  with_server(() => {
    record_all([computer([:hdmi]), cable(:dvi_i, :vga), screen([:vga])])
    id = place(order_json(1))
    list = ask_for_wishlist()
    expect list.json_at("is_complete") == "true"
    expect list.int_at("wishes.size") == 1 and list.int_at("wishes.0.quantity") == 1
    expect list.json_at("wishes.0.ends") == json.encode(one_way_cable(:hdmi, :vga).ends)

    record_all([hdmi_to_dvi_i(), cable(:vga, :vga), powered(converter(:hdmi, :vga))])
    expect plan_order(id) == 1 and packed_items(id) == [1, 6, 5, 3]
    expect packing_list(id).int_at("desks.0.outlets") == 3
    expect repair_of(id, [6]) == ShownRepair { desk: none, returned: [1, 3, 5] }
  })
}

fn wide_screen() -> Part {
  rated(screen([:vga]), Resolution { width: 1600, height: 900 })
}

test "a screen has to be as wide as the order asks, however many pixels it has" {
  with_server(() => {
    record_all([computer([:vga]), cable(:vga, :vga), rated(screen([:vga]), sxga)])
    id = place(order_json(1, "1366x768"))
    expect plan_order(id) == 0

    wide = record(wide_screen())
    expect plan_order(id) == 1 and packed_items(id) == [1, 2, wide]
    expect packing_list(id).text_at("desks.0.resolution") == "1600x900"
  })
}

test "a screen has to be as tall as the order asks, however many pixels it has" {
  with_server(() => {
    record_all([computer([:vga]), cable(:vga, :vga), wide_screen()])
    expect plan_order(place(order_json(1, "1280x1024"))) == 0
  })
}

// ## Races and faults

test "orders that are planned at once share no item, and get no extra desk" {
  with_server(() => {
    record_vga_sets(3)
    ids = [place(order_json(2)), place(order_json(2))]
    added = race_all(3, at => plan_order(ids[at % 2]))
    expect added.sorted() == [0, 1, 2]
    expect ids.flat_map(id => packed_items(id)).sorted() == [1, 2, 3, 4, 5, 6, 7, 8, 9]
  })
}

test "whatever fails, a plan is saved whole or not at all, and a retry gets its answer" {
  set_time_limit(5m)
  with_server(() => {
    record_vga_sets(3)
    (id, client) = (place(order_json(2)), admin().with_header("idempotency-key", "k"))
    _ = simulate(() => ask_for_plan(id, by: client))
    expect packed_items(id).size is 0 | 6
    expect ask_for_plan(id, by: client).int_at("desks_added") == 2
    expect packed_items(id) == [1, 2, 3, 4, 5, 6]
  })
}
