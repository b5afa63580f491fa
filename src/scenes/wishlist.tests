// GET /wishlist.
import json
import ../hardware { End, Part, Resolution }
import ../main
import ../samples { adapter, cable, computer, hd, one_way_cable, powered, rated, screen, xga }
import ../wishlist { Wish, Wishlist }
import ./api {
  admin, ask_for_wishlist, correct_order, item_json, order_json, packed_items, pass_every_desk,
  piece_fields, place, plan_order, record, record_all, record_vga_sets, ship,
}
import ./server { with_server }

with main

test "a donor sees what's missing, and giving it completes those desks" {
  with_server(() => {
    record_vga_sets(1)
    for _ in 0..3 { record_all([computer([:hdmi]), screen([:vga])]) }

    id = place(order_json(3, "1280x720"))

    before = ask_for_wishlist()
    expect before.int_at("desks_missing") == 2 and not before.contains("Gulu")
    expect before.int_at("wishes.0.desks") == 2 and before.int_at("wishes.0.quantity") == 2
    expect before.text_at("wishes.0.resolution") == "1280x720"
    expect plan_order(id) == 1 and ask_for_wishlist().body == before.body

    ends = json.decode<List<End>>(before.json_at("wishes.0.ends"))
    record_all(List.filled(2, rated(adapter(ends), hd)))
    expect plan_order(id) == 2
    expect ask_for_wishlist().body == `{"desks_missing":0,"is_complete":true,"wishes":[]}`
  })
}

test "a wish is as wide as one order asks, and as tall as another does" {
  with_server(() => {
    for _ in 0..2 { record_all([computer([:hdmi]), screen([:vga])]) }

    ids = [place(order_json(1, "1280x1024")), place(order_json(1, "1366x768"))]
    gift = rated(one_way_cable(:hdmi, :vga), Resolution { width: 1366, height: 1024 })
    list = ask_for_wishlist()
    expect list.text_at("wishes.0.resolution") == "1366x1024"
    expect list.int_at("wishes.0.desks") == 2 and list.int_at("wishes.0.quantity") == 2
    for _ in 0..2 {
      expect admin().post("/items", item_json(gift)).json_at("ends")
        == list.json_at("wishes.0.ends")
    }

    expect ids.map(id => plan_order(id)) == [1, 1]
  })
}

test "the wishlist allows for an order's outlets, as planning does" {
  with_server(() => {
    record_all([computer([:vga]), screen([:hdmi])])

    // The computer and the screen take an outlet each, and a converter from VGA needs a third.
    outlets = each<Int?>(0, 2, 3, none)
    id = place(order_json(1, outlets: outlets))
    desks = if outlets == 0 or outlets == 2 { 0 } else { 1 }
    expect ask_for_wishlist().int_at("wishes.size") == desks

    _ = record(powered(one_way_cable(:vga, :hdmi)))
    expect ask_for_wishlist().int_at("desks_missing") == 1 - desks
    expect plan_order(id) == desks
  })
}

// Returns the whole reply that offers each of these for the one desk that's missing.
fn wishes_for_one(gifts: [Part]) -> Text {
  wishes = gifts.map(gift => Wish {
    desks: 1,
    quantity: 1,
    ends: gift.ends,
    resolution: xga,
    needs_power: gift.needs_power,
  })

  json.encode(Wishlist { desks_missing: 1, is_complete: true, wishes })
}

test "from DVI-I to VGA, only converters are wished for, though a two-way cable will do" {
  with_server(() => {
    record_all([computer([:dvi_i]), screen([:vga])])
    id = place(order_json(1))
    expect ask_for_wishlist().body
      == wishes_for_one([one_way_cable(:dvi_d, :vga), one_way_cable(:dvi_i, :vga)])

    lead = record(cable(:dvi_i, :vga))
    expect plan_order(id) == 1 and packed_items(id) == [1, lead, 2]
    expect piece_fields(id, "is_one_way") == ["false", "false", "false"]
  })
}

test "from VGA to DVI-I, only powered converters are wished for, though a two-way cable will do" {
  with_server(() => {
    record_all([computer([:vga]), screen([:dvi_i])])
    id = place(order_json(1))
    converters = [one_way_cable(:vga, :dvi_d), one_way_cable(:vga, :dvi_i)]
    expect ask_for_wishlist().body == wishes_for_one(converters.map(gift => powered(gift)))

    expect correct_order(id, order_json(1, outlets: 2)).status() == 200
    expect ask_for_wishlist().body == `{"desks_missing":1,"is_complete":true,"wishes":[]}`
    lead = record(cable(:dvi_i, :vga))
    expect plan_order(id) == 1 and packed_items(id) == [1, lead, 2]
  })
}

test "an order that was shipped short no longer waits for desks" {
  with_server(() => {
    record_vga_sets(1)
    id = place(order_json(5))
    expect plan_order(id) == 1 and ask_for_wishlist().int_at("desks_missing") == 4
    pass_every_desk(id)
    _ = ship(id)
    expect ask_for_wishlist().int_at("desks_missing") == 0
  })
}

test "one address can't ask for the wishlist without end" {
  with_server(() => {
    statuses = List.filled_by(40, _ => ask_for_wishlist().status())
    expect statuses[..30].all(status => status == 200) and statuses[39] == 429
  })
}
