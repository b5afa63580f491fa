// The routes under /items.
import server/scenarios { anonymous }
import ../main
import ../samples { adapter, cable, computer, converter, hd, plug, rated, screen, socket }
import ./api {
  add_account, admin, ask_for_wishlist, item_json, listed_items, mark, order_json, packed_items,
  place, plan_order, record, record_vga_sets,
}
import ./server { race, with_server }

with main

test "a volunteer records an item" {
  with_server(() => {
    body = item_json(rated(converter(:hdmi, :vga), hd), "Converter")
    item = add_account("ann", :volunteer).post("/items", body)
    expect item.text_at("label") == "Converter" and item.text_at("resolution") == "1280x720"
    expect item.json_at("ends.1") == `{"connector":"vga","gender":"socket","direction":"output"}`
  })
}

test "an item that makes no sense is refused" {
  with_server(() => {
    for body in [
      item_json(samples.part(:computer, [socket(:vga, :input)])),
      item_json(adapter([plug(:vga, :both)])),
      item_json(screen([:hdmi])).replace("hdmi", "hmdi"),
      item_json(screen([:hdmi])).replace("1920x1080", "HD"),
      item_json(screen([:hdmi]), label: ""),
    ] {
      expect admin().post("/items", body).status() == 400
    }
  })
}

test "an item has up to 12 ends, and its label up to 200 characters" {
  with_server(() => {
    (extra, status) = each((0, 201), (1, 400))
    many_ends = computer(List.filled(12 + extra, :vga))
    expect admin().post("/items", item_json(many_ends)).status() == status
    expect admin().post("/items", item_json(computer([:vga]), "é".repeat(200 + extra))).status()
      == status
  })
}

test "an item that's posted twice under one key is recorded once" {
  with_server(() => {
    (client, body) = (admin().with_header("idempotency-key", "k"), item_json(computer([:vga])))
    (first, second) = (client.post("/items", body), client.post("/items", body))
    expect first.status() == 201 and second.status() == 201 and second.body == first.body
    expect admin().get("/items").int_at("items.size") == 1
  })
}

test "volunteers see where each item is" {
  with_server(() => {
    record_vga_sets(2)
    id = place(order_json(1))
    _ = plan_order(id)

    val = add_account("val", :volunteer)
    expect val.get("/items/2").int_at("order_id") == id and val.get("/items/2").int_at("desk") == 1
    expect val.get("/items/5").json_at("desk") == "null" and val.get("/items/7").status() == 404
    expect val.get("/items?is_free=false").int_at("items.size") == 3

    screens = val.get("/items?kind=screen&is_free=true")
    expect screens.int_at("items.size") == 1 and screens.int_at("items.0.item.id") == 6
    next = val.get("/items?limit=4").text_at("next")
    expect val.get("/items?after={next}").int_at("items.0.item.id") == 5
  })
}

test "an item can be corrected or thrown away, unless it's on a desk" {
  with_server(() => {
    record_vga_sets(2)
    _ = plan_order(place(order_json(1)))

    val = add_account("val", :volunteer)
    expect val.put("/items/2", item_json(screen([:vga]))).status() == 409
      and val.delete("/items/2").status() == 409
    expect val.put("/items/5", item_json(screen([]))).status() == 400
    expect val.put("/items/5", item_json(screen([:vga]))).status() == 200
    expect val.get("/items/5").text_at("item.kind") == "screen"
    expect val.delete("/items/5").status() == 204 and val.delete("/items/5").status() == 404
  })
}

test "a broken item isn't free, so plans and the wishlist do without it until it's mended" {
  with_server(() => {
    _ = (record(computer([:vga])), record(cable(:vga, :vga), "VGA cable"), record(screen([:vga])))
    (id, val) = (place(order_json(1)), add_account("val", :volunteer))
    expect val.get("/items/2").json_at("item.is_broken") == "false"

    marked = mark(2, true, by: val)
    expect marked.json_at("is_broken") == "true" and marked.text_at("label") == "VGA cable"
    expect listed_items("is_broken=true") == [2] and listed_items("is_broken=false") == [1, 3]
    expect listed_items("is_free=true") == [1, 3] and listed_items("is_free=false") == [2]
    expect plan_order(id) == 0 and ask_for_wishlist().int_at("desks_missing") == 1

    expect mark(2, false, by: val).json_at("is_broken") == "false"
    expect ask_for_wishlist().int_at("desks_missing") == 0 and plan_order(id) == 1
    expect mark(2, each(true, false), by: val).text_at("code") == "on_a_desk"
  })
}

test "a broken item stays broken when it's corrected, and can be thrown away" {
  with_server(() => {
    id = record(cable(:vga, :vga))
    expect mark(id, true, by: anonymous()).status() == 401 and mark(id + 1, true).status() == 404
    expect admin().put("/items/{id}/condition", `{}`).status() == 400
    expect mark(id, true).status() == 200
    expect admin().put("/items/{id}", item_json(screen([:vga]))).json_at("is_broken") == "true"
    expect admin().delete("/items/{id}").status() == 204
  })
}

// ## At the same time as a plan

test "an item that's marked during planning is either packed or broken, and never both" {
  with_server(() => {
    record_vga_sets(1)
    id = place(order_json(1))
    answers = race(() => plan_order(id), () => mark(2, true).status())

    outcome = (answers, packed_items(id), listed_items("is_broken=true"))
    expect outcome == ([1, 409], [1, 2, 3], []) or outcome == ([0, 200], [], [2])
  })
}

test "an item that changes during planning is either packed as it was, or not at all" {
  with_server(() => {
    record_vga_sets(1)
    (id, is_discarded) = (place(order_json(1)), each(true, false))
    answers = race(
      () => plan_order(id),
      () => {
        if is_discarded { return admin().delete("/items/2").status() }
        admin().put("/items/2", item_json(screen([:vga]))).status()
      },
    )

    expect answers == [1, 409] or answers == [0, if is_discarded { 204 } else { 200 }]
    expect packed_items(id).size == 3 * answers[0]
  })
}
