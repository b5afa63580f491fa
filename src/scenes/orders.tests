// Placing, shipping and canceling an order. Correcting one is in corrections.tests.
import ../main
import ./api {
  add_account, admin, ask_for_plan, cancel, order_json, packed_items, pass_desk, pass_every_desk,
  place, plan_order, progress, record_vga_sets, refusal, ship, take_apart,
}
import ./rows { run_sql }
import ./server { race, with_server }

with main

test "a technician places an order, and a volunteer can only read it" {
  with_server(() => {
    (tom, val) = (add_account("tom", :technician), add_account("val", :volunteer))
    expect val.post("/orders", order_json(20)).status() == 403
    expect tom.post("/orders", order_json(each(0, 1001))).status() == 400
    expect tom.post("/orders", order_json(20, outlets: -1)).status() == 400

    id = tom.post("/orders", order_json(20, outlets: 2)).int_at("id")
    expect val.get("/orders/{id}").int_at("outlets_per_desk") == 2
    expect val.get("/orders").text_at("items.0.school") == "Gulu Primary"
    expect val.get("/orders/{id + 1}").status() == 404
  })
}

test "a school's name has up to 200 characters" {
  with_server(() => {
    (size, status) = each((200, 201), (201, 400))
    body = order_json(1).replace("Gulu Primary", "é".repeat(size))
    expect admin().post("/orders", body).status() == status
  })
}

test "an order ships, even short, once every desk that it has has passed" {
  with_server(() => {
    record_vga_sets(2)
    placed = admin().post("/orders", order_json(3))
    (id, ann) = (placed.int_at("id"), add_account("ann", :technician))
    expect placed.body == admin().get("/orders/{id}").body and progress(id) == (0, 0)
    expect placed.json_at("shipped_at") == "null" and refusal(ship(id)) == (409, "no_desks")
    expect plan_order(id) == 2 and progress(id) == (2, 0)
    expect refusal(ship(id)) == (409, "untested")

    passed = pass_desk(id, 1, [3, 2, 1], by: ann)
    expect passed.int_at("passed_by") == 2 and pass_desk(id, 1, [1, 2, 3]).body == passed.body
    expect progress(id) == (2, 1) and refusal(ship(id)) == (409, "untested")
    expect run_sql("update school_order set shipped_at = now()") fails _

    expect pass_desk(id, 2, [4, 5, 6]).status() == 200
    expect ship(id).body == admin().get("/orders/{id}").body and progress(id) == (2, 2)
    expect refusal(pass_desk(id, 1, [1, 2, 3])) == (409, "shipped")
  })
}

test "a canceled order's items go back in the bin, and a shipped order's never do" {
  with_server(() => {
    record_vga_sets(1)
    (first, second, third) = (place(order_json(1)), place(order_json(2)), place(order_json(1)))
    expect plan_order(first) == 1 and plan_order(second) == 0
    expect ship(second).status() == 409
    expect cancel(first).status() == 204 and plan_order(second) == 1

    pass_every_desk(second)
    expect ship(second).text_at("shipped_at").starts_with("2027-03-01")
    expect ship(second).status() == 409 and ask_for_plan(second).status() == 409
    expect cancel(second).status() == 409 and take_apart(second, 1).status() == 409

    expect run_sql("delete from piece") fails _
    expect run_sql("update piece set order_id = {third}") fails _
    expect run_sql("delete from school_order") fails _
    expect run_sql("update school_order set shipped_at = null") fails _

    expect plan_order(third) == 0 and packed_items(second) == [1, 2, 3]
  })
}

type Rival = plan | take_apart | cancel

test "an order that's shipped while it's changed leaves with the desks that the answers say" {
  with_server(() => {
    record_vga_sets(1)
    id = place(order_json(2))
    _ = plan_order(id)
    pass_every_desk(id)
    record_vga_sets(1)

    // Each rival has its outcome if it goes first, and gets a 409 if it doesn't.
    (rival, statuses, items) = each(
      (Rival.plan, [409, 200], 6),
      (Rival.take_apart, [409, 204], 0),
      (Rival.cancel, [404, 204], 0),
    )

    answers = race(
      () => ship(id).status(),
      () => match rival {
        :plan => ask_for_plan(id).status()
        :take_apart => take_apart(id, 1).status()
        :cancel => cancel(id).status()
      },
    )

    packed = admin().get("/items?is_free=false").int_at("items.size")
    expect (answers == statuses and packed == items) or (answers == [200, 409] and packed == 3)
  })
}
