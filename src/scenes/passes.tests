// POST /orders/:id/desks/:number/pass.
import server/scenarios { wait }
import ../main
import ../samples { vga_set }
import ./api {
  add_account, admin, cancel, fail_desk, listed_items, order_json, packed_items, packing_list,
  pass_desk, pass_every_desk, place, plan_desk_of, plan_order, record_vga_sets, refusal, ship,
  take_apart,
}
import ./server { race_all, with_server }

with main

test "a desk passes once, with exactly its items in any order" {
  with_server(() => {
    record_vga_sets(3)
    (id, ann) = (place(order_json(2)), add_account("ann", :technician))
    _ = plan_order(id)
    for items in [[1, 2], [1, 2, 3, 7], [1, 2, 6], [4, 5, 6], [1, 2, 99]] {
      expect refusal(pass_desk(id, 1, items)) == (409, "wrong_items")
    }

    expect pass_desk(id, 1, []).status() == 400 and pass_desk(id, 1, [1, 2, 3, 3]).status() == 400
    expect pass_desk(id, 9, [1, 2, 3]).status() == 404
    expect pass_desk(id + 1, 1, [1, 2, 3]).status() == 404
    expect pass_desk(id, 1, [1, 2, 3], by: add_account("val", :volunteer)).status() == 403
    expect packing_list(id).json_at("desks.0.passed_by") == "null"

    passed = pass_desk(id, 1, [3, 2, 1], by: ann)
    expect passed.int_at("passed_by") == 2 and passed.text_at("passed_at").starts_with("2027-03-01")
    wait(1h)
    expect pass_desk(id, 1, [1, 2, 3]).body == passed.body
    expect refusal(pass_desk(id, 1, [1, 2])) == (409, "wrong_items")
    expect packing_list(id).json_at("desks.0") == passed.body
    expect packing_list(id).json_at("desks.1.passed_at") == "null"
  })
}

test "a pass or a failure is checked for its list, then its order, and then its desk" {
  with_server(() => {
    id = plan_desk_of(vga_set())
    pass_every_desk(id)
    expect ship(id).status() == 200
    for order in [id, 999] {
      expect pass_desk(order, 1, []).status() == 400 and fail_desk(order, 1, []).status() == 400
    }

    expect refusal(pass_desk(id, 9, [1, 2, 3])) == (409, "shipped")
    expect refusal(fail_desk(id, 9, [1, 2, 3])) == (409, "shipped")
  })
}

test "a desk that's taken apart loses its pass, even if the same items come back" {
  with_server(() => {
    record_vga_sets(1)
    id = place(order_json(1))
    expect plan_order(id) == 1 and pass_desk(id, 1, [1, 2, 3]).status() == 200
    expect take_apart(id, 1).status() == 204
    expect plan_order(id) == 1 and packed_items(id) == [1, 2, 3]
    expect packing_list(id).json_at("desks.0.passed_by") == "null"

    expect pass_desk(id, 1, [1, 2, 3]).status() == 200
    expect cancel(id).status() == 204
    expect listed_items("is_free=true") == [1, 2, 3]
  })
}

test "two technicians who pass a desk at once are told the same" {
  with_server(() => {
    record_vga_sets(1)
    (id, people) = (place(order_json(1)), [admin(), add_account("ann", :technician)])
    _ = plan_order(id)
    shown = race_all(2, at => pass_desk(id, 1, [1, 2, 3], by: people[at]).body)
    expect shown.all(desk => desk == packing_list(id).json_at("desks.0"))
  })
}
