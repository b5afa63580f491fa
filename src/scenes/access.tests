// Who may call each route, and what a stranger can learn.
import server/access_test { Customer }
import server/scenarios { anonymous }
import server/test_db
import server/two_worlds
import ../main
import ../samples { cable, computer, screen, vga_set }
import ./api {
  add_account, admin, ask_for_plan, cancel, correct_order, fail_desk, item_json, mark, order_json,
  packed_items, pass_desk, place, plan_order, record_all, record_vga_sets, ship, take_apart,
}
import ./server { with_server }

with main

test "a volunteer can't change an order, and a stranger can't see one" {
  with_server(() => {
    record_vga_sets(1)
    _ = plan_order(place(order_json(1)))

    val = add_account("val", :volunteer)
    expect ask_for_plan(1, by: val).status() == 403 and ship(1, by: val).status() == 403
    expect cancel(1, by: val).status() == 403 and take_apart(1, 1, by: val).status() == 403
    for path in ["/items", "/items/1", "/orders", "/orders/1", "/orders/1/packing-list"] {
      expect val.get(path).status() == 200 and anonymous().get(path).status() == 401
    }
  })
}

test "anyone can ask whether the server is running" {
  with_server(() => { expect anonymous().get("/healthz").status() == 200 })
}

// Everyone who's signed in shares one bin, so this is about roles. It covers routes that are added
// later too.
test "by no route can a volunteer change an order or a desk, or anyone but staff an account" {
  set_time_limit(5m)
  access_test.run(with_server, set_up_team, [:shared("/*")], read_rows: test_db.rows)
}

fn set_up_team(name: Str) -> Customer {
  (tom, val) = (add_account("{name} tom", :technician), add_account("{name} val", :volunteer))
  for _ in 0..2 {
    for part in vga_set() { _ = val.post("/items", item_json(part)) }
  }

  id = tom.post("/orders", order_json(1).replace("Gulu", name)).int_at("id")
  _ = ask_for_plan(id, by: tom)
  _ = correct_order(id, order_json(1, outlets: 3).replace("Gulu", name), by: tom)
  _ = fail_desk(id, 1, packed_items(id)[..1], by: tom)
  _ = pass_desk(id, 1, packed_items(id), by: tom)
  for person in [tom, val] {
    spare = person.post("/items", item_json(screen([:vga]))).int_at("id")
    _ = (mark(spare, true, by: person), mark(spare, false, by: person))
    _ = (
      person.put("/items/{spare}", item_json(cable(:vga, :vga))),
      person.delete("/items/{spare}"),
    )
  }

  Customer {
    people: [tom, val],
    staff: [admin()],
    staff_only: ["/accounts", "/accounts/*"],
    never_changes: [
      ([val], "select * from school_order"),
      ([val], "select * from piece"),
      ([val], "select * from desk_pass"),
      ([tom, val], "select id, name, role, token_hash::text from account"),
    ],
  }
}

test "a stranger can't tell which school is waiting" {
  set_time_limit(5m)
  two_worlds.run(with_server, worlds => {
    record_all([computer([:vga]), screen([:vga])])
    _ = worlds.secretly_either(
      owner: admin(),
      outsiders: [anonymous()],
      () => admin().post("/orders", order_json(2)),
      () => admin().post("/orders", order_json(2).replace("Gulu Primary", "Lira Girls' School")),
    )
  })
}
