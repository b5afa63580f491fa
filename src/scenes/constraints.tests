// The database's own rules, tried with statements that no route would send.
import ../main
import ../samples { computer }
import ./api {
  mark, order_json, pass_desk, pass_every_desk, place, plan_order, record, record_vga_sets, ship,
}
import ./rows { pass_row, piece_row, run_sql, save_desk }
import ./server { with_server }

with main

test "the database itself refuses to have a broken item on a desk" {
  with_server(() => {
    record_vga_sets(2)
    _ = (plan_order(place(order_json(1))), place(order_json(1)), mark(4, true))

    expect run_sql("update item set is_broken = true where id = 2") fails _
    expect run_sql(piece_row(item: 4, order: 2, desk: 1)) fails _
    expect run_sql(piece_row(item: 5, order: 2, desk: 1)) succeeds
  })
}

test "the database itself refuses to reuse or change a packed item, or to add a desk" {
  with_server(() => {
    record_vga_sets(2)
    _ = plan_order(place(order_json(1)))
    _ = place(order_json(1))

    expect run_sql(piece_row(item: 2, order: 2, desk: 1)) fails _
    expect run_sql(piece_row(item: 5, order: 1, desk: 2)) fails _
    expect run_sql("update item set resolution = '1x1' where id = 2") fails _
    expect run_sql("delete from item where id = 2") fails _
    expect run_sql(piece_row(item: 5, order: 2, desk: 1)) succeeds
  })
}

test "the database itself refuses too few outlets for a desk, and any change to a shipped order" {
  with_server(() => {
    record_vga_sets(2)
    (open, shipped) = (place(order_json(1)), place(order_json(2)))
    expect plan_order(open) == 1 and plan_order(shipped) == 1
    pass_every_desk(shipped)
    expect ship(shipped).status() == 200
    spare = record(computer([:vga]))

    expect run_sql(
      "update school_order set min_resolution = '3840x2160' where id = {shipped}"
    ) fails _
    expect run_sql("update school_order set outlets_per_desk = 1 where id = {open}") fails _
    expect run_sql("update school_order set outlets_per_desk = 2 where id = {open}") succeeds
    expect save_desk(order: shipped, desk: 2, items: [spare]) fails _
    expect run_sql("update school_order set school = 'Lira' where id = {open}") succeeds
  })
}

test "the database itself refuses a pass that isn't for exactly its desk's items" {
  with_server(() => {
    record_vga_sets(3)
    _ = (plan_order(place(order_json(2))), pass_desk(1, 1, [1, 2, 3]))

    expect run_sql(piece_row(item: 8, order: 1, desk: 1, position: 3)) fails _
    expect run_sql("delete from piece where item_id = 2") fails _
    expect run_sql("update desk_pass set passed_at = now()") fails _
    expect run_sql(pass_row(order: 1, desk: 2, items: [4, 5])) fails _
    expect run_sql(pass_row(order: 1, desk: 2, items: [4, 5, 6])) succeeds
  })
}
