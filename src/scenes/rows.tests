// Writes straight to a scene's database, to try its own rules or to save what no route would.
import sql
import server/db
import server/test_db
import ../access

pub fn run_sql(statement: sql.Statement) {
  with db.Pool = db.new_pool(), db.Db = test_db.of_scene() {
    db.transaction(tx => tx.execute(statement))
  }
}

// By default, it's a cable that comes just after the computer.
pub fn piece_row(
  item: Int,
  order: Int,
  desk: Int,
  position: Int = 1,
  way_in: Int? = 0,
  way_out: Int? = 1,
) -> sql.Statement {
  """
    insert into piece (item_id, order_id, desk, position, way_in, way_out)
    values ({item}, {order}, {desk}, {position}, {way_in}, {way_out})
    """
}

// The items run from the computer to the screen, and each uses its ends in the order that they
// were recorded.
pub fn desk_rows(order: Int, desk: Int, items: [Int]) -> List<sql.Statement> {
  List.filled_by(items.size, position => {
    (is_computer, is_screen) = (position == 0, position == items.size - 1)
    way_in: Int? = if is_computer { none } else { 0 }
    way_out: Int? = if is_computer { 0 } else if is_screen { none } else { 1 }
    piece_row(items[position], order, desk, position, way_in, way_out)
  })
}

// Nothing checks that the desk works, or suits its order.
pub fn save_desk(order: Int, desk: Int, items: [Int]) {
  for row in desk_rows(order, desk, items) { run_sql(row) }
}

pub fn pass_row(order: Int, desk: Int, items: [Int]) -> sql.Statement {
  """
    insert into desk_pass (order_id, desk, item_ids, passed_by, passed_at)
    values ({order}, {desk}, {items}::bigint[], {access.admin_id}, now())
    """
}
