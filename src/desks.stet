// Sets parts aside for an order's desks, tells technicians what to pack for each, and records how
// each does on the bench.
import error
import json { Json }
import sql { Row }
import server/db { Tx }
import server/http { SignedIn }
import server/row_ids { Id }
import server/verbs { Verbs }
import ./access { Orders, Technician }
import ./assignment
import ./items
import ./orders { Progress }
import ./packing { Desk, PackedItem }

pub fn add_routes(edit router: http.Router<Text>) {
  router.with(http.Options { cpu: 2s }, group => {
    group.change("POST /orders/:id/plan", plan_order)
    group.change("POST /orders/:id/desks/:number/fail", fail_desk)
  })

  router.query("GET /orders/:id/packing-list", packing_list)
  router.change("DELETE /orders/:id/desks/:number", take_apart)
  router.change("POST /orders/:id/desks/:number/pass", pass_desk)
}

data Planned is Json { desks_added: Int, desks_missing: Int, gave_up: Bool }

// Fills the order's missing desks until what's left can't make another, and leaves the rest alone.
fn plan_order(technician: Technician, edit tx: Tx, id: Id<Orders>) -> Planned {
  // The rows that are inserted are the ones that were worked out for this order, once it was
  // locked.
  claim before assignment.make(order, _, _) {
    any orders.lock_unshipped(_, _, asked) returned locked {
      asked == id and identical(locked, order)
    }
  }

  claim before db.Tx.insert_all<access.Pieces, sql.Everyone, assignment.PieceRow>(_, _, saved) {
    any assignment.make(_, _, _) returned added { added.rows == saved }
  }

  claim if succeeds { db.Tx.insert_all returned _ }

  order = orders.lock_unshipped(technician, edit tx, id)
  pieces = access.pieces_to_edit(technician)
  filled = tx.all<Int>("select distinct desk from {pieces} where order_id = {id}")
  free = items.read_free(edit tx)

  added = assignment.make(order, filled, free)
  _ = tx.insert_all(pieces, added.rows)
  Planned {
    desks_added: added.desks.size,
    desks_missing: added.numbers.size - added.desks.size,
    gave_up: added.gave_up,
  }
}

// Puts a desk's items back in the bin. Its pass goes with them.
fn take_apart(technician: Technician, edit tx: Tx, id: Id<Orders>, number: Int) {
  _ = orders.lock_unshipped(technician, edit tx, id)
  tx.must_change(
    "delete from {access.pieces_to_edit(technician)} where order_id = {id} and desk = {number}"
  )
}

fn packed_items(caller: SignedIn<Text>, id: Id<Orders>) -> sql.Rows<PackedItem> {
  """
    select piece.desk, piece.position, piece.way_in, piece.way_out, desk_pass.passed_by,
      desk_pass.passed_at, item.*
    from {access.pieces(caller)} join {access.items(caller)} on item.id = piece.item_id
      left join {access.passes(caller)}
        on desk_pass.order_id = piece.order_id and desk_pass.desk = piece.desk
    where piece.order_id = {id}
    """
}

data PackingList is Json { order: Progress, desks: List<Desk> }

fn packing_list(caller: SignedIn<Text>, edit tx: Tx, id: Id<Orders>) -> PackingList {
  order = orders.show(caller, edit tx, id)
  packed = tx.all<PackedItem>("select * from {packed_items(caller, id)} order by desk, position")
  PackingList {
    order,
    desks: packed.chunks_by(each => each.desk).map(rows => packing.describe_desk(rows)),
  }
}

// Fails with 404 if the order has no such desk.
fn read_desk(caller: SignedIn<Text>, edit tx: Tx, id: Id<Orders>, number: Int) -> List<PackedItem> {
  rows = tx.all<PackedItem>(
    "select * from {packed_items(caller, id)} where desk = {number} order by position"
  )
  if rows.is_empty() { fail error.not_found() }
  rows
}

// ## The bench

type ItemIds = List<Int> where is_a_selection(it), "must have at least one id, and none twice"

fn is_a_selection(ids: [Int]) -> Bool { not ids.is_empty() and Set.of(ids).size == ids.size }

fn wrong_items() -> error.Error {
  error.conflict("Those items don't match that desk's packing list.", code: "wrong_items")
}

data Passed is Json { items: ItemIds }

// The technician names the items that they tried, since a printed list may be out of date.
fn pass_desk(
  technician: Technician,
  edit tx: Tx,
  id: Id<Orders>,
  number: Int,
  passed: Passed,
) -> Desk {
  _ = orders.lock_unshipped(technician, edit tx, id)
  rows = read_desk(technician.caller, edit tx, id, number)
  tried = passed.items.sorted()
  if tried != rows.map(row => row.item.id.value).sorted() { fail wrong_items() }

  tx.execute("""
    insert into {access.passes_to_edit(technician)} (order_id, desk, item_ids, passed_by, passed_at)
    values ({id}, {number}, {tried}::bigint[], {access.account_id(technician.caller)}, now())
    on conflict (order_id, desk) do nothing
    """)
  packing.describe_desk(read_desk(technician.caller, edit tx, id, number))
}

data Failed is Json { broken: ItemIds }

data Repaired { desk: Desk?, take_from_bin: List<Int>, return_to_bin: List<Int> }
Repaired is Json { writes_null = true }

// Marks the broken items, and builds the desk again without them if that can be done.
fn fail_desk(
  technician: Technician,
  edit tx: Tx,
  id: Id<Orders>,
  number: Int,
  failed: Failed,
) -> Repaired {
  // The rows that are inserted, and the lists in the reply, are those that were worked out for this
  // desk and these broken items, once the order was locked.
  claim before assignment.repair(order, desk, _, broken, _) {
    desk == number
      and broken == failed.broken
      and any orders.lock_unshipped(_, _, asked) returned locked {
        asked == id and identical(locked, order)
      }
  }

  claim before db.Tx.insert_all<access.Pieces, sql.Everyone, assignment.PieceRow>(_, _, saved) {
    any assignment.repair(_, _, _, _, _) returned made { made.rows == saved }
  }

  claim if succeeds {
    db.Tx.insert_all returned _ and any assignment.repair(_, _, _, _, _) returned made {
      result.take_from_bin == made.take_from_bin and result.return_to_bin == made.return_to_bin
    }
  }

  caller = technician.caller
  order = orders.lock_unshipped(technician, edit tx, id)
  had = read_desk(caller, edit tx, id, number).map(row => row.item)
  if not failed.broken.all(broken => had.any(item => item.id.value == broken)) {
    fail wrong_items()
  }

  free = items.read_free(edit tx)
  repair = assignment.repair(order, number, had, failed.broken, free)

  take_apart(technician, edit tx, id, number)
  tx.execute("update {access.items(caller)} set is_broken = true where id = any({failed.broken})")
  _ = tx.insert_all(access.pieces_to_edit(technician), repair.rows)
  Repaired {
    desk: if repair.desks.is_empty() {
      none
    } else {
      packing.describe_desk(read_desk(caller, edit tx, id, number))
    },
    take_from_bin: repair.take_from_bin,
    return_to_bin: repair.return_to_bin,
  }
}
