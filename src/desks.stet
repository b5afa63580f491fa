// Sets parts aside for an order's desks, and tells technicians what to pack for each.
import error
import json { Json }
import sql { Row }
import server/db { Tx }
import server/http { SignedIn }
import server/row_ids { Id }
import server/verbs { Verbs }
import ./access { Orders, Technician }
import ./assignment
import ./items { Item }
import ./orders { Order }
import ./packing { Desk, PackedItem }

pub fn add_routes(edit router: http.Router<Text>) {
  router.with(http.Options { cpu: 2s }, group => group.change("POST /orders/:id/plan", plan_order))
  router.query("GET /orders/:id/packing-list", packing_list)
  router.change("DELETE /orders/:id/desks/:number", take_apart)
}

data Planned is Json { desks_added: Int, desks_missing: Int }

// Fills the order's missing desks until what's left can't make another, and leaves the rest alone.
fn plan_order(technician: Technician, edit tx: Tx, id: Id<Orders>) -> Planned {
  // The rows that are inserted are the ones that were worked out for this order, once it was
  // locked.
  claim before assignment.make(order, _, _) {
    any orders.lock_unshipped(_, _, asked) returned locked {
      asked == id and identical(locked, order)
    }
  }

  claim before db.Tx.insert_all<access.Pieces, sql.Everyone, assignment.PieceRow>(_, _, saved) {
    any assignment.make(_, _, _) returned added { added.rows == saved }
  }

  claim if succeeds { db.Tx.insert_all returned _ }

  order = orders.lock_unshipped(technician, edit tx, id)
  pieces = access.pieces_to_edit(technician)
  filled = tx.all<Int>("select distinct desk from {pieces} where order_id = {id}")
  free = tx.all<Item>("select * from {access.free_items()} order by id")

  added = assignment.make(order, filled, free)
  _ = tx.insert_all(pieces, added.rows)
  Planned { desks_added: added.desks.size, desks_missing: added.numbers.size - added.desks.size }
}

// Puts a desk's items back in the bin, as when one of them turns out to be broken.
fn take_apart(technician: Technician, edit tx: Tx, id: Id<Orders>, number: Int) {
  _ = orders.lock_unshipped(technician, edit tx, id)
  tx.must_change(
    "delete from {access.pieces_to_edit(technician)} where order_id = {id} and desk = {number}"
  )
}

data PackingList is Json { order: Order, desks: List<Desk> }

fn packing_list(caller: SignedIn<Text>, edit tx: Tx, id: Id<Orders>) -> PackingList {
  order = error.found(tx.find<Order>(access.orders(caller), id))
  packed = tx.all<PackedItem>("""
    select piece.desk, piece.way_in, piece.way_out, item.*
    from {access.pieces(caller)} join {access.items(caller)} on item.id = piece.item_id
    where piece.order_id = {id} order by piece.desk, piece.position
    """)
  PackingList {
    order,
    desks: packed.chunks_by(each => each.desk).map(rows => packing.describe_desk(rows)),
  }
}
