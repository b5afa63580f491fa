// The routes for schools' orders.
import error
import format
import json { Json }
import sql { Row }
import server/db { Page, Tx }
import server/http { Created, SignedIn }
import server/owned
import server/row
import server/row_ids { Id }
import server/verbs { Verbs }
import ./access { Orders, Technician }
import ./hardware { Resolution }
import ./needs { Needs }

pub fn add_routes(edit router: http.Router<Text>) {
  router.change("POST /orders", place)
  router.read("GET /orders", list)
  router.query("GET /orders/:id", show)
  router.change("PUT /orders/:id", correct)
  router.change("POST /orders/:id/ship", ship)
  router.change("DELETE /orders/:id", cancel)
}

type School = Text where 1 <= it.char_count() <= 200
type DeskCount = Int where 1 <= it <= 1000
type OutletCount = Int where 0 <= it <= 100

data NewOrder is Json {
  school: School,
  desks_wanted: DeskCount,
  min_resolution: Resolution,
  outlets_per_desk: OutletCount?,
}

pub data Order is Row {
  id: Id<Orders>,
  school: Text,
  desks_wanted: Size,
  needs: format.Flat<Needs>,
  shipped_at: Moment?,
}

pub Order is Json { writes_null = true }

// An order as it's shown, with how many desks it has now, and how many of those have passed.
pub data Progress is Row { order: format.Flat<Order>, desks_planned: Int, desks_passed: Int }
pub Progress is Json

fn with_progress(caller: SignedIn<Text>) -> sql.Rows<Progress> {
  """
    select school_order.*,
      (select count(distinct desk) from {access.pieces(caller)}
        where piece.order_id = school_order.id) as desks_planned,
      (select count(*) from {access.passes(caller)}
        where desk_pass.order_id = school_order.id) as desks_passed
    from {access.orders(caller)}
    """
}

fn place(technician: Technician, edit tx: Tx, new: NewOrder) -> Created<Progress> {
  order = row.required(tx.execute_one<Order>("""
    insert into {access.orders_to_edit(technician)} (school, desks_wanted, min_resolution, outlets_per_desk)
    values ({new.school}, {new.desks_wanted}, {new.min_resolution}, {new.outlets_per_desk})
    returning *
    """))
  Created(Progress { order: format.Flat(order), desks_planned: 0, desks_passed: 0 })
}

fn list(caller: SignedIn<Text>, paging: owned.Wanted<100>) -> Page<Progress> {
  db.page<Progress>(with_progress(caller), "id", paging.page())
}

pub fn show(caller: SignedIn<Text>, edit tx: Tx, id: Id<Orders>) -> Progress {
  error.found(tx.find<Progress>(with_progress(caller), id))
}

// Every change to an order or its desks begins here, so that changes to one order take turns.
pub fn lock_unshipped(technician: Technician, edit tx: Tx, id: Id<Orders>) -> Order {
  order = error.found(tx.find_for_update<Order>(access.orders_to_edit(technician), id))
  if order.shipped_at is not none {
    fail error.conflict("That order has been shipped.", code: "shipped")
  }

  order
}

// The order's desks stay as they are, so the new values have to leave room for them.
fn correct(technician: Technician, edit tx: Tx, id: Id<Orders>, new: NewOrder) -> Progress {
  caller = technician.caller
  order = lock_unshipped(technician, edit tx, id)
  if has_too_many_desks(caller, edit tx, order, new) {
    fail error.conflict(
      "That order has more desks than that. Take some apart first.",
      code: "too_many_desks",
    )
  }

  if has_too_few_outlets(caller, edit tx, order, new) {
    fail error.conflict(
      "That order has desks that need more outlets. Take those apart first.",
      code: "too_few_outlets",
    )
  }

  if has_too_weak_a_piece(caller, edit tx, order, new) {
    fail error.conflict(
      "That order has desks that can't show that resolution. Take those apart first.",
      code: "resolution_too_high",
    )
  }

  tx.must_change("""
    update {access.orders_to_edit(technician)}
    set school = {new.school}, desks_wanted = {new.desks_wanted},
      min_resolution = {new.min_resolution}, outlets_per_desk = {new.outlets_per_desk}
    where id = {id}
    """)
  show(caller, edit tx, id)
}

// These three each say whether the order's desks would break one of the new values. They read
// separately, so that a refusal doesn't have to fetch every piece.
fn has_too_many_desks(caller: SignedIn<Text>, edit tx: Tx, order: Order, new: NewOrder) -> Bool {
  desks =
    tx.all<Int>("select distinct desk from {access.pieces(caller)} where order_id = {order.id}")
  desks.size > new.desks_wanted
}

fn has_too_few_outlets(caller: SignedIn<Text>, edit tx: Tx, order: Order, new: NewOrder) -> Bool {
  outlets = new.outlets_per_desk else return false
  desk = tx.one<Int>("""
    select desk from {access.pieces(caller)} join {access.items(caller)} on item.id = piece.item_id
    where order_id = {order.id} and needs_power group by desk having count(*) > {outlets} limit 1
    """)
  desk is not none
}

fn has_too_weak_a_piece(caller: SignedIn<Text>, edit tx: Tx, order: Order, new: NewOrder) -> Bool {
  pieces = tx.all<Resolution>("""
    select distinct resolution
    from {access.pieces(caller)} join {access.items(caller)} on item.id = piece.item_id
    where order_id = {order.id}
    """)
  pieces.any(piece => is_raised_above(piece, order.needs.value.min_resolution, new.min_resolution))
}

// A piece may be short already, so only a side that's raised counts.
fn is_raised_above(piece: Resolution, was: Resolution, asked: Resolution) -> Bool {
  // A piece that was good enough is never let fall short, and never stops what it can show.
  claim if piece.covers(was) { result == not piece.covers(asked) }
  claim if was.covers(asked) { not result }

  asked.width > max(was.width, piece.width) or asked.height > max(was.height, piece.height)
}

// Closes the order with the desks that it has. Their items have left the building for good.
fn ship(technician: Technician, edit tx: Tx, id: Id<Orders>) -> Progress {
  _ = lock_unshipped(technician, edit tx, id)
  progress = show(technician.caller, edit tx, id)
  if progress.desks_planned == 0 {
    fail error.conflict("That order has no desks to ship.", code: "no_desks")
  }

  if progress.desks_passed != progress.desks_planned {
    fail error.conflict("That order has desks that haven't passed.", code: "untested")
  }

  tx.must_change(
    "update {access.orders_to_edit(technician)} set shipped_at = now() where id = {id}"
  )
  show(technician.caller, edit tx, id)
}

// The order's pieces are deleted with it, which puts their items back in the bin.
fn cancel(technician: Technician, edit tx: Tx, id: Id<Orders>) {
  _ = lock_unshipped(technician, edit tx, id)
  tx.must_change("delete from {access.orders_to_edit(technician)} where id = {id}")
}
