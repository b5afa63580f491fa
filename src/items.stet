// The routes by which volunteers keep the record of what has been donated.
import error
import json { Json }
import sql { Row }
import server/db { Page, Tx }
import server/http { Created, SignedIn }
import server/owned
import server/row
import server/row_ids { Id }
import server/verbs { Verbs }
import ./access { Items }
import ./hardware { End, Kind, Part, Resolution }

pub fn add_routes(edit router: http.Router<Text>) {
  router.change("POST /items", record)
  router.read("GET /items", list)
  router.query("GET /items/:id", show)
  router.change("PUT /items/:id", correct)
  router.change("PUT /items/:id/condition", set_condition)
  router.change("DELETE /items/:id", discard)
}

type Label = Text where 1 <= it.char_count() <= 200
type Ends = List<End> where it.size <= 12, "can't be more than 12"

data NewItem is Json {
  kind: Kind,
  label: Label,
  ends: Ends,
  resolution: Resolution,
  needs_power: Bool,
}

fn NewItem.validate(self) {
  if hardware.problem_with_ends(@kind, @ends) is some(problem) { fail error.bad_request(problem) }
}

pub data Item is Json, Row {
  id: Id<Items>,
  kind: Kind,
  label: Text,
  ends: json.AsText<List<End>>,
  resolution: Resolution,
  needs_power: Bool,
  is_broken: Bool,
}

pub fn Item.part(self) -> Part {
  Part {
    id: @id.value,
    kind: @kind,
    ends: @ends.value,
    resolution: @resolution,
    needs_power: @needs_power,
  }
}

// Returns the items that a plan may use, oldest first.
pub fn read_free(edit tx: Tx) -> List<Item> {
  tx.all<Item>("select * from {access.free_items()} order by id")
}

fn record(caller: SignedIn<Text>, edit tx: Tx, new: NewItem) -> Created<Item> {
  new.validate()
  Created(row.required(tx.execute_one<Item>("""
    insert into {access.items(caller)} (kind, label, ends, resolution, needs_power)
    values ({new.kind}, {new.label}, {json.AsText(new.ends)}, {new.resolution}, {new.needs_power})
    returning *
    """)))
}

// The order and the desk are none while the item is in the bin.
data Located is Row { item: Item, order_id: Int?, desk: Int? }
Located is Json { writes_null = true }

fn located(caller: SignedIn<Text>) -> sql.Rows<Located> {
  """
    select item.*, piece.order_id, piece.desk
    from {access.items(caller)} left join {access.pieces(caller)} on piece.item_id = item.id
    """
}

data Filter is http.Query { kind: Kind?, is_free: Bool?, is_broken: Bool? }

fn list(caller: SignedIn<Text>, filter: Filter, paging: owned.Wanted<100>) -> Page<Located> {
  var rows = located(caller)
  if filter.kind is some(kind) { rows = rows.where("kind = {kind}") }
  if filter.is_broken is some(is_broken) { rows = rows.where("is_broken = {is_broken}") }
  if filter.is_free is some(is_free) {
    rows = rows.where("(desk is null and not is_broken) = {is_free}")
  }

  db.page<Located>(rows, "id", paging.page())
}

fn show(caller: SignedIn<Text>, edit tx: Tx, id: Id<Items>) -> Located {
  error.found(tx.find<Located>(located(caller), id))
}

// A packing list has to stay true, so an item can only change while it's in the bin.
fn insist_is_on_no_desk(caller: SignedIn<Text>, edit tx: Tx, id: Id<Items>) {
  if show(caller, edit tx, id).desk is not none {
    fail error.conflict("That item is on a desk.", code: "on_a_desk")
  }
}

fn correct(caller: SignedIn<Text>, edit tx: Tx, id: Id<Items>, new: NewItem) -> Item {
  new.validate()
  insist_is_on_no_desk(caller, edit tx, id)
  row.required(tx.execute_one<Item>("""
    update {access.items(caller)}
    set kind = {new.kind}, label = {new.label}, ends = {json.AsText(new.ends)},
      resolution = {new.resolution}, needs_power = {new.needs_power}
    where id = {id} returning *
    """))
}

data Condition is Json { is_broken: Bool }

fn set_condition(caller: SignedIn<Text>, edit tx: Tx, id: Id<Items>, new: Condition) -> Item {
  insist_is_on_no_desk(caller, edit tx, id)
  row.required(tx.execute_one<Item>("""
    update {access.items(caller)} set is_broken = {new.is_broken} where id = {id} returning *
    """))
}

fn discard(caller: SignedIn<Text>, edit tx: Tx, id: Id<Items>) {
  insist_is_on_no_desk(caller, edit tx, id)
  tx.must_change("delete from {access.items(caller)} where id = {id}")
}
