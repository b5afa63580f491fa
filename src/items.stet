// The routes by which volunteers keep the record of what has been donated.
import error
import json { Json }
import sql { Row }
import server/db { Tx }
import server/http { Created, SignedIn }
import server/row
import server/row_ids { Id }
import server/verbs { Verbs }
import ./access { Items }
import ./hardware { End, Kind, Part, Resolution }

pub fn add_routes(edit router: http.Router<Text>) { router.change("POST /items", record) }

type Label = Text where 1 <= it.char_count() <= 200
type Ends = List<End> where it.size <= 12, "can't be more than 12"

data NewItem is Json {
  kind: Kind,
  label: Label,
  ends: Ends,
  resolution: Resolution,
  needs_power: Bool,
}

pub data Item is Json, Row {
  id: Id<Items>,
  kind: Kind,
  label: Text,
  ends: json.AsText<List<End>>,
  resolution: Resolution,
  needs_power: Bool,
}

pub fn Item.part(self) -> Part {
  Part {
    id: @id.value,
    kind: @kind,
    ends: @ends.value,
    resolution: @resolution,
    needs_power: @needs_power,
  }
}

fn record(caller: SignedIn<Text>, edit tx: Tx, new: NewItem) -> Created<Item> {
  if hardware.problem_with_ends(new.kind, new.ends) is some(problem) {
    fail error.bad_request(problem)
  }

  Created(row.required(tx.execute_one<Item>("""
    insert into {access.items(caller)} (kind, label, ends, resolution, needs_power)
    values ({new.kind}, {new.label}, {json.AsText(new.ends)}, {new.resolution}, {new.needs_power})
    returning *
    """)))
}
