// Writes a saved desk out for the technician who packs it.
import json { Json }
import sql { Row }
import server/row_ids { Id }
import ./access { Items }
import ./chain { Chain, Piece }
import ./hardware { End, Kind, Resolution }
import ./items { Item }

// The pieces are in the order that they're joined, from the computer to the screen.
pub data Desk {
  number: Int,
  resolution: Resolution,
  outlets: Int,
  passed_by: Int?,
  passed_at: Moment?,
  pieces: List<Line>,
}

pub Desk is Json { writes_null = true }

pub data Line is Json {
  item_id: Id<Items>,
  kind: Kind,
  label: Text,
  resolution: Resolution,
  needs_power: Bool,
  is_one_way: Bool,
  joins_previous_by: Text?,
  joins_next_by: Text?,
}

// Each of a desk's rows has its pass, if it has one.
pub data PackedItem is Row {
  desk: Int,
  position: Int,
  way_in: Size?,
  way_out: Size?,
  passed_by: Int?,
  passed_at: Moment?,
  item: Item,
}

// Panics if the rows aren't a working chain, so a technician is never told to pack one that isn't.
pub fn describe_desk(rows: [PackedItem]) -> Desk {
  claim result.pieces.size == rows.size >= 2 and result.number == rows[0].desk
  claim every at, line in result.pieces { names(line, rows[at].item) }
  claim result.pieces[0].kind == :computer and result.pieces[rows.size - 1].kind == :screen
  claim every at in 1..rows.size {
    can_be_joined(rows[at - 1], rows[at], result.pieces[at - 1], result.pieces[at])
  }

  claim every at, line in result.pieces {
    line.is_one_way == (line.kind == :adapter and not works_turned_around(rows[at]))
  }

  claim any row in rows { row.item.resolution == result.resolution }
  claim every row in rows {
    result.resolution.width * result.resolution.height
      <= row.item.resolution.width * row.item.resolution.height
  }

  claim result.outlets == rows.count(row => row.item.needs_power)

  pieces =
    rows.map(each => Piece { part: each.item.part(), way_in: each.way_in, way_out: each.way_out })
  chain = Chain.of(pieces) else panic("a saved desk doesn't work")

  var lines = List<Line>()
  for at, piece in chain.pieces {
    lines.push(Line {
      item_id: rows[at].item.id,
      kind: piece.part.kind,
      label: rows[at].item.label,
      resolution: piece.part.resolution,
      needs_power: piece.part.needs_power,
      is_one_way: piece.is_one_way(),
      joins_previous_by: piece.end_in().map(end => describe_end(end)),
      joins_next_by: piece.end_out().map(end => describe_end(end)),
    })
  }

  Desk {
    number: rows[0].desk,
    resolution: chain.resolution(),
    outlets: chain.outlets(),
    passed_by: rows[0].passed_by,
    passed_at: rows[0].passed_at,
    pieces: lines,
  }
}

spec fn names(line: Line, item: Item) -> Bool {
  line.item_id == item.id
    and line.kind == item.kind
    and line.label == item.label
    and line.resolution == item.resolution
    and line.needs_power == item.needs_power
}

// The two lines name ends that those items have, which fit, and which pass the picture forward.
spec fn can_be_joined(from: PackedItem, to: PackedItem, above: Line, below: Line) -> Bool {
  way_out = from.way_out else return false
  way_in = to.way_in else return false
  near = from.item.ends.value.get(way_out) else return false
  far = to.item.ends.value.get(way_in) else return false
  above.joins_next_by == describe_end(near)
    and below.joins_previous_by == describe_end(far)
    and (chain.goes_into(near, far) or chain.goes_into(far, near))
    and near.direction != :input
    and far.direction != :output
}

// The picture could go in by the end that it now leaves by, and leave by the other.
spec fn works_turned_around(row: PackedItem) -> Bool {
  way_in = row.way_in else return false
  way_out = row.way_out else return false
  near = row.item.ends.value.get(way_in) else return false
  far = row.item.ends.value.get(way_out) else return false
  far.direction != :output and near.direction != :input
}

fn describe_end(end: End) -> Text { "{end.connector.name} {end.gender.name}" }
