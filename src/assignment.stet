// Turns an order and the free items, as they're stored, into the rows that planning or a repair
// saves.
import sql { Row }
import server/row_ids { Id }
import ./access { Orders }
import ./chain { Chain, Piece }
import ./items { Item }
import ./orders { Order }
import ./plan

pub data PieceRow is Row {
  item_id: Int,
  order_id: Id<Orders>,
  desk: Int,
  position: Int,
  way_in: Size?,
  way_out: Size?,
}

// `numbers` are those of the order's missing desks, and the new desks take the first of them.
pub data Assignment { desks: List<Chain>, numbers: List<Int>, rows: List<PieceRow>, gave_up: Bool }

// `filled` has the number of each desk that the order already has, once. These claims name the
// stored fields, so they also cover how an item is read for the planner.
pub fn make(order: Order, filled: [Int], free: [Item]) -> Assignment {
  claim saves_exactly(result.rows, order.id, result.numbers, result.desks)
  claim are_missing(result.numbers, order.desks_wanted, filled)
  claim result.desks.is_empty() or filled.size + result.desks.size <= order.desks_wanted
  claim plan.shares_no_item(result.desks)
  claim every desk in result.desks { plan.wire_converts_nothing(desk) }
  claim every desk in result.desks { plan.suits(desk, order.needs.value) }

  claim every desk in result.desks {
    every piece in desk.pieces {
      any item in free { is_item(piece, item) }
    }
  }

  // Whatever the plan, no row joins a desk that's already packed, or one that wasn't ordered.
  claim every row in result.rows {
    1 <= row.desk <= order.desks_wanted and not filled.has(row.desk)
  }

  // The planner is asked for no more than the school needs, which would cost it desks.
  claim before plan.make(_, needs, _) { needs == order.needs.value }

  numbers = missing_numbers(order.desks_wanted, filled)
  planned = plan.make(free.map(item => item.part()), order.needs.value, numbers.size)
  rows = rows_for(order.id, numbers, planned.desks)
  Assignment { desks: planned.desks, numbers, rows, gave_up: planned.gave_up }
}

// `desks` has the repaired desk, or is empty if there's no chain. The ids are lowest first.
pub data Repair {
  desks: List<Chain>,
  rows: List<PieceRow>,
  take_from_bin: List<Int>,
  return_to_bin: List<Int>,
}

// `had` is the failed desk's items, and `broken` has the ids of those that don't work.
pub fn repair(order: Order, number: Int, had: [Item], broken: [Int], free: [Item]) -> Repair {
  claim saves_exactly(result.rows, order.id, [number], result.desks)
  claim plan.shares_no_item(result.desks)
  claim every desk in result.desks { plan.wire_converts_nothing(desk) }
  claim every desk in result.desks { plan.suits(desk, order.needs.value) }

  claim every desk in result.desks {
    every piece in desk.pieces {
      (any item in had { is_item(piece, item) and not broken.has(item.id.value) })
        or any item in free { is_item(piece, item) }
    }
  }

  // Whatever the repair, no row joins another desk.
  claim every row in result.rows { row.order_id == order.id and row.desk == number }

  // A technician who follows the two lists is left holding just what the rows say, and puts nothing
  // broken in the bin.
  claim every id: Int {
    result.take_from_bin.has(id) == (has_row(result.rows, id) and not is_good(id, had, broken))
  }

  claim every id: Int {
    result.return_to_bin.has(id) == (is_good(id, had, broken) and not has_row(result.rows, id))
  }

  claim result.take_from_bin.is_sorted() and result.return_to_bin.is_sorted()

  claim before plan.remake(_, _, needs) { needs == order.needs.value }

  good = had.filter(item => not broken.has(item.id.value))
  remade =
    plan.remake(good.map(item => item.part()), free.map(item => item.part()), order.needs.value)
  desks: List<Chain> = if remade is some(desk) { [desk] } else { [] }
  rows = rows_for(order.id, [number], desks)

  (before, after) = (good.map(item => item.id.value), rows.map(row => row.item_id))
  prove every id: Int { before.has(id) == is_good(id, had, broken) }
  prove every id: Int { after.has(id) == has_row(rows, id) }
  Repair {
    desks,
    rows,
    take_from_bin: without(after, before),
    return_to_bin: without(before, after),
  }
}

fn without(ids: [Int], others: [Int]) -> List<Int> {
  claim every id: Int { result.has(id) == (ids.has(id) and not others.has(id)) }
  claim result.is_sorted()

  ids.filter(id => not others.has(id)).sorted()
}

spec fn has_row(rows: [PieceRow], id: Int) -> Bool { rows.any(row => row.item_id == id) }

spec fn is_good(id: Int, had: [Item], broken: [Int]) -> Bool {
  had.any(item => item.id.value == id) and not broken.has(id)
}

spec fn is_item(piece: Piece, item: Item) -> Bool {
  piece.part.id == item.id.value
    and piece.part.kind == item.kind
    and piece.part.ends == item.ends.value
    and piece.part.resolution == item.resolution
    and piece.part.needs_power == item.needs_power
}

// There's a number for each desk that's missing. They're the lowest that are free, lowest first.
spec fn are_missing(numbers: [Int], wanted: Int, filled: [Int]) -> Bool {
  numbers.size == max(wanted - filled.size, 0)
    and (every number in numbers { 1 <= number <= wanted and not filled.has(number) })
    and (every number in numbers {
      every lower in 1..number { filled.has(lower) or numbers.has(lower) }
    })
    and every later in 0..numbers.size {
      every earlier in 0..later { numbers[earlier] < numbers[later] }
    }
}

// An order that was made smaller may have desks numbered above `wanted`, and those count too.
fn missing_numbers(wanted: Size, filled: [Int]) -> List<Int> {
  claim are_missing(result, wanted, filled)

  taken = Set.of(filled)
  var numbers = List<Int>()
  for number in 1..wanted + 1 {
    invariant numbers.size <= max(wanted - filled.size, 0)

    // Until there are enough, every number so far is in one list or the other. So there's no need
    // to look above `wanted`.
    invariant if filled.size + numbers.size < wanted {
      (every lower in 1..number { filled.has(lower) or numbers.has(lower) })
        and count_below(filled, number) + numbers.size >= number - 1
    }

    if filled.size + numbers.size < wanted and not taken.has(number) { numbers.push(number) }
  }

  numbers
}

spec fn count_below(numbers: [Int], limit: Int) -> Int { numbers.count(number => number < limit) }

spec fn saves(row: PieceRow, order: Id<Orders>, number: Int, position: Int, piece: Piece) -> Bool {
  row.item_id == piece.part.id
    and row.order_id == order
    and row.desk == number
    and row.position == position
    and row.way_in == piece.way_in
    and row.way_out == piece.way_out
}

// Each piece has its row, and there are no others.
spec fn saves_exactly(rows: [PieceRow], order: Id<Orders>, numbers: [Int], desks: [Chain]) -> Bool {
  desks.size <= numbers.size
    and rows.size == desks.sum(desk => desk.pieces.size)
    and every at, desk in desks {
      every position, piece in desk.pieces {
        any row in rows { saves(row, order, numbers[at], position, piece) }
      }
    }
}

fn rows_for(order_id: Id<Orders>, numbers: [Int], desks: [Chain]) -> List<PieceRow> {
  require desks.size <= numbers.size
  claim saves_exactly(result, order_id, numbers, desks)
  claim every row in result { row.order_id == order_id and numbers.has(row.desk) }

  // So two plans that want the same items can't deadlock.
  claim every at in 1..result.size { result[at - 1].item_id <= result[at].item_id }

  var rows = List<PieceRow>()
  for at, desk in desks {
    for position, piece in desk.pieces {
      rows.push(PieceRow {
        item_id: piece.part.id,
        order_id,
        desk: numbers[at],
        position,
        way_in: piece.way_in,
        way_out: piece.way_out,
      })
    }
  }

  rows.sort_by(each => each.item_id)
  rows
}
