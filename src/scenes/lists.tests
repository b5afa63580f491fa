// The server against plain lists, over a random series of changes. The lists use the real planner,
// which has its own model. What's compared here is all that lies between it and a reply.
import json
import random
import ../access
import ../chain { Chain }
import ../hardware { End, Part, Resolution }
import ../main
import ../model
import ../needs { Demand, Needs }
import ../plan
import ../samples
import ../wishlist
import ./api {
  ShownRepair, admin, ask_for_plan, ask_for_wishlist, cancel, correct_order, fail_desk, item_json,
  listed_items, mark, order_json, packing_list, pass_desk, place, record, refusal, repair_of, ship,
  take_apart,
}
import ./server { with_server }

with main

// Each desk is at its number less one. A number that has no desk is none.
data ListedOrder {
  id: Int,
  needs: Needs,
  wanted: Size,
  desks: List<Chain?>,
  passed: Set<Int> = Set(),  // positions in `desks`
  is_shipped: Bool = false,
}

fn ListedOrder.chains(self) -> List<Chain> { @desks.filter_map(desk => copy desk) }
fn ListedOrder.missing(self) -> Size { @wanted - @chains().size }

fn ListedOrder.falls_short_of(self, asked: Resolution) -> Bool {
  sizes = @chains().flat_map(desk => desk.pieces.map(piece => piece.part.resolution))
  model.shortfalls(sizes, asked).any(pixels => pixels > 0)
}

data Lists { parts: List<Part> = [], broken: Set<Int> = Set(), orders: List<ListedOrder> = [] }

fn Lists.is_on_a_desk(self, id: Int) -> Bool {
  packed = @orders.flat_map(order => order.chains())
  packed.any(desk => desk.pieces.any(piece => piece.part.id == id))
}

fn Lists.free(self) -> List<Part> {
  @parts.filter(part => not @is_on_a_desk(part.id) and not @broken.has(part.id))
}

fn Lists.donate(edit self, parts: [Part]) {
  for part in parts { @parts.push(Part { ..copy part, id: record(part) }) }
}

fn Lists.place(edit self, needs: Needs, desks: Size) {
  id = place(order_json(desks, "{needs.min_resolution}", needs.outlets))
  @orders.push(ListedOrder { id, needs, wanted: desks, desks: List.filled(desks, none) })
}

fn ListedOrder.correct(edit self, needs: Needs, wanted: Size) {
  reply = correct_order(@id, order_json(wanted, "{needs.min_resolution}", needs.outlets))
  if @is_shipped {
    expect refusal(reply) == (409, "shipped")
  } else if @chains().size > wanted {
    expect refusal(reply) == (409, "too_many_desks")
  } else if needs.outlets is some(most) and @chains().any(desk => desk.outlets() > most) {
    expect refusal(reply) == (409, "too_few_outlets")
  } else if @falls_short_of(needs.min_resolution) {
    expect refusal(reply) == (409, "resolution_too_high")
  } else {
    expect reply.status() == 200
    @needs = needs
    @wanted = wanted
    while @desks.size < wanted { @desks.push(none) }
  }
}

fn Lists.plan(edit self, at: Size) {
  free = @free()
  edit order = @orders[at]
  reply = ask_for_plan(order.id)
  if order.is_shipped {
    expect reply.status() == 409
    return
  }

  planned = plan.make(free, order.needs, order.missing())
  for desk in planned.desks {
    gap = order.desks.find_where(each => each is none) else panic("too many desks")
    order.desks[gap] = desk
  }

  expect reply.int_at("desks_added") == planned.desks.size
  expect reply.json_at("gave_up") == "{planned.gave_up}"
  expect reply.int_at("desks_missing") == order.missing()
}

fn ListedOrder.pass(edit self, gap: Size) {
  desk = @desks[gap] else return
  reply = pass_desk(@id, gap + 1, desk.pieces.map(piece => piece.part.id))
  expect reply.status() == if @is_shipped { 409 } else { 200 }
  @passed.add(gap)
}

// Sets the item's mark if it has none, and otherwise clears it.
fn Lists.mark(edit self, id: Int) {
  is_broken = not @broken.has(id)
  status = mark(id, is_broken).status()
  expect status == if @is_on_a_desk(id) { 409 } else { 200 }
  if status != 200 { return }
  if is_broken { @broken.add(id) } else { @broken.swap_remove(id) }
}

fn Lists.repair(edit self, edit rng: random.Rng, at: Size) {
  free = @free()
  edit order = @orders[at]
  gap = order.desks.find_last_where(desk => desk is not none) else return
  var had = (order.desks[gap] else panic("it's filled")).pieces.map(piece => piece.part)
  rng.shuffle(edit had)
  good = had.split_off(1 + rng.below(2))
  broken = had.map(part => part.id)
  if order.is_shipped {
    expect fail_desk(order.id, gap + 1, broken).status() == 409
    return
  }

  remade = plan.remake(good, free, order.needs)
  ids = remade.map(desk => desk.pieces.map(piece => piece.part.id))
  used = ids else []
  expect repair_of(order.id, broken, number: gap + 1) == ShownRepair {
    desk: ids,
    taken: free.map(part => part.id).filter(id => used.has(id)),
    returned: good.map(part => part.id).filter(id => not used.has(id)).sorted(),
  }

  order.desks[gap] = remade
  order.passed.swap_remove(gap)
  @broken.extend(broken)
}

type Action =
  | donate
  | correct
  | mark
  | place
  | correct_order
  | plan
  | pass
  | repair
  | take_apart
  | ship
  | cancel

// Planning is drawn most often, since the other actions mostly matter once there are desks.
const actions: [Action] = [
  :donate,
  :correct,
  :mark,
  :place,
  :correct_order,
  :correct_order,
  :plan,
  :plan,
  :plan,
  :plan,
  :pass,
  :pass,
  :repair,
  :repair,
  :take_apart,
  :take_apart,
  :ship,
  :cancel,
]

fn Lists.act(edit self, edit rng: random.Rng) {
  action = if @orders.is_empty() { Action.place } else { actions[rng.below(actions.size)] }
  at = rng.below(max(@orders.size, 1))
  match action {
    :donate => @donate(samples.random_parts(edit rng, computers: 1, screens: 1, adapters: 1))
    :correct => {
      which = rng.below(@parts.size)
      id = @parts[which].id
      corrected = Part { ..samples.random_parts(edit rng, 0, 0, adapters: 1)[0], id }
      is_in_bin = not @is_on_a_desk(id)
      expect admin().put("/items/{id}", item_json(corrected)).status()
        == if is_in_bin { 200 } else { 409 }
      if is_in_bin { @parts[which] = corrected }
    }
    :mark => @mark(@parts[rng.below(@parts.size)].id)
    :place => @place(samples.random_needs(edit rng), 1 + rng.below(4))
    :correct_order => @orders[at].correct(samples.random_needs(edit rng), 1 + rng.below(4))
    :plan => @plan(at)
    :pass => for gap in 0..@orders[at].desks.size {
      if rng.below(4) > 0 { @orders[at].pass(gap) }
    }
    :repair => @repair(edit rng, at)
    :take_apart => {
      edit order = @orders[at]
      gap = rng.below(order.desks.size)
      status = take_apart(order.id, gap + 1).status()
      expect status
        == if order.is_shipped { 409 } else if order.desks[gap] is none { 404 } else { 204 }
      if status == 204 {
        order.desks[gap] = none
        order.passed.swap_remove(gap)
      }
    }
    :ship => {
      edit order = @orders[at]
      planned = order.desks.count(desk => desk is not none)
      can_ship = not order.is_shipped and planned > 0 and order.passed.size == planned
      expect ship(order.id).status() == if can_ship { 200 } else { 409 }
      if can_ship { order.is_shipped = true }
    }
    :cancel => {
      is_shipped = @orders[at].is_shipped
      expect cancel(@orders[at].id).status() == if is_shipped { 409 } else { 204 }
      if not is_shipped { _ = @orders.remove(at) }
    }
  }
}

data ShownPiece is json.Json {
  item_id: Int,
  resolution: Text,
  is_one_way: Bool,
  joins_previous_by: Text?,
  joins_next_by: Text?,
}

data ShownDesk is json.Json {
  number: Int,
  resolution: Text,
  outlets: Int,
  passed_by: Int?,
  pieces: List<ShownPiece>,
}

fn name_of(end: End?) -> Text? { end.map(each => "{each.connector.name} {each.gender.name}") }

// A computer or a screen has one joint, so it can't be turned around.
fn goes_dark_if_turned(piece: chain.Piece) -> Bool {
  (piece.end_in(), piece.end_out()) is (some(near), some(far))
    and not (far.can_receive() and near.can_send())
}

fn ListedOrder.shown_desks(self) -> List<ShownDesk> {
  var shown = List<ShownDesk>()
  for at, slot in @desks {
    desk = slot else continue
    pieces = desk.pieces.map(piece => ShownPiece {
      item_id: piece.part.id,
      resolution: "{piece.part.resolution}",
      is_one_way: goes_dark_if_turned(piece),
      joins_previous_by: name_of(piece.end_in()),
      joins_next_by: name_of(piece.end_out()),
    })

    shown.push(ShownDesk {
      number: at + 1,
      resolution: "{desk.resolution()}",
      outlets: desk.outlets(),
      passed_by: if @passed.has(at) { access.admin_id } else { none },
      pieces,
    })
  }

  shown
}

fn Lists.compare_with_server(self) {
  for order in @orders {
    (list, desks) = (packing_list(order.id), order.shown_desks())
    expect json.decode<List<ShownDesk>>(list.json_at("desks")) == desks
    expect list.int_at("order.desks_planned") == desks.size
    expect list.int_at("order.desks_passed") == order.passed.size
    expect list.int_at("order.desks_wanted") == order.wanted
    expect list.text_at("order.min_resolution") == "{order.needs.min_resolution}"
    expect not order.falls_short_of(order.needs.min_resolution)
    expect list.json_at("order.outlets_per_desk") == json.encode(order.needs.outlets)
  }

  expect listed_items("is_free=true") == @free().map(part => part.id)
  waiting = @orders
    .filter(order => not order.is_shipped)
    .map(order => Demand { needs: order.needs, desks: order.missing() })

  shortage = wishlist.Shortage.of(@free(), waiting)
  expect ask_for_wishlist().body
    == json.encode(shortage.wishlist(shortage.candidates.map(each => shortage.try_out(each))))
}

test "packing lists are the desks that were planned, and the wishlist is for what's left" (
  seed: u64,
) {
  set_time_limit(5m)
  with_server(() => {
    var rng = random.new(seed), lists = Lists {}
    lists.donate(samples.random_parts(edit rng, computers: 6, screens: 6, adapters: 5))
    for _ in 0..2 {
      lists.place(samples.random_needs(edit rng), 1 + rng.below(4))
    }

    for _ in 0..21 {
      lists.act(edit rng)
      lists.compare_with_server()
    }
  })
}
