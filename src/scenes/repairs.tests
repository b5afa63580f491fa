// POST /orders/:id/desks/:number/fail.
import json
import ../hardware { Part }
import ../main
import ../samples { cable, computer, converter, powered, rated, screen, sxga, vga_set }
import ./api {
  ShownRepair, add_account, admin, ask_for_wishlist, fail_desk, ids_at, listed_items, mark,
  order_json, packed_items, packing_list, pass_desk, pass_every_desk, place, plan_desk_of,
  plan_order, progress, record, record_all, record_vga_sets, refusal, repair_of, ship, take_apart,
}
import ./server { race, race_all, with_server }

with main

test "a dead cable is replaced and never planned again, until its mark is cleared" {
  with_server(() => {
    id = plan_desk_of([computer([:vga]), screen([:vga]), cable(:vga, :vga), cable(:vga, :vga)])
    expect packed_items(id) == [1, 3, 2]
    expect repair_of(id, [3]) == ShownRepair { desk: [1, 4, 2], taken: [4] }
    expect listed_items("is_broken=true") == [3] and listed_items("is_free=true").is_empty()
    expect refusal(fail_desk(id, 1, [3])) == (409, "wrong_items")

    expect take_apart(id, 1).status() == 204
    expect plan_order(id) == 1 and packed_items(id) == [1, 4, 2]
    expect repair_of(id, [4]) == ShownRepair { desk: none, returned: [1, 2] }

    list = ask_for_wishlist()
    expect list.int_at("desks_missing") == 1 and list.int_at("wishes.0.quantity") == 1
    expect list.json_at("wishes.0.ends") == json.encode(cable(:vga, :vga).ends)
    expect mark(3, false).status() == 200 and plan_order(id) == 1 and packed_items(id) == [1, 3, 2]
  })
}

fn converted_desk() -> List<Part> {
  [computer([:hdmi]), converter(:hdmi, :vga), cable(:vga, :vga), screen([:vga])]
}

test "a repair keeps the desk's computer for as long as it can be connected" {
  with_server(() => {
    id = plan_desk_of(converted_desk())
    (tower, spare) = (record(computer([:vga])), record(converter(:hdmi, :vga)))
    expect repair_of(id, [2]) == ShownRepair { desk: [1, spare, 3, 4], taken: [spare] }
    expect repair_of(id, [spare])
      == ShownRepair { desk: [tower, 3, 4], taken: [tower], returned: [1] }
  })
}

test "a repair takes the fewest items from the bin, even if that makes a longer chain" {
  with_server(() => {
    id = plan_desk_of(converted_desk())
    (hdmi, monitor) = (record(cable(:hdmi, :hdmi)), record(screen([:hdmi])))
    spare = record(cable(:vga, :vga))
    expect repair_of(id, [3]) == ShownRepair { desk: [1, 2, spare, 4], taken: [spare] }
    expect repair_of(id, [spare])
      == ShownRepair { desk: [1, hdmi, monitor], taken: [hdmi, monitor], returned: [2, 4] }
  })
}

test "a dead computer is replaced by the hardest of those that take the fewest items" {
  with_server(() => {
    id = plan_desk_of(vga_set())
    record_all([
      computer([:vga, :hdmi]),
      computer([:vga]),
      computer([:displayport]),
      cable(:hdmi, :hdmi),
      screen([:hdmi]),
      converter(:displayport, :dvi_d),
      cable(:dvi_d, :dvi_d),
      screen([:dvi_d]),
    ])

    if each(true, false) {
      expect repair_of(id, [1]) == ShownRepair { desk: [5, 2, 3], taken: [5] }
    } else {
      expect repair_of(id, [1, 2, 3]) == ShownRepair { desk: [4, 7, 8], taken: [4, 7, 8] }
    }
  })
}

test "a repair keeps to the order's resolution and outlets, and leaves other desks alone" {
  with_server(() => {
    record_vga_sets(2)
    outlets = each<Int?>(2, none)
    id = place(order_json(2, "1366x768", outlets))
    expect plan_order(id) == 2
    other = pass_desk(id, 2, [4, 5, 6]).body
    record_all([
      rated(screen([:vga]), sxga),
      powered(converter(:vga, :hdmi)),
      cable(:hdmi, :hdmi),
      screen([:hdmi]),
    ])

    expect repair_of(id, [3])
      == if outlets is none {
        ShownRepair { desk: [1, 8, 9, 10], taken: [8, 9, 10], returned: [2] }
      } else {
        ShownRepair { desk: none, returned: [1, 2] }
      }

    desks = if outlets is none { 2 } else { 1 }
    expect progress(id) == (desks, 1) and packing_list(id).json_at("desks.{desks - 1}") == other
  })
}

test "a repaired desk has to pass again, with its new items" {
  with_server(() => {
    id = plan_desk_of(vga_set() + [cable(:vga, :vga)])
    expect pass_desk(id, 1, [1, 2, 3]).status() == 200 and progress(id) == (1, 1)
    expect fail_desk(id, 1, [2]).json_at("desk") == packing_list(id).json_at("desks.0")
    expect progress(id) == (1, 0) and refusal(ship(id)) == (409, "untested")
    expect refusal(pass_desk(id, 1, [1, 2, 3])) == (409, "wrong_items")
    expect refusal(pass_desk(id, 1, [1, 4])) == (409, "wrong_items")

    expect pass_desk(id, 1, [1, 4, 3]).status() == 200 and ship(id).status() == 200
    expect refusal(fail_desk(id, 1, [4])) == (409, "shipped") and packed_items(id) == [1, 4, 3]
  })
}

test "a refused failure changes nothing" {
  with_server(() => {
    id = plan_desk_of(vga_set() + [cable(:vga, :vga)])
    (val, passed) = (add_account("val", :volunteer), pass_desk(id, 1, [1, 2, 3]))
    expect fail_desk(id, 1, [2], by: val).status() == 403 and mark(2, true, by: val).status() == 409
    expect refusal(fail_desk(id, 1, [2, 4])) == (409, "wrong_items")
    expect fail_desk(id, 1, []).status() == 400 and fail_desk(id, 1, [2, 2]).status() == 400
    expect fail_desk(id, 9, [2]).status() == 404 and fail_desk(id + 1, 1, [2]).status() == 404
    expect listed_items("is_broken=true").is_empty()
    expect packing_list(id).json_at("desks.0") == passed.body
  })
}

// ## Races and faults

test "of two desks that fail at once, one gets the only spare, and the other is taken apart" {
  with_server(() => {
    record_vga_sets(2)
    first = place(order_json(each(1, 2)))
    desks = if plan_order(first) == 2 {
      [(first, 1), (first, 2)]
    } else {
      [(first, 1), (plan_desk_of([]), 1)]
    }

    spare = record(cable(:vga, :vga))
    repairs = race_all(2, at => repair_of(desks[at].0, [2 + 3 * at], number: desks[at].1))

    winner = if repairs[0].desk is none { 1 } else { 0 }
    (kept, lost) = (3 * winner, 3 * (1 - winner))
    expect repairs[winner] == ShownRepair { desk: [kept + 1, spare, kept + 3], taken: [spare] }
    expect repairs[1 - winner] == ShownRepair { desk: none, returned: [lost + 1, lost + 3] }
    expect listed_items("is_broken=true") == [2, 5]
    expect listed_items("is_free=true") == [lost + 1, lost + 3]
  })
}

test "a desk that's passed, failed and shipped at once only leaves with the items that passed" {
  with_server(() => {
    id = plan_desk_of(vga_set() + [cable(:vga, :vga)])
    if each(true, false) { pass_every_desk(id) }
    answers = race_all(3, at => match at {
      0 => pass_desk(id, 1, [1, 2, 3]).status()
      1 => fail_desk(id, 1, [2]).status()
      else => ship(id).status()
    })

    outcome =
      (answers[1], answers[2], packed_items(id), progress(id), listed_items("is_broken=true"))
    expect answers[0] is 200 | 409
    expect outcome == (409, 200, [1, 2, 3], (1, 1), [])
      or outcome == (200, 409, [1, 4, 3], (1, 0), [2])
  })
}

test "a spare that's marked during a repair is either packed or broken, and never both" {
  with_server(() => {
    id = plan_desk_of(vga_set() + [cable(:vga, :vga)])
    answers = race(() => fail_desk(id, 1, [2]).status(), () => mark(4, true).status())

    outcome = (answers, packed_items(id), listed_items("is_broken=true"))
    expect outcome == ([200, 409], [1, 4, 3], [2]) or outcome == ([200, 200], [], [2, 4])
  })
}

test "whatever fails, a repair is saved whole or not at all, and a retry gets its answer" {
  set_time_limit(5m)
  with_server(() => {
    id = plan_desk_of(vga_set() + [cable(:vga, :vga)])
    pass_every_desk(id)
    client = admin().with_header("idempotency-key", "k")
    _ = simulate(() => fail_desk(id, 1, [2], by: client))
    outcome = (packed_items(id), progress(id), listed_items("is_broken=true"))
    expect outcome == ([1, 2, 3], (1, 1), []) or outcome == ([1, 4, 3], (1, 0), [2])
    expect ids_at(fail_desk(id, 1, [2], by: client), "take_from_bin") == [4]
    expect packed_items(id) == [1, 4, 3]
  })
}
