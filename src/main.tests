// These tests run the real server beside an empty database, on a simulated network and clock.
import json
import random
import server/scenarios { anonymous, wait }
import ./hardware { Part, Resolution }
import ./model
import ./samples { cable, computer, converter, powered, rated, screen, sxga, vga_set, xga }
import ./scenes/api {
  ShownRepair, add_account, admin, ask_for_plan, ask_for_wishlist, cancel, correct_order,
  desk_numbers, fail_desk, ids_at, listed_items, mark, order_json, packed_items, packing_list,
  pass_desk, pass_every_desk, piece_fields, place, plan_desk_of, plan_order, progress, record,
  record_all, record_vga_sets, refusal, renamed, repair_of, ship, take_apart,
}
import ./scenes/rows { piece_row, run_sql }
import ./scenes/server { race, race_all, with_server }

with main

test "a desk passes once, with exactly its items in any order" {
  with_server(() => {
    record_vga_sets(3)
    (id, ann) = (place(order_json(2)), add_account("ann", :technician))
    _ = plan_order(id)
    for items in [[1, 2], [1, 2, 3, 7], [1, 2, 6], [4, 5, 6], [1, 2, 99]] {
      expect refusal(pass_desk(id, 1, items)) == (409, "wrong_items")
    }

    expect pass_desk(id, 1, []).status() == 400 and pass_desk(id, 1, [1, 2, 3, 3]).status() == 400
    expect pass_desk(id, 9, [1, 2, 3]).status() == 404
    expect pass_desk(id + 1, 1, [1, 2, 3]).status() == 404
    expect pass_desk(id, 1, [1, 2, 3], by: add_account("val", :volunteer)).status() == 403
    expect packing_list(id).json_at("desks.0.passed_by") == "null"

    passed = pass_desk(id, 1, [3, 2, 1], by: ann)
    expect passed.int_at("passed_by") == 2 and passed.text_at("passed_at").starts_with("2027-03-01")
    wait(1h)
    expect pass_desk(id, 1, [1, 2, 3]).body == passed.body
    expect refusal(pass_desk(id, 1, [1, 2])) == (409, "wrong_items")
    expect packing_list(id).json_at("desks.0") == passed.body
    expect packing_list(id).json_at("desks.1.passed_at") == "null"
  })
}

test "a desk that's taken apart loses its pass, even if the same items come back" {
  with_server(() => {
    record_vga_sets(1)
    id = place(order_json(1))
    expect plan_order(id) == 1 and pass_desk(id, 1, [1, 2, 3]).status() == 200
    expect take_apart(id, 1).status() == 204
    expect plan_order(id) == 1 and packed_items(id) == [1, 2, 3]
    expect packing_list(id).json_at("desks.0.passed_by") == "null"

    expect pass_desk(id, 1, [1, 2, 3]).status() == 200
    expect cancel(id).status() == 204
    expect listed_items("is_free=true") == [1, 2, 3]
  })
}

test "two technicians who pass a desk at once are told the same" {
  with_server(() => {
    record_vga_sets(1)
    (id, people) = (place(order_json(1)), [admin(), add_account("ann", :technician)])
    _ = plan_order(id)
    shown = race_all(2, at => pass_desk(id, 1, [1, 2, 3], by: people[at]).body)
    expect shown.all(desk => desk == packing_list(id).json_at("desks.0"))
  })
}

test "a dead cable is replaced and never planned again, until its mark is cleared" {
  with_server(() => {
    id = plan_desk_of([computer([:vga]), screen([:vga]), cable(:vga, :vga), cable(:vga, :vga)])
    expect packed_items(id) == [1, 3, 2]
    expect repair_of(id, [3]) == ShownRepair { desk: [1, 4, 2], taken: [4] }
    expect listed_items("is_broken=true") == [3] and listed_items("is_free=true").is_empty()
    expect refusal(fail_desk(id, 1, [3])) == (409, "wrong_items")

    expect take_apart(id, 1).status() == 204
    expect plan_order(id) == 1 and packed_items(id) == [1, 4, 2]
    expect repair_of(id, [4]) == ShownRepair { desk: none, returned: [1, 2] }

    list = ask_for_wishlist()
    expect list.int_at("desks_missing") == 1 and list.int_at("wishes.0.quantity") == 1
    expect list.json_at("wishes.0.ends") == json.encode(cable(:vga, :vga).ends)
    expect mark(3, false).status() == 200 and plan_order(id) == 1 and packed_items(id) == [1, 3, 2]
  })
}

fn converted_desk() -> List<Part> {
  [computer([:hdmi]), converter(:hdmi, :vga), cable(:vga, :vga), screen([:vga])]
}

test "a repair keeps the desk's computer for as long as it can be connected" {
  with_server(() => {
    id = plan_desk_of(converted_desk())
    (tower, spare) = (record(computer([:vga])), record(converter(:hdmi, :vga)))
    expect repair_of(id, [2]) == ShownRepair { desk: [1, spare, 3, 4], taken: [spare] }
    expect repair_of(id, [spare])
      == ShownRepair { desk: [tower, 3, 4], taken: [tower], returned: [1] }
  })
}

test "a repair takes the fewest items from the bin, even if that makes a longer chain" {
  with_server(() => {
    id = plan_desk_of(converted_desk())
    (hdmi, monitor) = (record(cable(:hdmi, :hdmi)), record(screen([:hdmi])))
    spare = record(cable(:vga, :vga))
    expect repair_of(id, [3]) == ShownRepair { desk: [1, 2, spare, 4], taken: [spare] }
    expect repair_of(id, [spare])
      == ShownRepair { desk: [1, hdmi, monitor], taken: [hdmi, monitor], returned: [2, 4] }
  })
}

test "a dead computer is replaced by the hardest of those that take the fewest items" {
  with_server(() => {
    id = plan_desk_of(vga_set())
    record_all([
      computer([:vga, :hdmi]),
      computer([:vga]),
      computer([:displayport]),
      cable(:hdmi, :hdmi),
      screen([:hdmi]),
      converter(:displayport, :dvi_d),
      cable(:dvi_d, :dvi_d),
      screen([:dvi_d]),
    ])

    if each(true, false) {
      expect repair_of(id, [1]) == ShownRepair { desk: [5, 2, 3], taken: [5] }
    } else {
      expect repair_of(id, [1, 2, 3]) == ShownRepair { desk: [4, 7, 8], taken: [4, 7, 8] }
    }
  })
}

test "a repair keeps to the order's resolution and outlets, and leaves other desks alone" {
  with_server(() => {
    record_vga_sets(2)
    outlets = each<Int?>(2, none)
    id = place(order_json(2, "1366x768", outlets))
    expect plan_order(id) == 2
    other = pass_desk(id, 2, [4, 5, 6]).body
    record_all([
      rated(screen([:vga]), sxga),
      powered(converter(:vga, :hdmi)),
      cable(:hdmi, :hdmi),
      screen([:hdmi]),
    ])

    expect repair_of(id, [3])
      == if outlets is none {
        ShownRepair { desk: [1, 8, 9, 10], taken: [8, 9, 10], returned: [2] }
      } else {
        ShownRepair { desk: none, returned: [1, 2] }
      }

    desks = if outlets is none { 2 } else { 1 }
    expect progress(id) == (desks, 1) and packing_list(id).json_at("desks.{desks - 1}") == other
  })
}

test "a repaired desk has to pass again, with its new items" {
  with_server(() => {
    id = plan_desk_of(vga_set() + [cable(:vga, :vga)])
    expect pass_desk(id, 1, [1, 2, 3]).status() == 200 and progress(id) == (1, 1)
    expect fail_desk(id, 1, [2]).json_at("desk") == packing_list(id).json_at("desks.0")
    expect progress(id) == (1, 0) and refusal(ship(id)) == (409, "untested")
    expect refusal(pass_desk(id, 1, [1, 2, 3])) == (409, "wrong_items")
    expect refusal(pass_desk(id, 1, [1, 4])) == (409, "wrong_items")

    expect pass_desk(id, 1, [1, 4, 3]).status() == 200 and ship(id).status() == 200
    expect refusal(fail_desk(id, 1, [4])) == (409, "shipped") and packed_items(id) == [1, 4, 3]
  })
}

test "a refused failure changes nothing" {
  with_server(() => {
    id = plan_desk_of(vga_set() + [cable(:vga, :vga)])
    (val, passed) = (add_account("val", :volunteer), pass_desk(id, 1, [1, 2, 3]))
    expect fail_desk(id, 1, [2], by: val).status() == 403 and mark(2, true, by: val).status() == 409
    expect refusal(fail_desk(id, 1, [2, 4])) == (409, "wrong_items")
    expect fail_desk(id, 1, []).status() == 400 and fail_desk(id, 1, [2, 2]).status() == 400
    expect fail_desk(id, 9, [2]).status() == 404 and fail_desk(id + 1, 1, [2]).status() == 404
    expect listed_items("is_broken=true").is_empty()
    expect packing_list(id).json_at("desks.0") == passed.body
  })
}

test "of two desks that fail at once, one gets the only spare, and the other is taken apart" {
  with_server(() => {
    record_vga_sets(2)
    first = place(order_json(each(1, 2)))
    desks = if plan_order(first) == 2 {
      [(first, 1), (first, 2)]
    } else {
      [(first, 1), (plan_desk_of([]), 1)]
    }

    spare = record(cable(:vga, :vga))
    repairs = race_all(2, at => repair_of(desks[at].0, [2 + 3 * at], number: desks[at].1))

    winner = if repairs[0].desk is none { 1 } else { 0 }
    (kept, lost) = (3 * winner, 3 * (1 - winner))
    expect repairs[winner] == ShownRepair { desk: [kept + 1, spare, kept + 3], taken: [spare] }
    expect repairs[1 - winner] == ShownRepair { desk: none, returned: [lost + 1, lost + 3] }
    expect listed_items("is_broken=true") == [2, 5]
    expect listed_items("is_free=true") == [lost + 1, lost + 3]
  })
}

test "a desk that's passed, failed and shipped at once only leaves with the items that passed" {
  with_server(() => {
    id = plan_desk_of(vga_set() + [cable(:vga, :vga)])
    if each(true, false) { pass_every_desk(id) }
    answers = race_all(3, at => match at {
      0 => pass_desk(id, 1, [1, 2, 3]).status()
      1 => fail_desk(id, 1, [2]).status()
      else => ship(id).status()
    })

    outcome =
      (answers[1], answers[2], packed_items(id), progress(id), listed_items("is_broken=true"))
    expect answers[0] is 200 | 409
    expect outcome == (409, 200, [1, 2, 3], (1, 1), [])
      or outcome == (200, 409, [1, 4, 3], (1, 0), [2])
  })
}

test "a spare that's marked during a repair is either packed or broken, and never both" {
  with_server(() => {
    id = plan_desk_of(vga_set() + [cable(:vga, :vga)])
    answers = race(() => fail_desk(id, 1, [2]).status(), () => mark(4, true).status())

    outcome = (answers, packed_items(id), listed_items("is_broken=true"))
    expect outcome == ([200, 409], [1, 4, 3], [2]) or outcome == ([200, 200], [], [2, 4])
  })
}

test "whatever fails, a repair is saved whole or not at all, and a retry gets its answer" {
  set_time_limit(5m)
  with_server(() => {
    id = plan_desk_of(vga_set() + [cable(:vga, :vga)])
    pass_every_desk(id)
    client = admin().with_header("idempotency-key", "k")
    _ = simulate(() => fail_desk(id, 1, [2], by: client))
    outcome = (packed_items(id), progress(id), listed_items("is_broken=true"))
    expect outcome == ([1, 2, 3], (1, 1), []) or outcome == ([1, 4, 3], (1, 0), [2])
    expect ids_at(fail_desk(id, 1, [2], by: client), "take_from_bin") == [4]
    expect packed_items(id) == [1, 4, 3]
  })
}

test "a school's name is corrected, and its desks keep their items and passes" {
  with_server(() => {
    record_vga_sets(2)
    id = place(order_json(2).replace("Primary", "Primray"))
    expect plan_order(id) == 2 and pass_desk(id, 1, [1, 2, 3]).status() == 200
    (desks, tom) = (packing_list(id).json_at("desks"), add_account("tom", :technician))

    reply = correct_order(id, order_json(2), by: tom)
    expect reply.status() == 200 and reply.body == admin().get("/orders/{id}").body
    expect reply.int_at("id") == id and reply.text_at("school") == "Gulu Primary"
    expect progress(id) == (2, 1) and packing_list(id).json_at("desks") == desks
    expect correct_order(id, order_json(2), by: tom).body == reply.body
    expect packing_list(id).json_at("desks") == desks
  })
}

test "an order that grows gets its new desk from the next plan, and that has to pass too" {
  with_server(() => {
    record_vga_sets(3)
    id = place(order_json(2))
    _ = plan_order(id)
    pass_every_desk(id)
    expect correct_order(id, order_json(3)).int_at("desks_wanted") == 3
    expect progress(id) == (2, 2) and listed_items("is_free=true") == [7, 8, 9]

    expect plan_order(id) == 1 and desk_numbers(id) == [1, 2, 3]
    expect refusal(ship(id)) == (409, "untested")
    expect pass_desk(id, 3, [7, 8, 9]).status() == 200 and ship(id).status() == 200
  })
}

test "an order that shrinks waits for fewer desks" {
  with_server(() => {
    record_vga_sets(1)
    id = place(order_json(5))
    expect plan_order(id) == 1 and ask_for_wishlist().int_at("desks_missing") == 4
    expect correct_order(id, order_json(3)).status() == 200
    expect ask_for_wishlist().int_at("desks_missing") == 2
    expect ask_for_plan(id).body == `{"desks_added":0,"desks_missing":2,"gave_up":false}`
  })
}

test "an order can shrink to the desks that it has, whatever their numbers, but no further" {
  with_server(() => {
    record_vga_sets(3)
    id = place(order_json(3))
    _ = plan_order(id)
    pass_every_desk(id)
    before = packing_list(id).body
    expect refusal(correct_order(id, renamed(order_json(2)))) == (409, "too_many_desks")
    expect packing_list(id).body == before

    expect take_apart(id, 2).status() == 204
    expect correct_order(id, order_json(2)).status() == 200 and progress(id) == (2, 2)
    expect ask_for_wishlist().body == `{"desks_missing":0,"is_complete":true,"wishes":[]}`
    expect ask_for_plan(id).body == `{"desks_added":0,"desks_missing":0,"gave_up":false}`

    expect repair_of(id, [8], number: 3) == ShownRepair { desk: [7, 5, 9], taken: [5] }
    expect desk_numbers(id) == [1, 3] and pass_desk(id, 3, [7, 5, 9]).status() == 200
    expect ship(id).status() == 200
  })
}

// Its desk needs three outlets.
fn record_powered_set() {
  record_all([
    computer([:vga]),
    powered(converter(:vga, :hdmi)),
    cable(:hdmi, :hdmi),
    screen([:hdmi]),
  ])
}

test "a correction that leaves out the outlets lifts the limit" {
  with_server(() => {
    record_powered_set()
    id = place(order_json(1, outlets: 2))
    expect plan_order(id) == 0

    body = `{"school":"Gulu Primary","desks_wanted":1,"min_resolution":"1024x768"}`
    expect correct_order(id, body).json_at("outlets_per_desk") == "null"
    expect plan_order(id) == 1 and packing_list(id).int_at("desks.0.outlets") == 3
  })
}

test "a correction can't leave any of its order's desks with too few outlets" {
  with_server(() => {
    record_vga_sets(1)
    (id, other) = (place(order_json(2)), place(order_json(1)))
    _ = plan_order(id)
    record_powered_set()
    expect plan_order(id) == 1
    pass_every_desk(id)

    before = packing_list(id).body
    for outlets in 0..=2 {
      body = renamed(order_json(2, outlets: outlets))
      expect refusal(correct_order(id, body)) == (409, "too_few_outlets")
    }

    expect refusal(correct_order(id, order_json(1, outlets: 2))) == (409, "too_many_desks")
    expect correct_order(other, order_json(1, outlets: 0)).status() == 200
    expect packing_list(id).body == before

    expect correct_order(id, order_json(2, outlets: 3)).int_at("outlets_per_desk") == 3
    expect take_apart(id, 2).status() == 204
    expect correct_order(id, order_json(2, outlets: 2)).status() == 200
    expect plan_order(id) == 0 and progress(id) == (1, 1)
  })
}

test "a repair may use a weaker screen once the order asks for less" {
  with_server(() => {
    record_vga_sets(1)
    id = place(order_json(1, "1920x1080"))
    expect plan_order(id) == 1
    square = record(rated(screen([:vga]), sxga))
    expect correct_order(id, order_json(1, "1280x1024")).status() == 200
    expect repair_of(id, [3]) == ShownRepair { desk: [1, 2, square], taken: [square] }
    expect packing_list(id).text_at("desks.0.resolution") == "1280x1024"
  })
}

test "a correction can't ask for more width or height than a piece on its desks has" {
  with_server(() => {
    id = plan_desk_of([
      computer([:vga]),
      rated(cable(:vga, :vga), Resolution { width: 1440, height: 900 }),
      rated(screen([:vga]), sxga),
    ])

    pass_every_desk(id)
    before = packing_list(id).body
    for asked in ["1440x900", "1280x1024"] {
      expect refusal(correct_order(id, renamed(order_json(1, asked))))
        == (409, "resolution_too_high")
    }

    expect refusal(correct_order(id, order_json(1, "1440x900", 1))) == (409, "too_few_outlets")
    expect packing_list(id).body == before
    expect piece_fields(id, "resolution") == [`"1920x1080"`, `"1440x900"`, `"1280x1024"`]
    expect packing_list(id).text_at("desks.0.resolution") == "1440x900"

    expect correct_order(id, order_json(1, "1280x900")).status() == 200 and progress(id) == (1, 1)
    expect take_apart(id, 1).status() == 204
    expect correct_order(id, order_json(1, "1920x1080")).status() == 200
  })
}

// Their numbers of digits differ, so they don't sort as text.
fn random_resolution(edit rng: random.Rng) -> Resolution {
  sides: List<hardware.Pixels> = [999, 1000, 1001, 10_000]
  Resolution { width: sides[rng.below(sides.size)], height: sides[rng.below(sides.size)] }
}

test "a route or a statement can set any resolution, unless a piece would fall further short" (
  seed: u64,
) {
  set_time_limit(5m)
  with_server(() => {
    var rng = random.new(seed), asked = random_resolution(edit rng)
    (id, other) = (place(order_json(2, "{asked}")), place(order_json(1)))

    // These go straight on desks, so they may be short from the start.
    sizes = List.filled_by(3, _ => random_resolution(edit rng))
    for at, size in sizes {
      item = record(rated(cable(:vga, :vga), size))
      order = if at == 2 { other } else { id }
      run_sql(piece_row(item, order, desk: at + 1))
    }

    for _ in 0..12 {
      next = random_resolution(edit rng)
      (was, would_be) = (model.shortfalls(sizes[..2], asked), model.shortfalls(sizes[..2], next))
      does_harm = List.filled_by(was.size, at => would_be[at] > was[at]).has(true)
      if rng.below(2) == 0 {
        expect correct_order(id, order_json(2, "{next}")).status()
          == if does_harm { 409 } else { 200 }
      } else {
        run_sql("update school_order set min_resolution = {next} where id = {id}") catch _ {}
      }

      if not does_harm { asked = next }
      expect admin().get("/orders/{id}").text_at("min_resolution") == "{asked}"
    }
  })
}

test "a plan or a repair never uses a screen that a correction rules out at the same time" {
  with_server(() => {
    id = plan_desk_of(vga_set())
    _ = record(rated(screen([:vga]), xga))
    is_repair = each(true, false)
    if not is_repair {
      expect take_apart(id, 1).status() == 204
      expect admin().delete("/items/3").status() == 204
    }

    answers = race(
      () => (if is_repair { fail_desk(id, 1, [3]) } else { ask_for_plan(id) }).status(),
      () => correct_order(id, order_json(1, "1920x1080")).status(),
    )

    outcome = (answers, packed_items(id), admin().get("/orders/{id}").text_at("min_resolution"))
    expect outcome == ([200, 409], [1, 2, 4], "1024x768")
      or outcome == ([200, 200], [], "1920x1080")
  })
}

test "a corrected order keeps its place among those that are waiting" {
  with_server(() => {
    record_all([computer([:hdmi]), cable(:vga, :vga), screen([:vga])])
    (older, newer) = (place(order_json(1)), place(order_json(1, "1366x768")))
    (first, untouched) = (ask_for_wishlist(), admin().get("/orders/{newer}").body)
    expect first.int_at("wishes.0.quantity") == 1
    expect first.text_at("wishes.0.resolution") == "1024x768"

    expect correct_order(older, order_json(1, "1280x1024")).status() == 200
    second = ask_for_wishlist()
    expect second.int_at("wishes.0.quantity") == 1
    expect second.text_at("wishes.0.resolution") == "1280x1024"
    expect admin().get("/orders").json_at("items.1") == untouched
  })
}

test "a refused correction changes nothing, and a shipped order refuses every one" {
  with_server(() => {
    id = plan_desk_of(vga_set())
    pass_every_desk(id)
    (before, new_name) = (packing_list(id).body, renamed(order_json(1)))
    expect correct_order(id, new_name, by: add_account("val", :volunteer)).status() == 403
    expect correct_order(id, new_name, by: anonymous()).status() == 401
    expect correct_order(999, new_name).status() == 404
    for body in [
      renamed(order_json(0)),
      renamed(order_json(1001)),
      renamed(order_json(1, "HD")),
      renamed(order_json(1, outlets: 101)),
      `{"desks_wanted":2,"min_resolution":"1024x768"}`,
    ] {
      expect correct_order(id, body).status() == 400 and correct_order(999, body).status() == 400
    }

    expect packing_list(id).body == before

    shipped = ship(id).body
    for body in [new_name, order_json(1), order_json(1, outlets: 0)] {
      expect refusal(correct_order(id, body)) == (409, "shipped")
    }

    expect admin().get("/orders/{id}").body == shipped
  })
}

test "an order that's corrected during planning gets no more desks or outlets than it ends up with" {
  with_server(() => {
    record_powered_set()
    record_powered_set()
    id = place(order_json(2))
    (body, desks) = each((order_json(1), 1), (order_json(2, outlets: 2), 0))
    answers = race(() => plan_order(id), () => correct_order(id, body).status())

    expect answers == [2, 409] or answers == [desks, 200]
    expect progress(id) == (answers[0], 0)
  })
}

test "a repair never needs an outlet that a correction takes away at the same time" {
  with_server(() => {
    id = plan_desk_of(vga_set())
    record_all([powered(converter(:vga, :hdmi)), cable(:hdmi, :hdmi), screen([:hdmi])])

    answers = race(
      () => fail_desk(id, 1, [3]).status(),
      () => correct_order(id, order_json(1, outlets: 2)).status(),
    )

    outcome = (answers, packed_items(id), admin().get("/orders/{id}").json_at("outlets_per_desk"))
    expect outcome == ([200, 409], [1, 4, 5, 6], "null") or outcome == ([200, 200], [], "2")
  })
}

test "an order that's corrected while it's shipped stays as it was when it left" {
  with_server(() => {
    id = plan_desk_of(vga_set())
    pass_every_desk(id)
    replies = race(() => ship(id), () => correct_order(id, renamed(order_json(2))))

    expect replies[0].body == admin().get("/orders/{id}").body and progress(id) == (1, 1)
    outcome = (replies[1].status(), replies[0].text_at("school"), replies[0].int_at("desks_wanted"))
    expect outcome == (200, "Lira Girls' School", 2) or outcome == (409, "Gulu Primary", 1)
  })
}
