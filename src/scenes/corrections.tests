// PUT /orders/:id.
import random
import server/scenarios { anonymous }
import ../hardware { Resolution }
import ../main
import ../model
import ../samples { cable, computer, converter, powered, rated, screen, sxga, vga_set, xga }
import ./api {
  ShownRepair, add_account, admin, ask_for_plan, ask_for_wishlist, correct_order, desk_numbers,
  fail_desk, listed_items, order_json, packed_items, packing_list, pass_desk, pass_every_desk,
  piece_fields, place, plan_desk_of, plan_order, progress, record, record_all, record_vga_sets,
  refusal, renamed, repair_of, ship, take_apart,
}
import ./rows { piece_row, run_sql }
import ./server { race, with_server }

with main

test "a school's name is corrected, and its desks keep their items and passes" {
  with_server(() => {
    record_vga_sets(2)
    id = place(order_json(2).replace("Primary", "Primray"))
    expect plan_order(id) == 2 and pass_desk(id, 1, [1, 2, 3]).status() == 200
    (desks, tom) = (packing_list(id).json_at("desks"), add_account("tom", :technician))

    reply = correct_order(id, order_json(2), by: tom)
    expect reply.status() == 200 and reply.body == admin().get("/orders/{id}").body
    expect reply.int_at("id") == id and reply.text_at("school") == "Gulu Primary"
    expect progress(id) == (2, 1) and packing_list(id).json_at("desks") == desks
    expect correct_order(id, order_json(2), by: tom).body == reply.body
    expect packing_list(id).json_at("desks") == desks
  })
}

test "a corrected order keeps its place among those that are waiting" {
  with_server(() => {
    record_all([computer([:hdmi]), cable(:vga, :vga), screen([:vga])])
    (older, newer) = (place(order_json(1)), place(order_json(1, "1366x768")))
    (first, untouched) = (ask_for_wishlist(), admin().get("/orders/{newer}").body)
    expect first.int_at("wishes.0.quantity") == 1
    expect first.text_at("wishes.0.resolution") == "1024x768"

    expect correct_order(older, order_json(1, "1280x1024")).status() == 200
    second = ask_for_wishlist()
    expect second.int_at("wishes.0.quantity") == 1
    expect second.text_at("wishes.0.resolution") == "1280x1024"
    expect admin().get("/orders").json_at("items.1") == untouched
  })
}

test "a refused correction changes nothing, and a shipped order refuses every one" {
  with_server(() => {
    id = plan_desk_of(vga_set())
    pass_every_desk(id)
    (before, new_name) = (packing_list(id).body, renamed(order_json(1)))
    expect correct_order(id, new_name, by: add_account("val", :volunteer)).status() == 403
    expect correct_order(id, new_name, by: anonymous()).status() == 401
    expect correct_order(999, new_name).status() == 404
    for body in [
      renamed(order_json(0)),
      renamed(order_json(1001)),
      renamed(order_json(1, "HD")),
      renamed(order_json(1, outlets: 101)),
      `{"desks_wanted":2,"min_resolution":"1024x768"}`,
    ] {
      expect correct_order(id, body).status() == 400 and correct_order(999, body).status() == 400
    }

    expect packing_list(id).body == before

    shipped = ship(id).body
    for body in [new_name, order_json(1), order_json(1, outlets: 0)] {
      expect refusal(correct_order(id, body)) == (409, "shipped")
    }

    expect admin().get("/orders/{id}").body == shipped
  })
}

// ## The number of desks

test "an order that grows gets its new desk from the next plan, and that has to pass too" {
  with_server(() => {
    record_vga_sets(3)
    id = place(order_json(2))
    _ = plan_order(id)
    pass_every_desk(id)
    expect correct_order(id, order_json(3)).int_at("desks_wanted") == 3
    expect progress(id) == (2, 2) and listed_items("is_free=true") == [7, 8, 9]

    expect plan_order(id) == 1 and desk_numbers(id) == [1, 2, 3]
    expect refusal(ship(id)) == (409, "untested")
    expect pass_desk(id, 3, [7, 8, 9]).status() == 200 and ship(id).status() == 200
  })
}

test "an order that shrinks waits for fewer desks" {
  with_server(() => {
    record_vga_sets(1)
    id = place(order_json(5))
    expect plan_order(id) == 1 and ask_for_wishlist().int_at("desks_missing") == 4
    expect correct_order(id, order_json(3)).status() == 200
    expect ask_for_wishlist().int_at("desks_missing") == 2
    expect ask_for_plan(id).body == `{"desks_added":0,"desks_missing":2,"gave_up":false}`
  })
}

test "an order can shrink to the desks that it has, whatever their numbers, but no further" {
  with_server(() => {
    record_vga_sets(3)
    id = place(order_json(3))
    _ = plan_order(id)
    pass_every_desk(id)
    before = packing_list(id).body
    expect refusal(correct_order(id, renamed(order_json(2)))) == (409, "too_many_desks")
    expect packing_list(id).body == before

    expect take_apart(id, 2).status() == 204
    expect correct_order(id, order_json(2)).status() == 200 and progress(id) == (2, 2)
    expect ask_for_wishlist().body == `{"desks_missing":0,"is_complete":true,"wishes":[]}`
    expect ask_for_plan(id).body == `{"desks_added":0,"desks_missing":0,"gave_up":false}`

    expect repair_of(id, [8], number: 3) == ShownRepair { desk: [7, 5, 9], taken: [5] }
    expect desk_numbers(id) == [1, 3] and pass_desk(id, 3, [7, 5, 9]).status() == 200
    expect ship(id).status() == 200
  })
}

// ## Outlets

// Its desk needs three outlets.
fn record_powered_set() {
  record_all([
    computer([:vga]),
    powered(converter(:vga, :hdmi)),
    cable(:hdmi, :hdmi),
    screen([:hdmi]),
  ])
}

test "a correction that leaves out the outlets lifts the limit" {
  with_server(() => {
    record_powered_set()
    id = place(order_json(1, outlets: 2))
    expect plan_order(id) == 0

    body = `{"school":"Gulu Primary","desks_wanted":1,"min_resolution":"1024x768"}`
    expect correct_order(id, body).json_at("outlets_per_desk") == "null"
    expect plan_order(id) == 1 and packing_list(id).int_at("desks.0.outlets") == 3
  })
}

test "a correction can't leave any of its order's desks with too few outlets" {
  with_server(() => {
    record_vga_sets(1)
    (id, other) = (place(order_json(2)), place(order_json(1)))
    _ = plan_order(id)
    record_powered_set()
    expect plan_order(id) == 1
    pass_every_desk(id)

    before = packing_list(id).body
    for outlets in 0..=2 {
      body = renamed(order_json(2, outlets: outlets))
      expect refusal(correct_order(id, body)) == (409, "too_few_outlets")
    }

    expect refusal(correct_order(id, order_json(1, outlets: 2))) == (409, "too_many_desks")
    expect correct_order(other, order_json(1, outlets: 0)).status() == 200
    expect packing_list(id).body == before

    expect correct_order(id, order_json(2, outlets: 3)).int_at("outlets_per_desk") == 3
    expect take_apart(id, 2).status() == 204
    expect correct_order(id, order_json(2, outlets: 2)).status() == 200
    expect plan_order(id) == 0 and progress(id) == (1, 1)
  })
}

// ## Resolution

test "a repair may use a weaker screen once the order asks for less" {
  with_server(() => {
    record_vga_sets(1)
    id = place(order_json(1, "1920x1080"))
    expect plan_order(id) == 1
    square = record(rated(screen([:vga]), sxga))
    expect correct_order(id, order_json(1, "1280x1024")).status() == 200
    expect repair_of(id, [3]) == ShownRepair { desk: [1, 2, square], taken: [square] }
    expect packing_list(id).text_at("desks.0.resolution") == "1280x1024"
  })
}

test "a correction can't ask for more width or height than a piece on its desks has" {
  with_server(() => {
    id = plan_desk_of([
      computer([:vga]),
      rated(cable(:vga, :vga), Resolution { width: 1440, height: 900 }),
      rated(screen([:vga]), sxga),
    ])

    pass_every_desk(id)
    before = packing_list(id).body
    for asked in ["1440x900", "1280x1024"] {
      expect refusal(correct_order(id, renamed(order_json(1, asked))))
        == (409, "resolution_too_high")
    }

    expect refusal(correct_order(id, order_json(1, "1440x900", 1))) == (409, "too_few_outlets")
    expect packing_list(id).body == before
    expect piece_fields(id, "resolution") == [`"1920x1080"`, `"1440x900"`, `"1280x1024"`]
    expect packing_list(id).text_at("desks.0.resolution") == "1440x900"

    expect correct_order(id, order_json(1, "1280x900")).status() == 200 and progress(id) == (1, 1)
    expect take_apart(id, 1).status() == 204
    expect correct_order(id, order_json(1, "1920x1080")).status() == 200
  })
}

// Their numbers of digits differ, so they don't sort as text.
fn random_resolution(edit rng: random.Rng) -> Resolution {
  sides: List<hardware.Pixels> = [999, 1000, 1001, 10_000]
  Resolution { width: sides[rng.below(sides.size)], height: sides[rng.below(sides.size)] }
}

test "a route or a statement can set any resolution, unless a piece would fall further short" (
  seed: u64,
) {
  set_time_limit(5m)
  with_server(() => {
    var rng = random.new(seed), asked = random_resolution(edit rng)
    (id, other) = (place(order_json(2, "{asked}")), place(order_json(1)))

    // These go straight on desks, so they may be short from the start.
    sizes = List.filled_by(3, _ => random_resolution(edit rng))
    for at, size in sizes {
      item = record(rated(cable(:vga, :vga), size))
      order = if at == 2 { other } else { id }
      run_sql(piece_row(item, order, desk: at + 1))
    }

    for _ in 0..12 {
      next = random_resolution(edit rng)
      (was, would_be) = (model.shortfalls(sizes[..2], asked), model.shortfalls(sizes[..2], next))
      does_harm = List.filled_by(was.size, at => would_be[at] > was[at]).has(true)
      if rng.below(2) == 0 {
        expect correct_order(id, order_json(2, "{next}")).status()
          == if does_harm { 409 } else { 200 }
      } else {
        run_sql("update school_order set min_resolution = {next} where id = {id}") catch _ {}
      }

      if not does_harm { asked = next }
      expect admin().get("/orders/{id}").text_at("min_resolution") == "{asked}"
    }
  })
}

// ## Races

test "a plan or a repair never uses a screen that a correction rules out at the same time" {
  with_server(() => {
    id = plan_desk_of(vga_set())
    _ = record(rated(screen([:vga]), xga))
    is_repair = each(true, false)
    if not is_repair {
      expect take_apart(id, 1).status() == 204
      expect admin().delete("/items/3").status() == 204
    }

    answers = race(
      () => (if is_repair { fail_desk(id, 1, [3]) } else { ask_for_plan(id) }).status(),
      () => correct_order(id, order_json(1, "1920x1080")).status(),
    )

    outcome = (answers, packed_items(id), admin().get("/orders/{id}").text_at("min_resolution"))
    expect outcome == ([200, 409], [1, 2, 4], "1024x768")
      or outcome == ([200, 200], [], "1920x1080")
  })
}

test "an order that's corrected during planning gets no more desks or outlets than it ends up with" {
  with_server(() => {
    record_powered_set()
    record_powered_set()
    id = place(order_json(2))
    (body, desks) = each((order_json(1), 1), (order_json(2, outlets: 2), 0))
    answers = race(() => plan_order(id), () => correct_order(id, body).status())

    expect answers == [2, 409] or answers == [desks, 200]
    expect progress(id) == (answers[0], 0)
  })
}

test "a repair never needs an outlet that a correction takes away at the same time" {
  with_server(() => {
    id = plan_desk_of(vga_set())
    record_all([powered(converter(:vga, :hdmi)), cable(:hdmi, :hdmi), screen([:hdmi])])

    answers = race(
      () => fail_desk(id, 1, [3]).status(),
      () => correct_order(id, order_json(1, outlets: 2)).status(),
    )

    outcome = (answers, packed_items(id), admin().get("/orders/{id}").json_at("outlets_per_desk"))
    expect outcome == ([200, 409], [1, 4, 5, 6], "null") or outcome == ([200, 200], [], "2")
  })
}

test "an order that's corrected while it's shipped stays as it was when it left" {
  with_server(() => {
    id = plan_desk_of(vga_set())
    pass_every_desk(id)
    replies = race(() => ship(id), () => correct_order(id, renamed(order_json(2))))

    expect replies[0].body == admin().get("/orders/{id}").body and progress(id) == (1, 1)
    outcome = (replies[1].status(), replies[0].text_at("school"), replies[0].int_at("desks_wanted"))
    expect outcome == (200, "Lira Girls' School", 2) or outcome == (409, "Gulu Primary", 1)
  })
}
