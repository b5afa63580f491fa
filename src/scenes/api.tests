// Calls the server's routes for the scenes, as the admin unless a call says who it's by.
import json
import server/scenarios { Reply, TestClient, anonymous, as_user }
import ../access { Role }
import ../hardware { Part }
import ../main { admin_token }
import ../samples { vga_set }

pub fn refusal(reply: Reply) -> (Int, Text) { (reply.status(), reply.text_at("code")) }

pub fn ids_at(reply: Reply, path: Str) -> List<Int> {
  List.filled_by(reply.int_at("{path}.size"), at => reply.int_at("{path}.{at}"))
}

// ## Accounts

pub fn with_token(name: Str, token: Str) -> TestClient {
  as_user(name).with_header("authorization", "Bearer {token}")
}

pub fn admin() -> TestClient { with_token("admin", admin_token) }

pub fn add_account(name: Str, role: Role) -> TestClient {
  body = json.object().text("name", name).text("role", role.name).finish()
  id = admin().post("/accounts", body).int_at("id")
  with_token(name, admin().post("/accounts/{id}/token", "").text_at("token"))
}

// ## Items

// The fields are spelled out here, so that the server's own way of writing them isn't trusted.
pub fn item_json(part: Part, label: Str = "Donated") -> Text {
  ends = part.ends.map(end => {
    json.object()
      .text("connector", end.connector.name)
      .text("gender", end.gender.name)
      .text("direction", end.direction.name)
      .finish()
  })

  """
    \{"kind":"{part.kind.name}","label":"{label}","ends":[{ends.join(",")}],
    "resolution":"{part.resolution}","needs_power":{part.needs_power}}
    """
}

// Returns the item's id. Ids count up from 1.
pub fn record(part: Part, label: Str = "Donated") -> Int {
  admin().post("/items", item_json(part, label)).int_at("id")
}

pub fn record_all(parts: [Part]) {
  for part in parts { _ = record(part) }
}

pub fn record_vga_sets(count: Int) {
  for _ in 0..count { record_all(vga_set()) }
}

pub fn mark(id: Int, is_broken: Bool, by: TestClient = admin()) -> Reply {
  by.put("/items/{id}/condition", json.object().put("is_broken", is_broken).finish())
}

pub fn listed_items(filter: Str) -> List<Int> {
  list = admin().get("/items?{filter}")
  List.filled_by(list.int_at("items.size"), at => list.int_at("items.{at}.item.id"))
}

// ## Orders

pub fn order_json(desks: Int, min_resolution: Str = "1024x768", outlets: Int? = none) -> Text {
  json.object()
    .text("school", "Gulu Primary")
    .int("desks_wanted", desks)
    .text("min_resolution", min_resolution)
    .put("outlets_per_desk", outlets)
    .finish()
}

pub fn renamed(body: Str) -> Text { body.replace("Gulu Primary", "Lira Girls' School") }

pub fn place(body: Str) -> Int { admin().post("/orders", body).int_at("id") }

pub fn correct_order(id: Int, body: Str, by: TestClient = admin()) -> Reply {
  by.put("/orders/{id}", body)
}

pub fn ship(order_id: Int, by: TestClient = admin()) -> Reply {
  by.post("/orders/{order_id}/ship", "")
}

pub fn cancel(order_id: Int, by: TestClient = admin()) -> Reply { by.delete("/orders/{order_id}") }

// Returns `desks_planned` and `desks_passed`, which every route has to agree on.
pub fn progress(order_id: Int) -> (Int, Int) {
  order = admin().get("/orders/{order_id}")
  expect packing_list(order_id).json_at("order") == order.body
  expect admin().get("/orders").body.contains(order.body)
  (order.int_at("desks_planned"), order.int_at("desks_passed"))
}

// ## Desks

pub fn ask_for_plan(order_id: Int, by: TestClient = admin()) -> Reply {
  by.post("/orders/{order_id}/plan", "")
}

// Returns how many desks were added.
pub fn plan_order(id: Int) -> Int { ask_for_plan(id).int_at("desks_added") }

// Returns the id of an order of one desk, which is made of these.
pub fn plan_desk_of(parts: [Part]) -> Int {
  record_all(parts)
  id = place(order_json(1))
  expect plan_order(id) == 1
  id
}

pub fn packing_list(id: Int) -> Reply { admin().get("/orders/{id}/packing-list") }

pub fn items_of(reply: Reply, desk: Str) -> List<Int> {
  pieces = "{desk}.pieces"
  List.filled_by(reply.int_at("{pieces}.size"), at => reply.int_at("{pieces}.{at}.item_id"))
}

pub fn packed_items(order_id: Int) -> List<Int> {
  list = packing_list(order_id)
  List
    .filled_by(list.int_at("desks.size"), at => items_of(list, "desks.{at}"))
    .flat_map(ids => copy ids)
}

pub fn desk_numbers(order_id: Int) -> List<Int> {
  list = packing_list(order_id)
  List.filled_by(list.int_at("desks.size"), at => list.int_at("desks.{at}.number"))
}

pub fn piece_fields(order_id: Int, field: Str) -> List<Text> {
  list = packing_list(order_id)
  List.filled_by(list.int_at("desks.0.pieces.size"), at => {
    list.json_at("desks.0.pieces.{at}.{field}")
  })
}

pub fn take_apart(order_id: Int, number: Int, by: TestClient = admin()) -> Reply {
  by.delete("/orders/{order_id}/desks/{number}")
}

// ## The bench

pub fn pass_desk(order_id: Int, number: Int, items: [Int], by: TestClient = admin()) -> Reply {
  by.post("/orders/{order_id}/desks/{number}/pass", json.object().put("items", items).finish())
}

pub fn pass_every_desk(order_id: Int) {
  list = packing_list(order_id)
  for at in 0..list.int_at("desks.size") {
    number = list.int_at("desks.{at}.number")
    expect pass_desk(order_id, number, items_of(list, "desks.{at}")).status() == 200
  }
}

pub fn fail_desk(order_id: Int, number: Int, broken: [Int], by: TestClient = admin()) -> Reply {
  by.post("/orders/{order_id}/desks/{number}/fail", json.object().put("broken", broken).finish())
}

pub data ShownRepair { desk: List<Int>?, taken: List<Int> = [], returned: List<Int> = [] }

pub fn repair_of(order_id: Int, broken: [Int], number: Int = 1) -> ShownRepair {
  reply = fail_desk(order_id, number, broken)
  ShownRepair {
    desk: if reply.json_at("desk") == "null" { none } else { items_of(reply, "desk") },
    taken: ids_at(reply, "take_from_bin"),
    returned: ids_at(reply, "return_to_bin"),
  }
}

// ## Donors

pub fn ask_for_wishlist() -> Reply { anonymous().get("/wishlist") }
