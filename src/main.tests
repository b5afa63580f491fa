// These tests run the real server beside an empty database, on a simulated network and clock.
import json
import keys { FakeKeys }
import tasks
import server/db { Schema }
import server/scenarios {
  Reply, TestClient, anonymous, as_user, becomes_true, day, kill, start, wait,
}
import server/test_db
import ./hardware { Kind }

with scenarios

const admin_token: Str = "the admin's token for tests"

// The test database accepts any client, so its password is empty.
with Keys, KeyChecks =
  FakeKeys.with_keys([("DATABASE_URL", "".bytes), ("ADMIN_TOKEN", admin_token.bytes)])

fn with_server(scene: fn()) { test_db.run(main, database.Migrations.steps, scene) }

fn with_token(name: Str, token: Str) -> TestClient {
  as_user(name).with_header("authorization", "Bearer {token}")
}

fn admin() -> TestClient { with_token("admin", admin_token) }

fn add_account(name: Str, role: Role) -> TestClient {
  body = json.object().text("name", name).text("role", role.name).finish()
  id = admin().post("/accounts", body).int_at("id")
  with_token(name, admin().post("/accounts/{id}/token", "").text_at("token"))
}

// Each end is a connector, a gender and a direction, as in "vga plug both".
fn item_json(kind: Kind, label: Str, ends: [Str], resolution: Str = "1920x1080") -> Text {
  objects = ends.map(end => {
    words = end.words().list()
    json.object()
      .text("connector", words[0])
      .text("gender", words[1])
      .text("direction", words[2])
      .finish()
  })

  """
    \{"kind":"{kind.name}","label":"{label}","ends":[{objects.join(",")}],
    "resolution":"{resolution}","needs_power":{kind != :adapter}}
    """
}

fn vga_computer() -> Text { item_json(:computer, "Tower", ["vga socket output"]) }

test "only staff hand out tokens, and a new token ends the last one" {
  with_server(() => {
    ann = add_account("ann", :technician)
    expect ann.post("/items", vga_computer()).status() == 201
    expect anonymous().post("/items", vga_computer()).status() == 401
    expect ann.post("/accounts/2/token", "").status() == 403
    expect admin().post("/accounts/2/token", "").status() == 201
    expect ann.post("/items", vga_computer()).status() == 401
  })
}

test "a volunteer records an item" {
  with_server(() => {
    body = item_json(:adapter, "Converter", ["hdmi plug input", "vga socket output"], "1280x720")
    item = add_account("ann", :volunteer).post("/items", body)
    expect item.text_at("label") == "Converter" and item.text_at("resolution") == "1280x720"
    expect item.json_at("ends.1") == `{"connector":"vga","gender":"socket","direction":"output"}`
  })
}

test "an item that makes no sense is refused" {
  with_server(() => {
    for body in [
      item_json(:computer, "Backward", ["vga socket input"]),
      item_json(:adapter, "Half a cable", ["vga plug both"]),
      item_json(:screen, "Misspelled", ["hmdi socket input"]),
      item_json(:screen, "Vague", ["hdmi socket input"], "HD"),
      item_json(:screen, "", ["hdmi socket input"]),
    ] {
      expect admin().post("/items", body).status() == 400
    }
  })
}

fn order_json(desks: Int, min_resolution: Str = "1024x768", outlets: Int? = none) -> Text {
  json.object()
    .text("school", "Gulu Primary")
    .int("desks_wanted", desks)
    .text("min_resolution", min_resolution)
    .put("outlets_per_desk", outlets)
    .finish()
}

test "a technician places an order, and a volunteer can only read it" {
  with_server(() => {
    (tom, val) = (add_account("tom", :technician), add_account("val", :volunteer))
    expect val.post("/orders", order_json(20)).status() == 403
    expect tom.post("/orders", order_json(each(0, 1001))).status() == 400
    expect tom.post("/orders", order_json(20, outlets: -1)).status() == 400

    id = tom.post("/orders", order_json(20, outlets: 2)).int_at("id")
    expect val.get("/orders/{id}").int_at("outlets_per_desk") == 2
    expect val.get("/orders").text_at("items.0.school") == "Gulu Primary"
    expect val.get("/orders/{id + 1}").status() == 404
  })
}
