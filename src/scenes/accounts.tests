// The routes under /accounts, and the tokens that they hand out.
import json
import server/scenarios { TestClient, anonymous, start }
import ../main
import ../samples { computer }
import ./api { add_account, admin, item_json, with_token }
import ./rows { run_sql }
import ./server { with_server }

with main

test "only staff hand out tokens, and a new token ends the last one" {
  with_server(() => {
    ann = add_account("ann", :technician)
    expect ann.post("/items", item_json(computer([:vga]))).status() == 201
    expect anonymous().post("/items", item_json(computer([:vga]))).status() == 401
    expect ann.post("/accounts/2/token", "").status() == 403
    expect admin().post("/accounts/2/token", "").status() == 201
    expect ann.post("/items", item_json(computer([:vga]))).status() == 401
  })
}

test "a token that's asked for twice under one key is a new one, which ends the first" {
  with_server(() => {
    _ = add_account("ann", :volunteer)
    client = admin().with_header("idempotency-key", "k")
    first = client.post("/accounts/2/token", "").text_at("token")
    second = client.post("/accounts/2/token", "").text_at("token")
    expect with_token("ann", first).get("/items").status() == 401
    expect with_token("ann", second).get("/items").status() == 200
  })
}

test "an account's name has up to 100 characters" {
  with_server(() => {
    (size, status) = each((100, 201), (101, 400))
    body = json.object().text("name", "é".repeat(size)).text("role", "volunteer").finish()
    expect admin().post("/accounts", body).status() == status
  })
}

test "only staff see who has access, a page at a time" {
  with_server(() => {
    ann = add_account("Ann", :technician)
    first = `{"id":1,"name":"admin","role":"staff"}`
    second = `{"id":2,"name":"Ann","role":"technician"}`
    expect admin().get("/accounts").json_at("items") == "[{first},{second}]"

    page = admin().get("/accounts?limit=1")
    expect page.json_at("items") == "[{first}]"
    next = page.text_at("next")
    expect admin().get("/accounts?limit=1&after={next}").json_at("items") == "[{second}]"
    expect ann.get("/accounts").status() == 403 and anonymous().get("/accounts").status() == 401
  })
}

test "the admin's account can't be given a token" {
  with_server(() => {
    expect admin().post("/accounts/1/token", "").status() == 409
    expect admin().get("/orders").status() == 200
  })
}

test "a token that was stored for the admin's account doesn't work" {
  with_server(() => {
    _ = add_account("ann", :staff)
    run_sql("update account set token_hash = sha256('an old token') where id = 1")
    run_sql("update account set token_hash = sha256('another old token') where id = 2")

    expect with_token("ann", "another old token").get("/orders").status() == 200
    expect with_token("old admin", "an old token").get("/orders").status() == 401
    expect admin().get("/orders").status() == 200
  })
}

type AccountId = Int where 1 <= it <= 3
type AccountIds = List<AccountId> where it.size <= 6

test "whatever tokens were asked for, new ones and a new ADMIN_TOKEN end them all" (
  ids: AccountIds,
) {
  with_server(() => {
    var earlier: List<TestClient> = [
      admin(),
      add_account("ann", :staff),
      add_account("val", :volunteer),
    ]
    for id in ids {
      reply = admin().post("/accounts/{id}/token", "")
      if reply.status() == 201 { earlier.push(with_token("holder", reply.text_at("token"))) }
    }

    Keys.put("ADMIN_TOKEN", "the admin's next token".bytes)
    start([])
    next_admin = with_token("next admin", "the admin's next token")
    for id in [2, 3] {
      expect next_admin.post("/accounts/{id}/token", "").status() == 201
    }

    for holder in earlier { expect holder.get("/orders").status() == 401 }
  })
}
