import keys
import tasks
import server/scenarios { Reply, anonymous }
import ./scenes { with_new_token, add_lab, curator, is_conflict, is_stopped_by, with_server }

with scenarios
with Keys, keys.KeyChecks = scenes.fake_keys()

test "only curators hand out tokens, and a new token ends the last one" {
  with_server(() => {
    lab = add_lab("Sendai")
    expect anonymous().post("/accounts/2/token", "").status() == 401
    expect lab.post("/accounts/2/token", "").status() == 403
    expect curator().post("/accounts/2/token", "").status() == 201
    expect lab.post("/accounts/2/token", "").status() == 401
  })
}

test "a curator can look up which lab an id stands for" {
  with_server(() => {
    expect add_lab("Sendai").get("/accounts").status() == 403
    expect curator().get("/accounts").json_at("items.1") == `{"id":2,"name":"Sendai","role":"lab"}`
  })
}

test "the admin's token can't be replaced here, since the old one would still work" {
  with_server(() => {
    expect is_conflict(curator().post("/accounts/1/token", ""), "token_is_a_setting")
  })
}

test "the database refuses to give the admin a second token" {
  with_server(() => {
    expect is_stopped_by("admin_has_no_stored_token", "update account set token_hash = 'second'")
  })
}

// Sends a request as the account, whose token is replaced while the body is on its way.
fn send_as_token_is_replaced(account_id: Int, method: Str, path: Str) -> Reply {
  thief = with_new_token("thief", account_id).with_slow_body(1s)
  replies = tasks.map_index(2, i => {
    if i == 0 { return thief.call(method, path, "\{      }") }
    scenarios.wait(300ms)
    curator().post("/accounts/{account_id}/token", "")
  })

  expect replies[1].status() == 201
  replies[0]
}

test "a curator's token that has been replaced can't get itself a new one" {
  with_server(() => {
    id = scenes.add_account("Ada", "curator")
    expect send_as_token_is_replaced(id, "POST", "/accounts/{id}/token").status() == 401
  })
}

// This finds each route by itself, so it covers any that's added later.
test "no write is done for a token that was replaced before it began" {
  with_server(() => {
    id = scenes.add_account("Ada", "curator")
    writes = scenarios.served_routes().filter(((method, _)) => method != "GET")
    expect not writes.is_empty()
    for (method, pattern) in writes {
      expect send_as_token_is_replaced(id, method, pattern.replace(":id", "{id}")).status() == 401
    }
  })
}
