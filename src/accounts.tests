import keys
import server/scenarios { anonymous }
import ./scenes { add_gardener, librarian, with_server }

with scenarios, Keys, keys.KeyChecks = scenes.server_keys()

test "only a librarian adds accounts and hands out tokens" {
  with_server(() => {
    ann = add_gardener("ann")
    body = `{"name": "eve", "role": "librarian"}`
    expect anonymous().post("/accounts", body).status() == 401
    expect ann.post("/accounts", body).status() == 403
    expect ann.post("/accounts/2/token", "").status() == 403
    expect librarian().post("/accounts/99/token", "").status() == 404
  })
}

test "a new token ends the last one" {
  with_server(() => {
    ann = add_gardener("ann")
    expect librarian().post("/accounts/2/token", "").status() == 201
    expect ann.post("/accounts/2/token", "").status() == 401
  })
}

test "the first librarian's token can't be replaced, since it's a setting" {
  with_server(() => {
    expect scenes.refusal_code(librarian().post("/accounts/1/token", "")) == "token_is_a_setting"
  })
}

test "only a librarian can see who has an account" {
  with_server(() => {
    expect add_gardener("ann").get("/accounts").status() == 403
    expect librarian().get("/accounts").json_at("items.1")
      == `{"id":2,"name":"ann","role":"gardener"}`
  })
}
