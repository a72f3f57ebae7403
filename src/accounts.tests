import keys
import sql
import server/scenarios { TestClient, anonymous }
import ./scenes { add_gardener, added, librarian, with_server, with_token }

with scenarios, Keys, keys.KeyChecks = scenes.server_keys()

test "only a librarian adds accounts and hands out tokens" {
  with_server(() => {
    ann = add_gardener("ann")
    body = `{"name": "eve", "role": "librarian"}`
    expect anonymous().post("/accounts", body).status() == 401
    expect ann.post("/accounts", body).status() == 403
    expect ann.post("/accounts/2/token", "").status() == 403
    expect librarian().post("/accounts/99/token", "").status() == 404
  })
}

test "an account's name may be blank" {
  with_server(() => {
    _ = added(librarian().post("/accounts", `{"name": "   ", "role": "gardener"}`))
  })
}

test "a new token ends the last one" {
  with_server(() => {
    ann = add_gardener("ann")
    expect librarian().post("/accounts/2/token", "").status() == 201
    expect ann.post("/accounts/2/token", "").status() == 401
  })
}

test "the first librarian's token can't be replaced, since it's a setting" {
  with_server(() => {
    expect scenes.refusal_code(librarian().post("/accounts/1/token", "")) == "token_is_a_setting"
  })
}

fn is_let_in(client: TestClient) -> Bool { client.get("/species").status() == 200 }

test "every account has one token that works, and it's the last that was handed out" {
  with_server(() => {
    // Each account's tokens, oldest first.
    var tokens = Map.of_pairs([(1, List.filled(1, librarian()))])
    for role in ["librarian", "gardener"] {
      tokens[added(librarian().post("/accounts", "\{\"name\": \"x\", \"role\": \"{role}\"}"))] = []
    }

    for (issuer, id) in [(1, 2), (1, 3), (2, 1), (2, 2), (2, 3), (1, 1), (1, 2)] {
      client = tokens.get(issuer)?.last() else panic("that librarian has a token")
      reply = client.post("/accounts/{id}/token", "")
      if reply.status() == 201 {
        tokens.get_or_insert(id, []).push(with_token("account {id}", reply.text_at("token")))
      }

      for _, held in tokens {
        for at, holder in held { expect is_let_in(holder) == (at == held.size - 1) }
      }
    }

    expect tokens.map((_, held) => held.size) == [1, 3, 2]
  })
}

test "a token that an earlier release gave the first librarian no longer works" {
  stored: List<Sql> = [
    "update account set token_hash = sha256('a token that outlasted the setting') where id = 1",
    "insert into account (name, role) values ('ann', 'gardener')",
    "update account set token_hash = sha256('a token that is still rightly held') where id = 2",
  ]
  scenes.with_upgraded_server(stored, () => {
    expect is_let_in(with_token("ann", "a token that is still rightly held"))
    expect not is_let_in(with_token("eve", "a token that outlasted the setting"))
  })
}

test "only a librarian can see who has an account" {
  with_server(() => {
    expect add_gardener("ann").get("/accounts").status() == 403
    expect librarian().get("/accounts").json_at("items.1")
      == `{"id":2,"name":"ann","role":"gardener"}`
  })
}
