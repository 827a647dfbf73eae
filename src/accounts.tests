import codec
import keys { KeyChecks }
import tasks
import server/scenarios { Call, Reply, TestClient, anonymous, fill_in_path, served_routes, wait }
import server/test_db
import ./main { with_server }
import ./shop { admin, hire, new_sheet }

with scenarios
with Keys, KeyChecks = shop.test_keys()

test "only a manager hands out tokens, and a new token ends the last one" {
  with_server(() => {
    ann = hire("ann", "inspector")
    expect anonymous().post("/sheets", "\{}").status() == 401
    expect ann.post("/accounts/2/token", "").status() == 403
    expect admin().post("/accounts/2/token", "").status() == 201
    expect ann.post("/sheets", "\{}").status() == 401
  })
}

test "a token is shown once and never saved, even if its request has an idempotency key" {
  with_server(() => {
    _ = hire("ann", "inspector")
    manager = admin().with_header("idempotency-key", "k")
    tokens = List.filled_by(2, _ => manager.post("/accounts/2/token", "").text_at("token"))
    expect tokens[0] != tokens[1]

    // Every table, including the library's, with bytes shown as hex.
    saved = test_db.rows("""
      select query_to_xml(format('select t::text from %I t', tablename), false, false, '')
      from pg_tables where schemaname = 'public'
      """)
      .map(table => table[0] else panic("even an empty table has its tags"))
      .join("")
    expect saved.contains("ann,inspector")
    for token in tokens {
      expect not saved.contains(token) and not saved.contains(codec.hex(token))
    }
  })
}

// Sends a request whose headers arrive before a manager replaces the account's token, and whose
// body ends after that.
fn send_across_a_new_token(account_id: Int, slow: Call) -> Reply {
  replies = tasks.map_index(2, i => {
    if i == 0 { return slow.send() }
    wait(1s)
    admin().post("/accounts/{account_id}/token", "")
  })

  expect replies[1].status() == 201
  replies[0]
}

test "a manager whose token is replaced can't get another with a request that they had begun" {
  with_server(() => {
    ann = hire("ann", "manager").with_slow_body(2s)
    reply = send_across_a_new_token(2, ann.new_request("POST", "/accounts/2/token", "\{      }"))
    expect reply.status() == 401
  })
}

test "an inspector whose token is replaced can't finish marking a defect, but another can" {
  with_server(() => {
    _ = new_sheet("A")
    body = `{"rect": {"x": 0, "y": 0, "length": 2440, "width": 1220}}`
    [ann, bo] = ["ann", "bo"].map(name => {
      hire(name, "inspector").with_slow_body(2s).new_request("POST", "/sheets/1/defects", body)
    }) else panic("there are two")

    expect send_across_a_new_token(2, ann).status() == 401
    expect admin().get("/sheets/1/defects").json_at("items") == "[]"
    expect send_across_a_new_token(2, bo).status() == 201
  })
}

// This covers routes that are added later too.
test "every route refuses a token that's replaced while its request is arriving" {
  with_server(() => {
    routes = served_routes().filter(((_, pattern)) => pattern != "/healthz")
    expect not routes.is_empty()
    for i, (method, pattern) in routes {
      path = fill_in_path(pattern, ["1"])[0]
      slow = hire("ann", "manager").with_slow_body(2s).new_request(method, path, "\{      }")
      status = send_across_a_new_token(i + 2, slow).status()
      expect "{method} {pattern}: {status}" == "{method} {pattern}: 401"
    }
  })
}

test "the admin's account isn't given a token, which wouldn't end ADMIN_TOKEN or end with it" {
  with_server(() => {
    for manager in [admin(), hire("ann", "manager")] {
      reply = manager.post("/accounts/1/token", "")
      expect reply.status() == 409 and reply.text_at("code") == "token_is_a_setting"
    }

    expect admin().get("/sheets").status() == 200
  })
}

type AccountIndex = Int where 0 <= it < 4

test "each account has just one token that works: the last that it was given" (
  wanted: [AccountIndex; 4],
) {
  with_server(() => {
    var holders = [admin()] + ["manager", "inspector", "operator"].map(role => hire(role, role))
    var ended = List<TestClient>()
    for i in wanted {
      reply = holders[0].post("/accounts/{i + 1}/token", "")
      if reply.status() == 409 { continue }
      ended.push(replace(edit holders[i], shop.with_token("holder", reply.text_at("token"))))
    }

    for client in holders { expect client.get("/sheets").status() == 200 }
    for client in ended { expect client.get("/sheets").status() == 401 }
  })
}
