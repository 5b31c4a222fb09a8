// These tests run the real server beside an empty database, on a simulated network and clock.
import codec
import csv
import json
import keys { FakeKeys }
import random
import sha256
import sql
import tasks
import server/access_test { Customer }
import server/db { Schema }
import server/request_search
import server/scenarios { TestClient, anonymous, as_user, checkpoint, kill, start, wait }
import server/test_db
import server/two_worlds
import ./helpers {
  Records, Seen, add_account, admin, admin_token, at_minute, briefly, changes_of, clock_of,
  download_of, fields_of, filter_body, first_result, history_of, insert_before_changes,
  insert_first, insert_observations, items_of, observe, on_the_day, post, recently, refusal_of,
  result_pages, results_of, save_filter, seen, with_new_token, with_token, zone, zones_in,
}
import ./dnssec { Digest, Ds, Key, Signature }
import ./labels { Label, Reason }
import ./model { Sent, is_under, numbered }

with scenarios

// The test database accepts any client, so its password is empty.
with Keys, KeyChecks =
  FakeKeys.with_keys([("DATABASE_URL", "".bytes), ("ADMIN_TOKEN", admin_token.bytes)])

fn with_server(scene: fn()) { test_db.run(main, database.Migrations.steps, scene) }

// The scene gets a probe, an operator, and the path of that operator's filter `true`.
fn with_everything_filter(scene: fn(TestClient, TestClient, Text)) {
  with_server(() => {
    (probe, ann) = (add_account("probe", "probe"), add_account("ann", "operator"))
    scene(probe, ann, save_filter(ann, "true"))
  })
}

// The databases that earlier versions left, and how many of the migrations each had run. Steps are
// only ever added at the end, so these numbers last.
table OldDatabase         | steps: Size {
  before_checks           | 6   // Its last step was create_saved_filter.
  before_first_admin_rule | 11  // check_observation_is_noted
  before_changes          | 12  // first_admin_has_no_stored_token
  before_limit_of_2010    | 16  // create_label_since_move
}

// The server starts on that database, once `inserts` have run, and upgrades it.
fn with_upgrade(earlier: OldDatabase, inserts: [Sql], scene: fn()) {
  test_db.run(main, database.Migrations.steps[..earlier.steps], inserts: inserts, scene)
}

// Like `with_everything_filter`, but the operator, the filter and the `observed` rows are from
// before an upgrade.
fn with_old_rows(earlier: OldDatabase, observed: Sql, scene: fn(TestClient, TestClient, Text)) {
  inserts: [Sql] = [
    "insert into account (name, role) values ('probe', 'probe'), ('ann', 'operator')",
    "insert into saved_filter (operator_id, name, expression) values (3, 'all', 'true')",
    observed,
  ]
  with_upgrade(earlier, inserts, () => {
    scene(add_account("new probe", "probe"), with_new_token("ann", 3), "/filters/1")
  })
}

// ## Accounts

test "only the admin adds accounts" {
  with_server(() => {
    body = `{"name":"ann","role":"operator"}`
    expect anonymous().post("/accounts", body).status() == 401
    expect with_token("guesser", "not the admin's token").post("/accounts", body).status() == 401
    expect admin().post("/accounts", body).int_at("id") == 2
    expect admin().post("/accounts", `{"name":"bo","role":"king"}`).status() == 400
  })
}

test "a token works until the admin replaces or revokes it" {
  with_server(() => {
    ann = add_account("ann", "operator")
    expect admin().get("/accounts").text_at("items.1.name") == "ann"
    expect ann.get("/accounts").status() == 403
    expect ann.post("/accounts/2/token", "").status() == 403
    expect ann.delete("/accounts/2/token").status() == 403

    renewed = with_new_token("ann", 2)
    expect ann.get("/accounts").status() == 401 and renewed.get("/accounts").status() == 403
    expect admin().delete("/accounts/2/token").status() == 204
    expect renewed.get("/accounts").status() == 401
    expect admin().post("/accounts/9/token", "").status() == 404
  })
}

test "the first admin's token is a setting, so no route claims to replace or revoke it" {
  with_server(() => {
    for reply in [admin().delete("/accounts/1/token"), admin().post("/accounts/1/token", "")] {
      expect reply.status() == 409 and reply.contains("ADMIN_TOKEN")
    }
  })
}

test "once the admin is told that a token is replaced or revoked, it no longer signs in" {
  (id, is_revoking) = (each(1..=4), each(false, true))
  with_server(() => {
    var holders: List<TestClient> = [admin()]
    for role in Role.all { holders.push(add_account("other {role}", role.name)) }
    (holder, path) = (holders[id - 1], "/accounts/{id}/token")
    reply = if is_revoking { admin().delete(path) } else { admin().post(path, "") }
    expect (holder.get("/accounts").status() == 401) == (reply.status() < 300)
    expect reply.status() < 300 or id == 1
  })
}

test "an upgrade ends a token that was issued to the first admin, and no other" {
  inserts: [Sql] = [
    "update account set token_hash = sha256('first') where id = 1",
    "insert into account (name, role, token_hash) values ('second', 'admin', sha256('second'))",
  ]
  with_upgrade(:before_first_admin_rule, inserts, () => {
    expect with_token("first", "first").get("/accounts").status() == 401
    expect with_token("second", "second").get("/accounts").status() == 200
    expect admin().get("/accounts").status() == 200
  })
}

// ## The log of changes to tokens

// The library's own lines about a route are left out. They only say that it was called.
fn token_lines(since: scenarios.Checkpoint) -> List<Text> {
  since.log_lines().filter_map(line => line.cut_text("token: ").1.map(said => Text(said)))
}

// Account 2 is a probe, 3 an operator and 4 an admin.
fn add_three_accounts() -> List<TestClient> {
  Role.all.map(role => add_account("a {role}", role.name))
}

test "the log says which admin issued or revoked whose token, and holds no token" {
  with_server(() => {
    other_admin = add_three_accounts()[2]
    since = checkpoint()
    token = admin().post("/accounts/3/token", "").text_at("token")
    expect with_token("ann", token).get("/filters").status() == 200
    expect other_admin.delete("/accounts/3/token").status() == 204
    wait(2m)
    expect token_lines(since)
      == ["account 1 issued a token for account 3", "account 4 revoked account 3's token"]
    for secret in [token, codec.hex(sha256.sha256(token)), Text(admin_token)] {
      expect not since.was_logged(secret)
    }
  })
}

fn change_token(caller: TestClient, id: Int, is_revoking: Bool) -> scenarios.Reply {
  path = "/accounts/{id}/token"
  if is_revoking { caller.delete(path) } else { caller.post(path, "") }
}

fn line_for(by: Int, id: Int, is_revoking: Bool) -> Text {
  if is_revoking { return "account {by} revoked account {id}'s token" }
  "account {by} issued a token for account {id}"
}

test "whoever asks about whichever token, there's one line if it's done and none if it's refused" {
  (by, id, is_revoking) = (each(1..=5), each(1, 3, 4, 999), each(false, true))
  with_server(() => {
    callers = [admin()] + add_three_accounts() + [anonymous()]
    since = checkpoint()
    expected = if by == 5 {
      401
    } else if by is 2 | 3 {
      403
    } else {
      match id {
        1 => 409
        999 => 404
        else => if is_revoking { 204 } else { 201 }
      }
    }

    expect change_token(callers[by - 1], id, is_revoking).status() == expected
    lines: List<Text> = if expected < 300 { [line_for(by, id, is_revoking)] } else { [] }
    expect token_lines(since) == lines
  })
}

test "the line has the account's number, however the path spells it" {
  with_server(() => {
    _ = add_three_accounts()
    for id in ["03", "+3", "%33", "%2B3", "3%20", "3.0", "3e0", "0x3"] {
      since = checkpoint()
      status = admin().post("/accounts/{id}/token", "").status()
      lines: List<Text> = if status == 201 { [line_for(1, 3, false)] } else { [] }
      expect status is 201 | 404 and token_lines(since) == lines
    }
  })
}

test "when admins change one token at once, each change gets one line" {
  with_server(() => {
    admins = [(1, admin()), (4, add_three_accounts()[2])]
    since = checkpoint()
    lines = tasks.map_index(6, i => {
      ((by, caller), is_revoking) = (admins[i % 2], i >= 3)
      expect change_token(caller, 3, is_revoking).status() < 300
      line_for(by, 3, is_revoking)
    })

    expect token_lines(since).sorted() == lines.sorted()
  })
}

test "whatever fails, an admin who is told of a change to a token is named in the log" {
  set_time_limit(5m)
  is_revoking = each(false, true)
  with_server(() => {
    [_, ann, other_admin] = add_three_accounts() else panic("there are three")
    (caller, since) = (other_admin.with_header("idempotency-key", "k"), checkpoint())
    first = simulate(() => change_token(caller, 3, is_revoking))
    if first.end is :status(201 | 204) {
      expect token_lines(since) == [line_for(4, 3, is_revoking)]
    }

    if not token_lines(since).is_empty() { expect ann.get("/filters").status() == 401 }

    // The first try may have been saved without a reply or a line.
    expect change_token(caller, 3, is_revoking).status() < 300
    expect (token_lines(since).last() else "nothing") == line_for(4, 3, is_revoking)
  })
}

test "an admin can't keep a change out of the log by hanging up" {
  set_time_limit(5m)
  is_revoking = each(false, true)
  with_server(() => {
    [_, ann, other_admin] = add_three_accounts() else panic("there are three")
    since = checkpoint()
    _ = simulate(only: [:cancel], () => change_token(other_admin, 3, is_revoking))
    wait(1m)
    is_changed = ann.get("/filters").status() == 401
    lines: List<Text> = if is_changed { [line_for(4, 3, is_revoking)] } else { [] }
    expect token_lines(since) == lines
  })
}

test "a revocation is carried out and logged, even under a key that has been used" {
  with_server(() => {
    _ = add_three_accounts()
    (caller, since) = (admin().with_header("idempotency-key", "k"), checkpoint())
    for _ in 0..2 { expect caller.delete("/accounts/3/token").status() == 204 }
    ann = with_new_token("ann", 3)
    expect caller.delete("/accounts/3/token").status() == 204
    expect ann.get("/filters").status() == 401

    (revoked, issued) = (line_for(1, 3, true), line_for(1, 3, false))
    expect token_lines(since) == [revoked, revoked, issued, revoked]
  })
}

test "whatever was asked before, under whatever keys, a change to a token ends all earlier ones" {
  set_time_limit(2m)
  var rng = random.new(each(1, 2, 3))
  with_server(() => {
    admins = [(1, admin()), (4, add_three_accounts()[2])]
    var issued = List<(Int, TestClient)>()
    for _ in 0..40 {
      ((by, keyless), id, is_revoking) = (admins[rng.below(2)], 2 + rng.below(2), rng.below(2) == 0)
      key = ["", "a", "b"][rng.below(3)]
      caller = if key == "" { keyless } else { keyless.with_header("idempotency-key", key) }

      // Some keys have been used for another kind of write.
      if rng.below(8) == 0 { _ = caller.post("/accounts", `{"name":"bo","role":"probe"}`) }

      since = checkpoint()
      reply = change_token(caller, id, is_revoking)
      expect reply.status() == if is_revoking { 204 } else { 201 }
      expect token_lines(since) == [line_for(by, id, is_revoking)]
      for (owner, holder) in issued {
        if owner == id { expect holder.get("/accounts").status() == 401 }
      }

      if not is_revoking {
        holder = with_token("holder", reply.text_at("token"))
        expect holder.get("/accounts").status() == 403
        issued.push((id, holder))
      }
    }
  })
}

test "another write still can't use a key twice" {
  with_server(() => {
    caller = admin().with_header("idempotency-key", "k")
    for _ in 0..2 {
      expect caller.post("/accounts", `{"name":"ann","role":"probe"}`).int_at("id") == 2
    }

    reused = caller.post("/accounts", `{"name":"bo","role":"probe"}`)
    expect reused.status() == 409 and reused.contains("key_reused")
  })
}

// ## Requests that span a revocation

// Sends all but a request's last byte, and calls `meanwhile`. That byte follows a second later.
// Returns the reply's status.
fn hold(client: TestClient, method: Str, path: Str, body: Str, meanwhile: fn()) -> Int {
  var head = "{method} {path} HTTP/1.1\r\nhost: 127.0.0.1\r\ncontent-type: application/json\r\n"
  for (name, value) in client.headers { head.add("{name}: {value}\r\n") }
  request = "{head}content-length: {body.size}\r\n\r\n{body}".into_bytes()
  (start_of_it, last_byte) = (request[..request.size - 1], request[request.size - 1..])
  expect scenarios.write_bytes("held", start_of_it, 100ms).bytes().is_empty()

  meanwhile()
  wait(1s)
  reply = scenarios.write_bytes("held", last_byte, 5s).bytes().utf8_lossy()
  scenarios.close("held")
  reply.split(' ').get(1)?.to_int() else panic("there's a status line")
}

test "an admin's token can't undo its own revocation or replacement" {
  is_revoking = each(false, true)
  with_server(() => {
    (leaked, since) = (add_account("second admin", "admin"), checkpoint())
    var renewed: TestClient? = none
    status = hold(leaked, "POST", "/accounts/2/token", `{}`, () => {
      told = change_token(admin(), 2, is_revoking)
      expect told.status() == if is_revoking { 204 } else { 201 }
      if not is_revoking { renewed = with_token("second admin", told.text_at("token")) }
    })

    expect status == 401
    expect token_lines(since) == [line_for(1, 2, is_revoking)]
    if renewed is some(rightful) { expect rightful.get("/accounts").status() == 200 }
  })
}

// A request that succeeds, once `with_something_to_change` has run.
data Write { route: Text, by: Role, path: Text, body: Text = "\{}", status: Int }

fn one_of_each_write() -> List<Write> {
  (account, filter) = (`{"name":"bo","role":"admin"}`, filter_body("new", "false"))
  observed = seen("a.net", :orphaned_ds).body()
  [
    Write { route: "POST /accounts", by: :admin, path: "/accounts", body: account, status: 201 },
    Write { route: "POST /accounts/:id/token", by: :admin, path: "/accounts/3/token", status: 201 },
    Write {
      route: "DELETE /accounts/:id/token",
      by: :admin,
      path: "/accounts/3/token",
      status: 204,
    },
    Write {
      route: "POST /observations",
      by: :probe,
      path: "/observations",
      body: observed,
      status: 201,
    },
    Write { route: "POST /filters", by: :operator, path: "/filters", body: filter, status: 201 },
    Write {
      route: "PUT /filters/:id",
      by: :operator,
      path: "/filters/1",
      body: filter,
      status: 200,
    },
    Write { route: "DELETE /filters/:id", by: :operator, path: "/filters/1", status: 204 },
  ]
}

// The scene gets a client in this role, and its account's number.
fn with_something_to_change(role: Role, scene: fn(TestClient, Int)) {
  with_server(() => {
    clients = add_three_accounts()
    _ = save_filter(clients[1], "true")
    scene(clients[Int(role)], Int(role) + 2)
  })
}

test "the tests below try every route that can write" {
  with_server(() => {
    served = scenarios.served_routes().filter(route => route.0 != "GET")
    expect served.map(((method, pattern)) => "{method} {pattern}").sorted()
      == one_of_each_write().map(write => write.route).sorted()
  })
}

test "a write that's held while its token is revoked or replaced gets 401, and changes nothing" {
  (write, is_revoking) = (each(one_of_each_write()), each(false, true))
  with_something_to_change(write.by, (client, id) => {
    var when_told = List<scenarios.StoredRow>()
    status = hold(client, write.route.cut(' ').0, write.path, write.body, () => {
      expect change_token(admin(), id, is_revoking).status() < 300
      when_told = test_db.read_rows()
    })

    expect (write.route, status) == (write.route, 401)
    expect test_db.read_rows() == when_told
  })
}

test "a write that's held while another account's token is revoked succeeds" {
  write = each(one_of_each_write())
  with_something_to_change(write.by, (client, _) => {
    _ = add_account("other", write.by.name)
    var when_told = List<scenarios.StoredRow>()
    status = hold(client, write.route.cut(' ').0, write.path, write.body, () => {
      expect admin().delete("/accounts/5/token").status() == 204
      when_told = test_db.read_rows()
    })

    expect (write.route, status) == (write.route, write.status)
    expect test_db.read_rows() != when_told
  })
}

test "a held write that would change nothing gets its usual answer, though its token has ended" {
  with_everything_filter((probe, ann, _) => {
    (keyed, body) = (probe.with_header("idempotency-key", "k"), seen("a.net", :orphaned_ds).body())
    expect keyed.post("/observations", body).status() == 201
    repeated = hold(keyed, "POST", "/observations", body, () => {
      expect admin().delete("/accounts/2/token").status() == 204
    })

    expect repeated == 201 and history_of(ann, "a.net", 20) == [1]

    malformed = hold(add_account("west", "probe"), "POST", "/observations", `{}`, () => {
      expect admin().delete("/accounts/4/token").status() == 204
    })

    expect malformed == 400
  })
}

// ## Observations

test "an observation is labelled, and is kept as it was posted" {
  with_server(() => {
    (probe, ann) = (add_account("probe", "probe"), add_account("ann", "operator"))
    body = seen("Shop.Example.NET.", :orphaned_ds).body()
    posted = probe.post("/observations", body)
    expect posted.status() == 201 and posted.text_at("reason") == "orphaned_ds"

    kill()
    start([])
    kept = ann.get("/observations/{posted.int_at("id")}")
    expect kept.body == posted.body
    expect kept.text_at("zone") == "shop.example.net" and kept.text_at("label") == "bogus"
    expect kept.text_at("observed_at") == recently and kept.int_at("probe_id") == 2
    expect body.contains(kept.json_at("ds")) and body.contains(kept.json_at("keys"))
    expect ann.get("/observations/99").status() == 404
  })
}

test "the reply shows the stored time, however finely the probe gave it" {
  with_server(() => {
    (probe, ann) = (add_account("probe", "probe"), add_account("ann", "operator"))
    for at in [
      "2027-03-01T08:00:00.1234567Z", "2010-12-31T23:59:59.9999999Z", "2010-01-01T00:00:00Z",
    ] {
      posted = post(probe, seen("a.net", :validated, at))
      expect ann.get("/observations/{posted.int_at("id")}").body == posted.body
    }
  })
}

test "the parent's status decides before the child's records do" {
  with_server(() => {
    probe = add_account("probe", "probe")
    for (reason, label) in [
      (Reason.validated, "secure"),
      (:parent_insecure, "insecure"),
      (:parent_bogus, "bogus"),
    ] {
      expect post(probe, seen("a.net", reason)).text_at("label") == label
    }
  })
}

test "a zone's history is listed newest first" {
  with_server(() => {
    (probe, ann) = (add_account("probe", "probe"), add_account("ann", "operator"))
    _ = observe(probe, seen("0/25.a.net", :validated, "2027-02-02T00:00:00Z"))
    _ = observe(probe, seen("0/25.a.net", :no_ds, "2027-02-01T00:00:00Z"))
    _ = observe(probe, seen("b.net", :orphaned_ds))
    first = ann.get("/observations?zone=0/25.A.net.&limit=1")
    second = ann.get("/observations?zone=0/25.a.net&after={first.text_at("next")}")
    expect first.text_at("items.0.label") == "secure"
    expect second.text_at("items.0.label") == "insecure" and second.int_at("items.size") == 1
  })
}

test "a history needs a valid zone, and is empty if that was never observed" {
  with_server(() => {
    ann = add_account("ann", "operator")
    empty = ann.get("/observations?zone=never.example")
    expect empty.status() == 200 and empty.body == `{"items":[]}`
    for path in ["/observations?zone=a..net", "/observations"] {
      refused = ann.get(path)
      expect refused.status() == 400 and refused.text_at("field") == "zone"
    }
  })
}

test "at one time, a history has the worst label first, and then the last to arrive" {
  with_everything_filter((probe, ann, path) => {
    a = observe(probe, seen("a.example.net", :signature_failed, on_the_day("01:00")))
    b = observe(probe, seen("a.example.net", :signature_failed, on_the_day("01:00")))
    c = observe(probe, seen("a.example.net", :no_ds, on_the_day("01:00")))
    d = observe(probe, seen("a.example.net", :validated, on_the_day("01:00")))
    e = observe(probe, seen("a.example.net", :signature_failed, on_the_day("00:00")))
    for limit in [20, 1] {
      expect history_of(ann, "a.example.net", limit) == [b, a, c, d, e]
    }

    expect ann.get("{path}/results").int_at("items.0.observation_id") == b
  })
}

// There are few times, so many are tied.
fn random_posts(seed: Int, count: Int) -> List<Seen> {
  var rng = random.new(seed)
  List.filled_by(
    count,
    _ => seen(
      ["a.example.net", "b.example.net", "c.example.net"][rng.below(3)],
      [Reason.validated, :validated, :no_ds, :orphaned_ds][rng.below(4)],
      at_minute(rng.below(9)),
    ),
  )
}

// A transaction that runs again leaves a gap in the ids, so they can't be `numbered`.
fn observe_at_once(probe: TestClient, all: [Seen]) -> List<Sent> {
  tasks.map_index(all.size, i => Sent { id: observe(probe, all[i]), seen: all[i] })
}

test "after random and racing posts, each history is in order, and begins as its result does" {
  set_time_limit(2m)
  (all, at_once) = (random_posts(each(1, 2), 42), each(1, 6))
  with_everything_filter((probe, ann, path) => {
    var sent = List<Sent>()
    for batch in all.chunks(at_once) {
      sent.append(observe_at_once(probe, batch))
      for result in items_of(ann, "{path}/results?") {
        name = result.at("zone").text()
        history = history_of(ann, name, 2 + sent.size % 5)
        expect history[0] == result.at("observation_id").int()
        expect history == model.history(sent, name).map(one => one.id)
      }
    }
  })
}

test "only probes post observations, and only operators read them" {
  with_server(() => {
    (probe, ann) = (add_account("probe", "probe"), add_account("ann", "operator"))
    body = seen("a.net", :validated).body()
    expect anonymous().post("/observations", body).status() == 401
    for other in [ann, admin()] { expect other.post("/observations", body).status() == 403 }
    expect probe.post("/observations", body).int_at("id") == 1
    for other in [probe, admin()] { expect other.get("/observations/1").status() == 403 }
  })
}

test "a malformed observation is refused, and nothing is guessed" {
  with_server(() => {
    (probe, good) = (add_account("probe", "probe"), seen("a.net", :no_ds).body())
    for body in [
      good.replace(`"ds":[],`, ""),
      good.replace(`"ds":[]`, `"ds":null`),
      good.replace(
        `"ds":[]`,
        `"ds":[{"key_tag":65536,"algorithm":1,"digest_type":2,"digest":"00"}]`,
      ),
      good.replace(`"ds":[]`, `"ds":[{"key_tag":1,"algorithm":1,"digest_type":2,"digest":"0g"}]`),
      good.replace(`,"signature":"verified"`, ""),
      good.replace(`"parent_status":"secure",`, ""),
      good.replace("a.net", "a..net"),
      good.replace("north", ""),
      good.replace("north", `no\u0000rth`),
      good.replace("AQID", "not base64"),
    ] {
      expect body != good and probe.post("/observations", body).status() == 400
    }

    expect test_db.rows("select id from observation").is_empty()
  })
}

test "an observation may have 256 KiB, and no more" {
  with_everything_filter((probe, ann, _) => {
    largest = seen("a.net", :validated).body().pad_end(262_144)
    expect probe.post("/observations", largest).status() == 201
    expect probe.post("/observations", "{largest} ").status() == 413
    expect history_of(ann, "a.net", 20) == [1]
  })
}

test "an observation from the future is refused, beyond a little clock skew" {
  with_server(() => {
    probe = add_account("probe", "probe")
    for (at, status) in [
      ("2027-03-01T09:04:00Z", 201),
      ("2027-03-01T09:06:00Z", 400),
      ("9999-12-31T00:00:00Z", 400),
      ("2010-01-01T00:00:00Z", 201),
    ] {
      expect post(probe, seen("a.net", :validated, at)).status() == status
    }
  })
}

test "an observation from before 2010 is refused, and nothing is stored" {
  with_everything_filter((probe, ann, path) => {
    for at in ["1970-01-01T00:05:00Z", "2009-12-31T23:59:59Z", "2010-01-01T00:30:00+01:00"] {
      refused = post(probe, seen("a.net", :orphaned_ds, at))
      expect refused.status() == 400 and refused.text_at("field") == "observed_at"
      expect ann.get("/observations?zone=a.net").int_at("items.size") == 0
    }

    expect post(probe, seen("a.net", :orphaned_ds, "2010-01-01T00:00:00Z")).status() == 201
    expect changes_of(ann, path, query: "from=1970-01-01T00:00:00Z") == ["a.net 2010-01-01T00:00"]
  })
}

test "an observation is stored just if its time is from 2010 on, in whichever time zone" {
  with_server(() => {
    (probe, ann) = (add_account("probe", "probe"), add_account("ann", "operator"))
    var stored = 0
    for (local, minutes_into_2010) in [
      ("1970-01-01T00:00:00", -21_038_400),
      ("2000-01-01T00:00:00", -5_260_320),
      ("2009-12-31T10:00:00", -840),
      ("2009-12-31T23:59:59.9999999", -1),
      ("2010-01-01T00:00:00", 0),
      ("2010-01-01T00:00:59.9999999", 0),
      ("2010-01-01T14:00:00", 840),
    ] {
      for (offset, minutes_ahead) in [
        ("Z", 0),
        ("+00:01", 1),
        ("-00:01", -1),
        ("+14:00", 840),
        ("-14:00", -840),
      ] {
        at = "{local}{offset}"
        is_believed = minutes_into_2010 - minutes_ahead >= 0
        status = post(probe, seen("a.net", :orphaned_ds, at)).status()
        expect (at, status) == (at, if is_believed { 201 } else { 400 })
        if is_believed { stored += 1 }
      }
    }

    expect ann.get("/observations?zone=a.net").int_at("items.size") == stored
  })
}

test "an observation from before 2010 that's already stored still counts" {
  long_ago = "1970-01-01T00:05:00.000Z"
  stored = insert_first(seen("a.example.net", :signature_failed, long_ago))
  with_old_rows(:before_limit_of_2010, stored, (probe, ann, path) => {
    expect ann.get("/observations?zone=a.example.net").text_at("items.0.observed_at") == long_ago
    expect results_of(ann, save_filter(ann, "observed_at < 1971-01-01", "old"))
      == ["a.example.net bogus"]

    _ = observe(probe, seen("a.example.net", :validated, on_the_day("00:00")))
    expect first_result(ann, path) == "secure 00:00 00:00 bogus"
    expect changes_of(ann, path) == ["a {briefly(long_ago)}", "a 00:00"]
  })
}

test "a retry under the same key is stored once, even if a reply is lost" {
  with_server(() => {
    probe = add_account("probe", "probe").with_header("idempotency-key", "k")
    _ = simulate(only: [:lost_reply], () => post(probe, seen("a.net", :validated)))
    expect post(probe, seen("a.net", :validated)).status() == 201
    expect test_db.rows("select id from observation").size == 1
  })
}

// ## Keys that resolvers won't use

fn key_of(flags: u16, public_key: Str) -> Key {
  Key {
    flags,
    algorithm: 15,
    public_key: codec.from_base64(public_key) else panic("the test's key is invalid"),
    signature: :verified,
  }
}

fn ds_of(key_tag: u16, digest: Str) -> Ds {
  bytes = codec.from_hex(digest) else panic("the test's digest is invalid")
  Ds { key_tag, algorithm: 15, digest_type: 2, digest: Digest { bytes } }
}

// These are example.com's.
const revoked_key = key_of(385, "l02Woi0iS8Aa25FQkUd9RMzZHJpBoRQwAQEX1SxZJA4=")
const good_key = key_of(257, "zPnZ/QwEe7S8C5SPz2OfS5RR40ATk2/rYnE9xHIEijs=")
const revoked_ds = ds_of(3741, "46642280d5286055932ca86b5adfb891e49a4c3e1b0af67f44745637a42e9f35")
const good_ds = ds_of(35217, "401781b934e392de492ec77ae2e15d70f6575a1c0bc59c5275c04ebe80c6614c")
const only_revoked = Records { ds: [revoked_ds], keys: [revoked_key] }

// Posts these records of example.com's, which have to get this label and reason. Returns the
// explanation.
fn judged_as(probe: TestClient, records: Records, label: Label, reason: Reason) -> Text {
  posted = post(probe, Seen { ..seen("example.com", reason), records })
  expect posted.status() == 201
  expect posted.text_at("label") == label.name and posted.text_at("reason") == reason.name
  posted.text_at("explanation")
}

test "a zone whose only DS record matches a revoked key is bogus" {
  with_server(() => {
    probe = add_account("probe", "probe")
    for signature in Signature.all {
      key = Key { ..revoked_key, signature }
      expected = "No matching key is usable: "
        + "DS 3741 (algorithm 15, digest type 2) matches a key that is revoked."
      for records in [
        Records { ds: [revoked_ds], keys: [key] },
        Records { ds: [revoked_ds], keys: [key, good_key] },
      ] {
        expect judged_as(probe, records, :bogus, :key_unusable) == expected
      }
    }
  })
}

test "a filter finds the zones whose keys are unusable" {
  with_server(() => {
    (probe, ann) = (add_account("probe", "probe"), add_account("ann", "operator"))
    _ = judged_as(probe, only_revoked, :bogus, :key_unusable)
    _ = observe(probe, seen("a.net", :orphaned_ds))
    path = save_filter(ann, "reason = 'key_unusable'")
    expect results_of(ann, path) == ["example.com bogus"]
    expect download_of(ann, path) == ["example.com bogus"]
    expect ann.get("{path}/summary").body == `{"secure":0,"insecure":0,"bogus":1}`
  })
}

test "a key needs the zone key flag, protocol 3 and a public key, and no other flag" {
  with_server(() => {
    (probe, usable) = (add_account("probe", "probe"), Key { ..revoked_key, flags: 257 })
    for (key, ds, flaw) in [
      (
        Key { ..usable, flags: 1 },
        ds_of(3357, "f9777a1475cbd952985ee9271ee6f2e5edba00ddda197457037aafe315683f25"),
        "lacks the zone key flag",
      ),
      (
        Key { ..usable, protocol: 2 },
        ds_of(3357, "cfeda812ff30ebd5a36ff5380d49b57d9e62e808dcdc6c67c18c35ef2b476e70"),
        "has a protocol other than 3",
      ),
      (
        Key { ..usable, public_key: [] },
        ds_of(1040, "184f6aa80414c9478ab2131ba1e6bf766f18c45fffa47113c458e5ef527e8c44"),
        "has an empty public key",
      ),
    ] {
      explanation = judged_as(probe, Records { ds: [ds], keys: [key] }, :bogus, :key_unusable)
      expect explanation.ends_with("a key that {flaw}.")
    }

    for (flags, ds) in [
      (256, ds_of(3612, "98c8f7b354d3ec98d8c63fc11e8c7d64e596a7c017f64c0a00e6e407abc7e3b7")),
      (259, ds_of(3615, "dc471be1b7e393319a77135b1de144b778069792ebc6de84c4a8259a1016c776")),
    ] {
      records = Records { ds: [ds], keys: [Key { ..usable, flags: u16(flags) }] }
      _ = judged_as(probe, records, :secure, :validated)
    }
  })
}

test "beside a revoked key, the usable one decides" {
  with_server(() => {
    probe = add_account("probe", "probe")
    for (signature, label, reason) in [
      (Signature.verified, Label.secure, Reason.validated),
      (:failed, :bogus, :signature_failed),
      (:unchecked, :bogus, :signature_unchecked),
    ] {
      records = Records {
        ds: [revoked_ds, good_ds],
        keys: [revoked_key, Key { ..good_key, signature }],
      }

      explanation = judged_as(probe, records, label, reason)
      expect explanation.contains("DS 35217") and not explanation.contains("DS 3741")
    }
  })
}

test "an orphan, no DS records or an insecure parent decides before a revoked key does" {
  with_server(() => {
    probe = add_account("probe", "probe")
    orphaned = Records { ..only_revoked, ds: [revoked_ds, good_ds] }
    expect judged_as(probe, orphaned, :bogus, :orphaned_ds)
      == "The parent's DS 35217 (algorithm 15, digest type 2) matches none of the child's keys."
    _ = judged_as(probe, Records { ..only_revoked, ds: [] }, :insecure, :no_ds)
    below_insecure = Records { ..only_revoked, parent_status: :insecure }
    _ = judged_as(probe, below_insecure, :insecure, :parent_insecure)
  })
}

test "a zone that was called secure by a revoked key keeps that label until it's next observed" {
  mislabelled = Seen { ..seen("example.com", :validated, at_minute(0)), records: only_revoked }
  with_old_rows(:before_changes, insert_before_changes([mislabelled]), (probe, ann, path) => {
    expect results_of(ann, path) == ["example.com secure"]

    _ = judged_as(probe, only_revoked, :bogus, :key_unusable)
    expect results_of(ann, path) == ["example.com bogus"]
    history = ann.get("/observations?zone=example.com")
    expect history.int_at("items.size") == 2
    expect history.text_at("items.0.label") == "bogus"
      and history.text_at("items.1.label") == "secure"
  })
}

// ## The latest observation

// Each zone's name, label and registrar, straight from the database.
fn current_state() -> List<Text> {
  test_db.rows("select zone || ' ' || label || ' ' || registrar from delegation order by tree_key")
    .map(row => copy row[0] else panic("no column is null"))
}

test "a later observation replaces a zone's label, and a delayed one doesn't" {
  with_server(() => {
    probe = add_account("probe", "probe")
    _ = observe(probe, seen("a.net", :orphaned_ds, at_minute(1)))
    _ = observe(probe, seen("A.NET.", :validated, at_minute(3), "south"))
    expect current_state() == ["a.net secure south"]
    expect post(probe, seen("a.net", :orphaned_ds, at_minute(2))).status() == 201
    expect current_state() == ["a.net secure south"]

    // That's earlier too, though it's written with a later hour.
    _ = observe(probe, seen("a.net", :orphaned_ds, "2026-12-01T02:02:00+02:00"))
    expect current_state() == ["a.net secure south"]
  })
}

test "of two observations at the same time, the worse wins, and then the last to arrive" {
  with_server(() => {
    probe = add_account("probe", "probe")
    for one in [
      seen("a.net", :orphaned_ds),
      seen("a.net", :validated),
      seen("b.net", :validated),
      seen("b.net", :no_ds),
      seen("c.net", :validated),
      seen("c.net", :validated, registrar: "south"),
    ] {
      _ = observe(probe, one)
    }

    expect current_state() == ["a.net bogus north", "b.net insecure north", "c.net secure south"]
  })
}

test "when probes post a new zone at once, all are stored and the latest wins" {
  with_server(() => {
    probes = [add_account("east", "probe"), add_account("west", "probe")]
    minutes = [2, 6, 1, 5, 3, 4]
    statuses = tasks.map_index(6, i => {
      reason: Reason = if minutes[i] == 6 { :orphaned_ds } else { :validated }
      post(probes[i % 2], seen("a.net", reason, at_minute(minutes[i]))).status()
    })

    expect statuses.all(status => status == 201)
    expect test_db.rows("select id from observation").size == 6
    expect current_state() == ["a.net bogus north"]
  })
}

test "whatever fails, an observation and its zone's label are saved together" {
  set_time_limit(5m)
  with_server(() => {
    probe = add_account("probe", "probe")
    _ = observe(probe, seen("a.net", :validated, at_minute(1)))
    reply = simulate(() => post(probe, seen("a.net", :orphaned_ds, at_minute(2))))
    is_stored = test_db.rows("select id from observation").size == 2
    expect is_stored or reply.end is not :status(201)
    expect current_state() == [if is_stored { "a.net bogus north" } else { "a.net secure north" }]
  })
}

fn point_zone_at(id: Int) -> Sql {
  """
    update delegation
    set (zone, observed_at, label, reason, explanation, registrar, parent_status, observation_id) = (
      select zone, observed_at, label, reason, explanation, registrar, parent_status, id
      from observation where id = {id})
    """
}

fn observation_only(name: Str, reason: Reason, minute: Int) -> Sql {
  insert_observations([seen(name, reason, at_minute(minute))])
}

test "the database refuses any write that parts a zone from its latest observation" {
  with_server(() => {
    probe = add_account("probe", "probe")
    for (reason, minute) in [(Reason.orphaned_ds, 1), (:no_ds, 2), (:no_ds, 2), (:validated, 2)] {
      _ = observe(probe, seen("a.net", reason, at_minute(minute)))
    }

    start_zone_as_secure: Sql = """
      insert into delegation
      select 'net.b.', zone, 'secure', reason, explanation, registrar, parent_status, observed_at, id,
        observed_at
      from observation where zone = 'b.net'
      """
    cases: List<(Text, List<Sql>)> = [
      ("observation_never_changes", ["update observation set ds = '[]' where id = 1"]),
      ("observation_is_kept", ["delete from observation where id = 1"]),
      ("delegation_is_kept", ["delete from delegation"]),
      ("55000", ["truncate delegation"]),  // That's db_rules' code for a truncation.
      ("55000", ["truncate observation cascade"]),
      ("delegation_is_a_copy", ["update delegation set zone = 'b.net'"]),
      ("delegation_is_a_copy", ["update delegation set observed_at = now()"]),
      ("delegation_is_a_copy", ["update delegation set label = 'bogus'"]),
      ("delegation_is_a_copy", ["update delegation set reason = 'parent_insecure'"]),
      ("delegation_is_a_copy", ["update delegation set explanation = ''"]),
      ("delegation_is_a_copy", ["update delegation set registrar = 'south'"]),
      ("delegation_is_a_copy", ["update delegation set parent_status = 'insecure'"]),
      ("delegation_is_a_copy", ["update delegation set observation_id = 4"]),
      ("delegation_is_a_copy", [observation_only("b.net", :orphaned_ds, 1), start_zone_as_secure]),
      ("delegation_only_advances", [point_zone_at(1)]),  // It's older,
      ("delegation_only_advances", [point_zone_at(2)]),  // or arrived first,
      ("delegation_only_advances", [point_zone_at(4)]),  // or has a better label.
      ("delegation_only_advances", ["update delegation set tree_key = 'net.b.'"]),
      ("observation_is_noted", [observation_only("b.net", :validated, 1)]),
      ("observation_is_noted", [observation_only("a.net", :validated, 3)]),
      ("observation_is_noted", [observation_only("a.net", :orphaned_ds, 2)]),
      ("observation_is_noted", [observation_only("a.net", :no_ds, 2)]),
    ]
    for (rule, statements) in cases {
      why = refusal_of(statements) else "it was committed"
      expect why.contains(rule)
    }

    expect refusal_of([point_zone_at(3), observation_only("a.net", :validated, 1)]) is none
    expect current_state() == ["a.net insecure north"]
  })
}

test "a database from before those rules keeps its zones, and takes new observations" {
  stored = insert_before_changes([seen("a.net", :orphaned_ds, at_minute(2), "east")])
  with_old_rows(:before_checks, stored, (probe, _, _) => {
    for (minute, state) in [(1, "a.net bogus east"), (3, "a.net secure north")] {
      expect post(probe, seen("a.net", :validated, at_minute(minute))).status() == 201
      expect current_state() == [state]
    }

    expect refusal_of(["delete from delegation"]) is not none
  })
}

// ## Saved filters

test "an operator saves, lists, replaces and deletes a filter" {
  with_server(() => {
    ann = add_account("ann", "operator")
    path = save_filter(ann, "suffix = 'Example.net'")
    expect ann.get("/filters").text_at("items.0.filter") == "suffix = 'Example.net'"
    expect ann.put(path, filter_body("renamed", "true")).status() == 200
    expect ann.get(path).body == `{"id":1,"name":"renamed","filter":"true"}`
    expect ann.delete(path).status() == 204
    expect ann.get(path).status() == 404 and ann.get("/filters").int_at("items.size") == 0
  })
}

test "a filter that couldn't be applied is never saved" {
  with_server(() => {
    ann = add_account("ann", "operator")
    path = save_filter(ann, "true")
    for filter in [
      "",
      "suffix = ",
      "suffix like 'net'",
      "owner = 'ann'",
      "tree_key = 'net.'",
      "^suffix = 'net'",
      "registrar = 5",
      "registrar = 'a\u{0}'",
      "observed_at contains 'x'",
      "account.name = 'admin'",
      "previous_label = 'broken'",
      "label_since = 'yesterday'",
      "until = null",
      "place = null",
      "dotted_zone contains 'net.'",
      "zone = dotted_zone",
      "snapshot = null",
      "true; drop table delegation",
      "true{" ".repeat(3997)}",
    ] {
      expect ann.post("/filters", filter_body("new", filter)).status() == 400
      expect ann.put(path, filter_body("new", filter)).status() == 400
    }

    expect ann.get("/filters").json_at("items") == `[{"id":1,"name":"mine","filter":"true"}]`
  })
}

test "a filter is its operator's alone" {
  with_server(() => {
    (ann, bo) = (add_account("ann", "operator"), add_account("bo", "operator"))
    path = save_filter(ann, "true")
    expect bo.get("/filters").int_at("items.size") == 0
    for (other, status) in [(bo, 404), (add_account("probe", "probe"), 403), (admin(), 403)] {
      expect other.get(path).status() == status and other.delete(path).status() == status
      expect other.put(path, filter_body("mine", "false")).status() == status
    }

    expect ann.get(path).text_at("filter") == "true"
  })
}

test "each operator can use a name once" {
  with_server(() => {
    (ann, bo) = (add_account("ann", "operator"), add_account("bo", "operator"))
    body = filter_body("mine", "true")
    statuses = tasks.map_index(2, _ => ann.post("/filters", body).status())
    expect statuses.sorted() == [201, 409]
    expect ann.put(save_filter(ann, "true", "other"), body).status() == 409
    expect bo.post("/filters", body).status() == 201
  })
}

test "an operator can't get past the quota, even with requests that race" {
  nearly_full: Sql = """
    insert into saved_filter (operator_id, name, expression)
    select 2, 'filter ' || n, 'true' from generate_series(1, 999) n
    """
  inserts: [Sql] = ["insert into account (name, role) values ('ann', 'operator')", nearly_full]
  test_db.run(main, database.Migrations.steps, inserts: inserts, () => {
    ann = with_new_token("ann", 2)
    statuses =
      tasks.map_index(3, i => ann.post("/filters", filter_body("new {i}", "true")).status())
    expect statuses.sorted() == [201, 409, 409]
    expect add_account("bo", "operator").post("/filters", filter_body("a", "true")).status() == 201
  })
}

// ## Results

test "the filter in SPEC.md labels and explains each child that matches" {
  with_server(() => {
    (probe, ann) = (add_account("probe", "probe"), add_account("ann", "operator"))
    path = save_filter(ann, "suffix = 'example.net' and registrar = 'north'")
    expect ann.get("{path}/summary").body == `{"secure":0,"insecure":0,"bogus":0}`
    for one in [
      seen("c.example.net", :validated),
      seen("b.example.net", :no_ds),
      seen("a.example.net", :orphaned_ds),
      seen("d.example.net", :orphaned_ds, registrar: "south"),
      seen("a.example.org", :orphaned_ds),
    ] {
      _ = observe(probe, one)
    }

    expect results_of(ann, path)
      == ["a.example.net bogus", "b.example.net insecure", "c.example.net secure"]
    expect results_of(ann, path, "label=bogus") == ["a.example.net bogus"]
    expect ann.get("{path}/results?label=broken").status() == 400

    first = ann.get("{path}/results")
    expect first.text_at("items.0.reason") == "orphaned_ds"
    expect first.text_at("items.0.explanation").contains("matches none of the child's keys")
    expect first.int_at("items.0.observation_id") == 3

    bo = add_account("bo", "operator")
    for view in ["results", "summary", "results.csv", "changes", "changes.csv"] {
      expect bo.get("{path}/{view}").status() == 404
    }
  })
}

test "results list a zone, and then all those below it" {
  with_server(() => {
    (probe, ann) = (add_account("probe", "probe"), add_account("ann", "operator"))
    in_order = ["net", "a-b.net", "a.net", "z.a.net", "a.z.a.net", "a0.net", "a.org"]
    for name in in_order.sorted() { _ = observe(probe, seen(name, :validated)) }
    (path, wanted) = (save_filter(ann, "true"), in_order.map(name => "{name} secure"))
    expect results_of(ann, path) == wanted and download_of(ann, path) == wanted
  })
}

test "a zone that changes between two pages is still listed once" {
  with_server(() => {
    (probe, ann) = (add_account("probe", "probe"), add_account("ann", "operator"))
    path = save_filter(ann, "true")
    for name in ["a.net", "b.net"] { _ = observe(probe, seen(name, :orphaned_ds, at_minute(1))) }

    next = ann.get("{path}/results?limit=1").text_at("next")
    _ = observe(probe, seen("a.net", :validated, at_minute(2), "south"))
    rest = ann.get("{path}/results?after={next}")
    expect rest.int_at("items.size") == 1 and rest.text_at("items.0.zone") == "b.net"
  })
}

test "a download is a CSV file with a header, and a row for each zone" {
  with_server(() => {
    (probe, ann) = (add_account("probe", "probe"), add_account("ann", "operator"))
    _ = observe(probe, seen("a.net", :no_ds))
    sheet = ann.get("{save_filter(ann, "true")}/results.csv")
    expect sheet.header("content-type") == "text/csv; charset=utf-8"
    expect sheet.header("content-disposition").contains("filter-1.csv")
    expect csv.rows(sheet.body, ',').map(cells => cells.join("|")) == [
      "zone|label|reason|explanation|registrar|parent_status|observed_at|observation_id|label_since|previous_label",
      "a.net|insecure|no_ds|The parent is secure, but has no DS records for the child.|north|secure|{recently}|1|{recently}|",
    ]
  })
}

fn expect_results(operator: TestClient, latest: [Seen], filter: Str, matches: fn(Seen) -> Bool) {
  (path, wanted) = (save_filter(operator, filter, filter), latest.filter(matches))
  expect results_of(operator, path).sorted()
    == wanted.map(one => "{one.zone} {one.reason.label}").sorted()
  expect download_of(operator, path) == results_of(operator, path)
  summary = operator.get("{path}/summary")
  for label in Label.all {
    names = wanted.filter(one => one.reason.label == label).map(one => "{one.zone} {label}")
    expect results_of(operator, path, "label={label}").sorted() == names.sorted()
    expect download_of(operator, path, "label={label}").sorted() == names.sorted()
    expect summary.int_at(label.name) == names.size
  }
}

test "after random observations, each filter's result agrees with a plain model" {
  set_time_limit(2m)
  var rng = random.new(each(1, 2, 3)), all = List<Seen>()
  for _ in 0..70 {
    all.push(Seen {
      zone: ["", "a.", "b.", "a.b."][rng.below(4)]
        + ["a_b.net", "axb.net", "a_b-c.net", "a_b/c.net", "org"][rng.below(5)],
      reason: [Reason.validated, :no_ds, :orphaned_ds][rng.below(3)],
      at: at_minute(rng.below(4)),
      registrar: ["north", "North", "o'south"][rng.below(3)],
    })
  }

  with_server(() => {
    (probe, ann) = (add_account("probe", "probe"), add_account("ann", "operator"))
    for one in all { _ = observe(probe, one) }

    latest = model.latest_of_each(numbered(all))
    expect_results(ann, latest, "true", _ => true)
    expect_results(ann, latest, "suffix = 'a_b.net'", one => is_under(one.zone, "a_b.net"))
    expect_results(ann, latest, "suffix = 'NET.' and registrar = 'north'", one => {
      is_under(one.zone, "net") and one.registrar == "north"
    })

    expect_results(ann, latest, "suffix not in ('b.org', 'axb.net')", one => {
      not is_under(one.zone, "b.org") and not is_under(one.zone, "axb.net")
    })

    expect_results(ann, latest, `registrar = "o'south" or zone = 'A.org'`, one => {
      one.registrar == "o'south" or one.zone == "a.org"
    })

    expect_results(ann, latest, "label != 'secure' and observed_at < {at_minute(3)}", one => {
      one.reason.label != :secure and one.at < at_minute(3)
    })
  })
}

// ## Changes

const six_of_a: List<Seen> = [
  seen("a.example.net", :validated, on_the_day("01:00")),
  seen("a.example.net", :validated, on_the_day("02:00")),
  seen("a.example.net", :signature_failed, on_the_day("03:00")),
  seen("a.example.net", :signature_unchecked, on_the_day("04:00")),
  seen("a.example.net", :validated, on_the_day("05:00")),
  seen("a.example.net", :validated, on_the_day("06:00")),
]

test "a result says since when it has had its label, and what it had before" {
  with_everything_filter((probe, ann, path) => {
    results = six_of_a.map(one => {
      _ = observe(probe, one)
      first_result(ann, path)
    })

    expect results == [
      "secure 01:00 01:00 null",
      "secure 02:00 01:00 null",
      "bogus 03:00 03:00 secure",
      "bogus 04:00 03:00 secure",
      "secure 05:00 05:00 bogus",
      "secure 06:00 05:00 bogus",
    ]
  })
}

test "a late observation can alter when a result's label began, and what it was before" {
  with_everything_filter((probe, ann, path) => {
    for one in six_of_a { _ = observe(probe, one) }
    for (clock, reason, expected) in [
      ("02:30", Reason.signature_failed, "secure 06:00 05:00 bogus"),
      ("04:30", Reason.no_ds, "secure 06:00 05:00 insecure"),
      ("04:45", Reason.validated, "secure 06:00 04:45 insecure"),
      ("05:30", Reason.signature_failed, "secure 06:00 06:00 bogus"),
      ("06:00", Reason.signature_failed, "bogus 06:00 05:30 secure"),
    ] {
      _ = observe(probe, seen("a.example.net", reason, on_the_day(clock)))
      expect first_result(ann, path) == expected
    }
  })
}

fn observe_a_and_c(probe: TestClient) {
  for one in six_of_a { _ = observe(probe, one) }
  _ = observe(probe, seen("c.example.net", :validated, on_the_day("01:00")))
  _ = observe(probe, seen("c.example.net", :no_ds, on_the_day("03:00"), "south"))
}

test "a filter can test when a label began, and what it was before" {
  with_everything_filter((probe, ann, everything) => {
    observe_a_and_c(probe)
    sheet = csv.rows(ann.get("{everything}/results.csv").body, ',')
    expect sheet[1..].map(cells => cells[8..].map(cell => clock_of(cell)).join(" "))
      == ["05:00 bogus", "03:00 secure"]

    _ = observe(probe, seen("d.example.net", :validated, on_the_day("04:00")))
    for (filter, zones) in [
      ("previous_label = 'secure'", "c"),
      ("previous_label != 'secure'", "a d"),
      ("previous_label not in ('secure', 'bogus')", "d"),
      ("previous_label = null", "d"),
      ("previous_label != null", "a c"),
      ("previous_label = 'bogus' or previous_label = null", "a d"),
      ("previous_label != label", "a c d"),
      ("label_since < 2026-12-01T04:00:00Z", "c"),
      ("label_since < observed_at", "a"),
    ] {
      found = results_of(ann, save_filter(ann, filter, filter))
      expect (filter, found.map(result => result.cut('.').0).join(" ")) == (filter, Text(zones))
    }
  })
}

const spell: [Str] = ["observed_at", "label_since", "label", "reason", "previous_label", "until"]

const three_of_a: List<Text> = [
  "01:00 01:00 secure validated null 03:00",
  "03:00 03:00 bogus signature_failed secure 05:00",
  "05:00 05:00 secure validated bogus null",
]

test "a zone that broke and recovered has three changes, in whatever order it was posted" {
  order = each("012345", "543210", "305142", "250413", "135024", "at once")
  with_everything_filter((probe, ann, path) => {
    if order == "at once" {
      _ = tasks.map_index(6, i => observe(probe, six_of_a[i]))
    } else {
      for digit in order.bytes { _ = observe(probe, six_of_a[digit - '0']) }
    }

    expect changes_of(ann, path, spell) == three_of_a
    expect first_result(ann, path) == "secure 06:00 05:00 bogus"
  })
}

test "a change has the fields of the result that it gave, and then until" {
  with_everything_filter((probe, ann, path) => {
    results = [("01:00", Reason.validated), ("02:00", Reason.signature_failed)].map(
      ((clock, reason)) => {
        _ = observe(probe, seen("a.example.net", reason, on_the_day(clock)))
        Text(ann.get("{path}/results").json_at("items.0").trim_suffix("}"))
      }
    )

    page = ann.get("{path}/changes")
    expect page.json_at("items.0") == results[0] + `,"until":"2026-12-01T02:00:00.000Z"}`
    expect page.json_at("items.1") == results[1] + `,"until":null}`
  })
}

const after_late_posts: List<Text> = [
  "01:00 01:00 secure validated null 02:30",
  "02:30 02:30 bogus signature_failed secure 03:30",
  "03:30 03:30 secure validated bogus 04:00",
  "04:00 04:00 bogus signature_unchecked secure 05:00",
  "05:00 05:00 secure validated bogus 05:30",
  "05:30 05:30 bogus signature_failed secure 06:00",
  "06:00 06:00 secure validated bogus null",
]

test "a late observation can move a change, or add some" {
  with_everything_filter((probe, ann, path) => {
    for one in six_of_a { _ = observe(probe, one) }
    expect observe(probe, seen("a.example.net", :signature_failed, on_the_day("02:30"))) == 7
    expect changes_of(ann, path, ["observed_at", "observation_id"])
      == ["01:00 1", "02:30 7", "05:00 5"]

    _ = observe(probe, seen("a.example.net", :validated, on_the_day("03:30")))
    expect changes_of(ann, path, spell)
      == after_late_posts[..4] + ["05:00 05:00 secure validated bogus null"]

    _ = observe(probe, seen("a.example.net", :signature_failed, on_the_day("05:30")))
    expect changes_of(ann, path, spell) == after_late_posts
    expect first_result(ann, path) == "secure 06:00 06:00 bogus"
    expect ann.get("{path}/results").int_at("items.0.observation_id") == 6
  })
}

test "an observation that wins a tie can remove changes, or take one over" {
  with_everything_filter((probe, ann, path) => {
    for (clock, reason) in [
      ("01:00", Reason.signature_failed),
      ("02:00", Reason.validated),
      ("03:00", Reason.signature_failed),
    ] {
      _ = observe(probe, seen("b.example.net", reason, on_the_day(clock)))
    }

    expect changes_of(ann, path) == ["b 01:00", "b 02:00", "b 03:00"]
    for (clock, reason, registrar, only_change) in [
      ("02:00", Reason.signature_failed, "north", "01:00 null 1 north"),
      ("03:00", Reason.validated, "north", "01:00 null 1 north"),
      ("01:00", Reason.signature_failed, "south", "01:00 null 6 south"),
    ] {
      _ = observe(probe, seen("b.example.net", reason, on_the_day(clock), registrar))
      expect changes_of(ann, path, ["observed_at", "until", "observation_id", "registrar"])
        == [only_change]
      expect first_result(ann, path) == "bogus 03:00 01:00 null"
    }
  })
}

test "a filter tests a change's own fields, and not its zone's present state" {
  with_everything_filter((probe, ann, _) => {
    observe_a_and_c(probe)
    for (filter, zones, listed) in [
      ("true", "a c", "a 01:00 03:00, c 01:00 03:00, a 03:00 05:00, c 03:00 null, a 05:00 null"),
      ("label = 'bogus'", "", "a 03:00 05:00"),
      ("registrar = 'north' and suffix = 'c.example.net'", "", "c 01:00 03:00"),
      ("previous_label = 'secure'", "c", "a 03:00 05:00, c 03:00 null"),
      ("previous_label != 'secure'", "a", "a 01:00 03:00, c 01:00 03:00, a 05:00 null"),
      ("previous_label = null", "", "a 01:00 03:00, c 01:00 03:00"),
      (
        "label_since < 2026-12-01T04:00:00Z",
        "c",
        "a 01:00 03:00, c 01:00 03:00, a 03:00 05:00, c 03:00 null",
      ),
    ] {
      path = save_filter(ann, filter, filter)
      expect results_of(ann, path).map(result => result.cut('.').0).join(" ") == zones
      expect changes_of(ann, path, ["zone", "observed_at", "until"]).join(", ") == listed
    }
  })
}

test "changes can be narrowed to a period or a label" {
  with_everything_filter((probe, ann, path) => {
    observe_a_and_c(probe)
    for (query, listed) in [
      ("from=2026-12-01T03:00:00Z&to=2026-12-01T05:00:00Z", "a 03:00 05:00, c 03:00 null"),
      ("from=2026-12-01T04:00:00%2B01:00&to=2026-12-01T05:00:00Z", "a 03:00 05:00, c 03:00 null"),
      ("to=2026-12-01T03:00:00Z", "a 01:00 03:00, c 01:00 03:00"),
      ("from=2026-12-01T03:00:00.000001Z", "a 05:00 null"),
      ("label=secure&from=2026-12-01T02:00:00Z", "a 05:00 null"),
      ("from=2026-12-01T03:00:00Z&to=2026-12-01T03:00:00Z", ""),
    ] {
      expect changes_of(ann, path, ["zone", "observed_at", "until"], query).join(", ") == listed
    }

    for query in ["limit=1", "from=&to=&label="] {
      expect changes_of(ann, path, query: query).join(", ")
        == "a 01:00, c 01:00, a 03:00, c 03:00, a 05:00"
    }

    for query in [
      "from=2026-12-01T05:00:00Z&to=2026-12-01T03:00:00Z",
      "from=yesterday",
      "to=yesterday",
      "label=broken",
    ] {
      for view in ["changes", "changes.csv"] {
        expect ann.get("{path}/{view}?{query}").status() == 400
      }
    }
  })
}

// Only an earlier version took these from a probe.
const ancient_times: List<Text> = [
  "0000-01-01T00:00:00+01:00",
  "0000-01-01T00:00:00Z",
  "0001-01-01T00:00:00Z",
  "1969-12-31T23:59:59.9999999Z",
]

// Whether a secure observation at this time was stored, by a post if that's possible today.
fn store_at(probe: TestClient, name: Str, written: Str) -> Bool {
  if ancient_times.has(Text(written)) {
    return refusal_of([insert_first(seen(name, :validated, written))]) is none
  }

  post(probe, seen(name, :validated, written)).status() == 201
}

test "from and to take just the times that can have been stored, and pages get past each" {
  with_everything_filter((probe, ann, path) => {
    var stored = 0
    for at, written in [
      "2026-12-01T03:00:00.1234567Z",
      "2026-12-01T03:00:00.123457Z",
      "2026-12-01t03:00:00z",
      "2026-12-01 03:00:00Z",
      "2026-12-01T03:00:00-00:30",
      "2026-12-01T03:00:00",
      "2026-12-01T03:00Z",
      "2026-12-01",
      "2026-02-30T00:00:00Z",
      "2016-12-31T23:59:60Z",
      "1796094000",
    ] + ancient_times {
      encoded = written.percent_encode()
      if store_at(probe, "z{at}.example.net", written) {
        stored += 1
        expect changes_of(ann, path, ["zone"], "from={encoded}").has("z{at}")
        expect not changes_of(ann, path, ["zone"], "to={encoded}").has("z{at}")
      } else {
        for bound in ["from", "to"] {
          expect (written, ann.get("{path}/changes?{bound}={encoded}").status()) == (written, 400)
        }
      }
    }

    all = changes_of(ann, path, ["zone"], "")
    expect all.size == stored and changes_of(ann, path, ["zone"], "limit=1") == all
  })
}

test "the download of changes has a result's columns and then until, and null is an empty cell" {
  with_everything_filter((probe, ann, path) => {
    observe_a_and_c(probe)
    reply = ann.get("{path}/changes.csv")
    expect reply.header("content-type") == "text/csv; charset=utf-8"
    expect reply.header("content-disposition").contains("filter-1-changes.csv")
    sheet = csv.rows(reply.body, ',')
    expect sheet[0].join(",")
      == "zone,label,reason,explanation,registrar,parent_status,observed_at,observation_id,label_since,previous_label,until"
    expect sheet.size == 6
    expect sheet[1][8..] == [on_the_day("01:00"), "", on_the_day("03:00")]
    expect sheet[5][8..] == [on_the_day("05:00"), "bogus", ""]
  })
}

test "changes at the same time are in tree order" {
  with_everything_filter((probe, ann, path) => {
    in_order: List<Text> = ["a-b", "a", "z.a", "a.z.a", "a0"]
    for name in in_order.sorted() {
      _ = observe(probe, seen("{name}.example.net", :validated, on_the_day("01:00")))
    }

    expect changes_of(ann, path, ["zone"], "limit=2") == in_order
  })
}

test "late observations between two pages neither repeat a change nor hide one" {
  with_everything_filter((probe, ann, path) => {
    observe_a_and_c(probe)
    next = ann.get("{path}/changes?limit=3").text_at("next")

    // These move the page's last change back, replace one before it, and add one after it.
    _ = observe(probe, seen("a.example.net", :signature_failed, on_the_day("02:30")))
    _ = observe(probe, seen("c.example.net", :validated, on_the_day("01:00"), "south"))
    _ = observe(probe, seen("a.example.net", :signature_failed, on_the_day("06:00")))
    rest = json.parse(ann.get("{path}/changes?after={next}").body)
    expect rest.at("items").items().map(item => briefly(item.at("observed_at").json()))
      == ["03:00", "05:00", "06:00"]
    expect rest.at("items").item(0).at("zone").text() == "c.example.net"
  })
}

// A modelled change, as `fields_of` shows these fields of a real one.
fn shown(change: model.Change, fields: [Str]) -> Text {
  fields
    .map(field => match field {
      "zone" => briefly(change.zone)
      "label" => Text(change.label.name)
      "label_since" => clock_of(at_minute(change.minute))
      "previous_label" => Text(change.previous_label?.name else "null")
      "until" => change.until.map(minute => clock_of(at_minute(minute))) else "null"
      "observation_id" => "{change.observation_id}"
      else => panic("the model has no such field")
    })
    .join(" ")
}

fn expect_changes(operator: TestClient, path: Str, sent: [Sent]) {
  of_result: [Str] = ["zone", "label_since", "label", "previous_label"]
  of_change = of_result + ["until", "observation_id"]
  expect changes_of(operator, path, of_change, "")
    == model.changes(sent).map(change => shown(change, of_change))
  expect items_of(operator, "{path}/results?").map(item => fields_of(item, of_result))
    == model.results(sent).map(change => shown(change, of_result))
}

test "after each random observation, the changes and the results agree with a plain model" {
  set_time_limit(2m)
  all = random_posts(each(1, 2, 3, 4), 50)
  with_everything_filter((probe, ann, path) => {
    for at, posted in all {
      expect observe(probe, posted) == at + 1
      expect_changes(ann, path, numbered(all[..at + 1]))
    }
  })
}

test "when probes post late and tied observations at once, the changes agree with the model" {
  set_time_limit(2m)
  all = random_posts(each(5, 6, 7), 30)
  with_everything_filter((probe, ann, path) => {
    expect_changes(ann, path, observe_at_once(probe, all))
  })
}

test "whatever fails, a late observation and the changes that it makes are saved together" {
  set_time_limit(5m)
  with_everything_filter((probe, ann, path) => {
    for clock in ["01:00", "03:00"] {
      _ = observe(probe, seen("a.example.net", :validated, on_the_day(clock)))
    }

    reply = simulate(() => post(probe, seen("a.example.net", :orphaned_ds, on_the_day("02:00"))))
    is_stored = test_db.rows("select id from observation").size == 3
    expect is_stored or reply.end is not :status(201)
    expect (changes_of(ann, path).join(", "), first_result(ann, path))
      == if is_stored {
        ("a 01:00, a 02:00, a 03:00", "secure 03:00 03:00 bogus")
      } else {
        ("a 01:00", "secure 03:00 01:00 null")
      }
  })
}

test "the database refuses just those posts of an older build that would alter the changes" {
  set_time_limit(2m)
  all: List<Seen> = [
    seen("a.net", :validated, at_minute(1)),
    seen("a.net", :validated, at_minute(3)),
    seen("a.net", :orphaned_ds, at_minute(5)),
    seen("a.net", :orphaned_ds, at_minute(7)),
  ]
  (minute, reason) = (each(0..=8), each(Reason.validated, :no_ds, :orphaned_ds))
  with_server(() => {
    probe = add_account("probe", "probe")
    for one in all { _ = observe(probe, one) }

    new = seen("a.net", reason, at_minute(minute))
    var statements: List<Sql> = [insert_observations([new])]
    if minute == 8 or (minute == 7 and reason.label == :bogus) { statements.push(point_zone_at(5)) }

    why = refusal_of(statements) else "committed"
    is_altered = model.changes(numbered(all + [new])) != model.changes(numbered(all))
    expect why.contains(if is_altered { "change_is_noted" } else { "committed" })
  })
}

test "an upgrade finds the changes in the observations that are already stored" {
  observed = six_of_a + [
    seen("a.example.net", :signature_failed, on_the_day("02:30")),
    seen("a.example.net", :validated, on_the_day("03:30")),
    seen("a.example.net", :signature_failed, on_the_day("05:30")),
  ]
  with_old_rows(:before_changes, insert_before_changes(observed), (_, ann, path) => {
    expect changes_of(ann, path, spell) == after_late_posts
    expect first_result(ann, path) == "secure 06:00 06:00 bogus"
    expect ann.get("{path}/results").int_at("items.0.observation_id") == 6
  })
}

test "an upgrade agrees with the model, and later posts carry on from it" {
  set_time_limit(2m)
  all = random_posts(each(8, 9), 50)
  with_old_rows(:before_changes, insert_before_changes(all[..35]), (probe, ann, path) => {
    expect_changes(ann, path, numbered(all[..35]))
    for posted in all[35..] { _ = observe(probe, posted) }
    expect_changes(ann, path, numbered(all))
  })
}

// ## Sorted results

// Three of these are tied on label_since.
const five_zones: List<Seen> = [
  seen("example.net", :no_ds, on_the_day("04:00")),
  seen("a.example.net", :validated, on_the_day("01:00")),
  seen("a.example.net", :signature_failed, on_the_day("04:00")),
  seen("a.example.net", :signature_failed, on_the_day("06:00")),
  seen("b.example.net", :signature_failed, on_the_day("02:00")),
  seen("b.example.net", :signature_failed, on_the_day("07:00")),
  seen("c.example.net", :signature_failed, on_the_day("01:00")),
  seen("c.example.net", :validated, on_the_day("05:00")),
  seen("a.example.org", :validated, on_the_day("03:00")),
  seen("a.example.org", :signature_failed, on_the_day("04:00")),
]

fn with_five_zones(scene: fn(TestClient, TestClient, Text)) {
  with_everything_filter((probe, ann, path) => {
    for one in reverse five_zones { _ = observe(probe, one) }
    scene(probe, ann, path)
  })
}

test "results can be sorted by label_since either way, with ties in tree order" {
  with_five_zones((_, ann, _) => {
    for (filter, query, zones) in [
      ("true", "", "example.net a b c a.example.org"),
      ("true", "sort=", "example.net a b c a.example.org"),
      ("true", "sort=label_since", "b example.net a a.example.org c"),
      ("true", "sort=-label_since", "c example.net a a.example.org b"),
      ("true", "label=bogus&sort=label_since", "b a a.example.org"),
      ("suffix = 'example.net'", "label=bogus&sort=-label_since", "a b"),
      ("suffix = 'example.com'", "sort=label_since", ""),
      ("suffix = 'example.com'", "sort=-label_since", ""),
    ] {
      path = save_filter(ann, filter, "{filter} {query}")
      expect (query, zones_in(download_of(ann, path, query))) == (query, Text(zones))
      expect (query, zones_in(results_of(ann, path, query))) == (query, Text(zones))
    }
  })
}

test "a sorted download has the same columns and rows" {
  sort = each("label_since", "-label_since")
  with_five_zones((_, ann, path) => {
    plain = csv.rows(ann.get("{path}/results.csv").body, ',')
    sorted = csv.rows(ann.get("{path}/results.csv?sort={sort}").body, ',')
    expect sorted[0].size == 10 and sorted[0] == plain[0] and sorted.sorted() == plain.sorted()
  })
}

test "any other sort is refused, and so is a second one" {
  with_five_zones((_, ann, path) => {
    for query in [
      "sort=zone",
      "sort=LABEL_SINCE",
      "sort=earliest_first",
      "sort=%2Blabel_since",
      "sort=+label_since",
      "sort=%20",
      "sort=--label_since",
      "sort=label_since,zone",
      "sort=label_since&sort=-label_since",
      "sort=label_since&sort=label_since",
      "sort=&sort=label_since",
      "sort=label_since&sort=",
      "sort=&sort=",
    ] {
      for view in ["results", "results.csv"] {
        expect (view, query, ann.get("{path}/{view}?{query}").status()) == (view, query, 400)
      }
    }
  })
}

test "a late observation can move a zone in the sorted order" {
  with_five_zones((probe, ann, path) => {
    _ = observe(probe, seen("b.example.net", :validated, on_the_day("03:00")))
    expect zones_in(download_of(ann, path, "sort=label_since")) == "example.net a a.example.org c b"
    expect results_of(ann, path, "sort=label_since") == download_of(ann, path, "sort=label_since")
  })
}

test "sorted results come in pages, which can end within a tie" {
  with_five_zones((_, ann, path) => {
    for (sort, zones) in [
      ("label_since", "b example.net, a a.example.org, c"),
      ("-label_since", "c example.net, a a.example.org, b"),
    ] {
      pages = result_pages(ann, "{path}/results?sort={sort}&limit=2", _ => {})
      expect pages.map(page => zones_in(page)).join(", ") == zones
    }
  })
}

test "a sorted result has the same fields" {
  with_five_zones((_, ann, path) => {
    expect ann.get("{path}/results?sort=label_since").json_at("items.0")
      == ann.get("{path}/results").json_at("items.2")
    expect ann.get("{path}/results?sort=&limit=2").body == ann.get("{path}/results?limit=2").body
  })
}

test "a next is refused in any order but its own" {
  with_five_zones((_, ann, path) => {
    lists = ["results?", "results?sort=label_since&", "results?sort=-label_since&", "changes?"]
    for from in lists {
      next = ann.get("{path}/{from}limit=2").text_at("next")
      for to in lists {
        status = ann.get("{path}/{to}after={next}").status()
        expect (from, to, status) == (from, to, if from == to { 200 } else { 400 })
      }
    }
  })
}

test "a damaged next is refused, and no number in one causes an error" {
  with_five_zones((_, ann, path) => {
    asked = "{path}/results?sort=label_since&limit=2"
    [way, began, own] = ann.get(asked).text_at("next").split('~').map(part => Text(part))
      else panic("it has three parts")
    for after in [
      own,
      "{began}~{own}",
      "{way}~{began}~",
      "{way}~{began}~x",
      "{way}~{began}~{own}~",
    ] {
      expect (after, ann.get("{asked}&after={after}").status()) == (after, 400)
    }

    for (numbers, status) in [
      ("", 400),
      ("1", 400),
      ("0.x", 400),
      ("0.1.", 400),
      ("0.99999999999999999999", 400),
      ("-1.-1", 200),
      ("7.5.9.3", 200),
      ("0.9223372036854775807.-9223372036854775808", 200),
    ] {
      expect (numbers, ann.get("{asked}&after={way}~{numbers}~{own}").status()) == (numbers, status)
    }
  })
}

test "a zone whose label_since changes between two sorted pages is listed once, as it now is" {
  (sort, expected) = each(
    ("label_since", "b bogus 02:00, d secure 03:00, c secure 01:00"),
    ("-label_since", "c secure 05:00, d secure 03:00, b bogus 09:00"),
  )
  with_everything_filter((probe, ann, path) => {
    for (name, clock, reason) in [
      ("b", "02:00", Reason.signature_failed),
      ("c", "05:00", Reason.validated),
      ("d", "03:00", Reason.validated),
    ] {
      _ = observe(probe, seen("{name}.example.net", reason, on_the_day(clock)))
    }

    // The first zone and the last change ends, and b moves twice.
    pages = result_pages(ann, "{path}/results?sort={sort}&limit=1", pages_read => {
      if pages_read > 1 { return }
      _ = observe(
        probe.with_header("idempotency-key", "k"),
        seen("b.example.net", :validated, on_the_day("08:00")),
      )
      _ = observe(probe, seen("b.example.net", :signature_failed, on_the_day("09:00")))
      _ = observe(probe, seen("c.example.net", :validated, on_the_day("01:00")))
    })

    expect pages.map(page => page.join(", ")).join(", ") == expected
    expect zones_in(results_of(ann, path, "sort=label_since")) == "c d b"
  })
}

// What the model's results are after these posts, in the form of `result_pages`.
fn lines_after(all: [Seen], sort: Str) -> List<Text> {
  model.sorted_results(numbered(all), sort)
    .map(last => shown(last, ["zone", "label", "label_since"]))
}

// These are about eight zones, a to h.
fn scattered_posts(seed: Int, count: Int) -> List<Seen> {
  var rng = random.new(seed + 1000)
  random_posts(seed, count)
    .map(posted => Seen { ..posted, zone: "{Char('a' + u8(rng.below(8)))}.example.net" })
}

test "whatever is posted between sorted pages, they list the zones in the order that they began with" {
  set_time_limit(2m)
  (all, sort) = (scattered_posts(each(1, 2, 3), 120), each("label_since", "-label_since"))
  with_everything_filter((probe, ann, path) => {
    var sent = 8
    for posted in all[..sent] { _ = observe(probe, posted) }
    while sent < 80 {
      at_first = model.sorted_results(numbered(all[..sent]), sort)
      expect results_of(ann, path, "sort={sort}")
        == at_first.map(last => "{last.zone} {last.label}")
      expect download_of(ann, path, "sort={sort}") == results_of(ann, path, "sort={sort}")

      var at_each_page: List<List<Text>> = [lines_after(all[..sent], sort)]
      pages = result_pages(ann, "{path}/results?sort={sort}&limit=2", _ => {
        for posted in all[sent..sent + 6] { _ = observe(probe, posted) }
        sent += 6
        at_each_page.push(lines_after(all[..sent], sort))
      })

      // A zone that's new since the first page may be listed or not, but never twice.
      listed = pages.flat_map(page => page.map(line => Text(line[..1])))
      expect Set.of(listed).size == listed.size
      known = at_first.map(last => briefly(last.zone))
      expect listed.filter(name => known.has(name)) == known
      for at, page in pages { expect page.all(line => at_each_page[at].has(line)) }
    }
  })
}

test "while probes post, sorted pages list each zone once" {
  set_time_limit(2m)
  all = scattered_posts(each(4, 5, 6), 40)
  with_everything_filter((probe, ann, path) => {
    names: List<Text> = ["a", "b", "c", "d", "e", "f", "g", "h"]
    for name in names {
      _ = observe(probe, seen("{name}.example.net", :validated, on_the_day("00:04")))
    }

    // Two of the tasks read, and four post.
    _ = tasks.map_index(6, i => {
      if i >= 2 {
        for posted in all[10 * (i - 2)..10 * (i - 1)] { _ = observe(probe, posted) }
        return
      }

      for _ in 0..8 {
        pages = result_pages(
          ann,
          "{path}/results?sort={["label_since", "-label_since"][i]}&limit=2",
          _ => {},
        )
        expect pages.flat_map(page => page.map(line => Text(line[..1]))).sorted() == names
      }
    })
  })
}

test "between sorted pages, the filter goes by the present, and a restart loses no place" {
  with_five_zones((probe, ann, path) => {
    pages = result_pages(ann, "{path}/results?label=bogus&sort=label_since&limit=1", pages_read => {
      if pages_read > 1 { return }

      // b is mended and breaks again, a is mended, and d is new.
      for (name, clock, reason) in [
        ("b", "08:00", Reason.validated),
        ("b", "09:00", Reason.signature_failed),
        ("a", "08:00", Reason.validated),
        ("d", "08:00", Reason.signature_failed),
      ] {
        _ = observe(probe, seen("{name}.example.net", reason, on_the_day(clock)))
      }

      kill()
      start([])
    })

    expect pages.map(page => zones_in(page)).join(" ") == "b a.example.org d"
  })
}

test "sorted pages get past any time that can have been stored, before and after a move" {
  times = ancient_times + [
    "2026-12-01T03:00:00.123456Z",
    "2026-12-01T03:00:00.123457Z",
    "2027-03-01T09:04:00Z",
  ]
  with_everything_filter((probe, ann, path) => {
    for at, written in times { expect store_at(probe, "z{9 - at}.example.net", written) }

    pages = result_pages(ann, "{path}/results?sort=-label_since&limit=1", _ => {})
    expect pages.map(page => zones_in(page)).join(" ") == "z3 z4 z5 z6 z7 z8 z9"

    moved = result_pages(ann, "{path}/results?sort=label_since&limit=1", pages_read => {
      _ = observe(
        probe,
        seen("z{9 - pages_read}.example.net", :signature_failed, on_the_day("12:00")),
      )
    })

    expect moved.map(page => zones_in(page)).join(" ") == "z9 z8 z7 z6 z5 z4 z3"
  })
}

test "zones from before an upgrade are sorted, and keep their places" {
  observed = [
    seen("a.example.net", :validated, on_the_day("02:00")),
    seen("b.example.net", :no_ds, on_the_day("01:00")),
  ]
  with_old_rows(:before_changes, insert_before_changes(observed), (probe, ann, path) => {
    pages = result_pages(ann, "{path}/results?sort=label_since&limit=1", _ => {
      _ = observe(probe, seen("b.example.net", :signature_failed, on_the_day("03:00")))
    })

    expect pages.map(page => zones_in(page)).join(" ") == "b a"
  })
}

test "moves that were restored from another cluster don't disturb sorted pages" {
  with_five_zones((_, ann, path) => {
    restore: Sql = """
      insert into label_since_move (moved_by, tree_key, was)
      select 9000000000, tree_key, '2020-01-01' from delegation
      """
    expect refusal_of([restore]) is none
    pages = result_pages(ann, "{path}/results?sort=label_since&limit=2", _ => {})
    expect pages.map(page => zones_in(page)).join(" ") == "b example.net a a.example.org c"
  })
}

test "summaries, changes and histories ignore sort" {
  with_five_zones((_, ann, path) => {
    for asked in [
      "{path}/summary?",
      "{path}/changes?",
      "{path}/changes.csv?",
      "/observations?zone=a.example.net&",
    ] {
      for query in ["sort=-label_since", "sort=zone", "sort=label_since&sort=-label_since"] {
        reply = ann.get("{asked}{query}")
        expect reply.status() == 200 and reply.body == ann.get(asked).body
      }
    }
  })
}

test "only a filter's operator reads its sorted results" {
  with_five_zones((probe, ann, path) => {
    next = ann.get("{path}/results?sort=label_since&limit=2").text_at("next")
    clients = [ann, add_account("bo", "operator"), probe, admin(), anonymous()]
    for asked in [
      "results.csv?sort=label_since",
      "results.csv?sort=-label_since",
      "results?sort=label_since",
      "results?sort=-label_since",
      "results?sort=label_since&after={next}",
    ] {
      statuses = clients.map(client => client.get("{path}/{asked}").status())
      expect (asked, statuses) == (asked, [200, 404, 403, 403, 401])
    }
  })
}

// ## Parts of names

// Every view of the filter has to list just these zones, which were each seen once, as bogus.
fn expect_in_every_view(operator: TestClient, filter: Str, zones: [Text]) {
  path = save_filter(operator, filter, filter)
  wanted = zones.map(name => "{name} bogus").sorted()
  for query in ["", "sort=-label_since"] {
    expect (filter, results_of(operator, path, query).sorted()) == (filter, wanted)
    expect (filter, download_of(operator, path, query).sorted()) == (filter, wanted)
  }

  expect operator.get("{path}/summary").int_at("bogus") == zones.size
  expect changes_of(operator, path, ["zone"]).sorted() == zones.map(name => briefly(name)).sorted()
}

test "contains and starts_with find a full name with its final dot" {
  with_server(() => {
    (probe, ann) = (add_account("probe", "probe"), add_account("ann", "operator"))
    for name in "example.net shop.example.net shopping.net example.network example.net.au".words() {
      _ = observe(probe, seen(name, :signature_failed, on_the_day("01:00")))
    }

    for (filter, zones) in [
      ("zone contains 'example.net.'", "example.net shop.example.net example.net.au"),
      ("not (zone contains 'example.net.')", "shopping.net example.network"),
      (
        "zone contains 'example.net'",
        "example.net shop.example.net example.network example.net.au",
      ),
      ("zone starts_with 'Shop.Example.Net.'", "shop.example.net"),
      ("zone starts_with 'shop.'", "shop.example.net"),
      ("registrar contains 'north.'", ""),
    ] {
      expect_in_every_view(ann, filter, zones.words().map(name => Text(name)))
    }
  })
}

// In SQL's patterns `_` is a wildcard, so some of these differ only there.
const alike_names: List<Text> = [
  "net", "a_b.net", "axb.net", "a_b.net.axb.net", "a_b.net-a", "a.a_b",
]

test "any part of a name as dig prints it finds just the zones that have that part" {
  set_time_limit(2m)
  printed = "{each(alike_names)}."
  var rng = random.new(printed.size), parts = Set<Text>()
  for at in 0..=printed.size {
    for part in [printed[..at], printed[at..], printed[rng.below(at + 1)..at]] {
      parts.add(if rng.below(3) == 0 { part.upper_ascii() } else { Text(part) })
    }
  }

  with_server(() => {
    (probe, ann) = (add_account("probe", "probe"), add_account("ann", "operator"))
    for name in alike_names {
      _ = observe(probe, seen(name, :signature_failed, on_the_day("01:00")))
    }

    for part in parts {
      sought = part.lower_ascii()
      (comparison, matches) = if rng.below(3) == 0 {
        ("starts_with", alike_names.filter(name => "{name}.".starts_with(sought)))
      } else {
        ("contains", alike_names.filter(name => "{name}.".contains(sought)))
      }

      if rng.below(4) == 0 {
        others = alike_names.filter(name => not matches.has(name))
        expect_in_every_view(ann, "zone not {comparison} '{part}'", others)
      } else {
        expect_in_every_view(ann, "zone {comparison} '{part}'", matches)
      }
    }
  })
}

test "results and changes agree on searches that involve a registrar, or just dots" {
  with_everything_filter((probe, ann, _) => {
    for (name, registrar) in [
      ("net", "North"),
      ("a.net", "a.net"),
      ("shop.a.net", "north"),
      ("b.net", "net."),
    ] {
      _ = observe(probe, seen(name, :signature_failed, on_the_day("01:00"), registrar))
    }

    for (filter, zones) in [
      ("'a.net' contains zone", "net a.net"),
      ("zone contains registrar", "a.net"),
      ("zone contains '.'", "net a.net shop.a.net b.net"),
      ("zone contains '..'", ""),
      ("registrar contains 'NOR'", "net shop.a.net"),
      ("registrar starts_with 'NOR'", "net shop.a.net"),
      ("registrar like 'NOR%'", "net shop.a.net"),
      ("registrar = 'NORTH'", ""),
    ] {
      expect_in_every_view(ann, filter, zones.words().map(name => Text(name)))
    }
  })
}

// ## Every route

test "anyone can ask whether the server is up" {
  with_server(() => {
    reply = anonymous().get("/healthz")
    expect reply.status() == 200 and reply.body == "ok"
  })
}

test "a name or a registrar has from 1 to 100 characters, however many bytes they take" {
  with_everything_filter((probe, ann, _) => {
    for size in [0, 100, 101] {
      name = "é".repeat(size)
      account = json.object().put("name", name).put("role", "probe").finish()
      for (reply, field) in [
        (admin().post("/accounts", account), "name"),
        (ann.post("/filters", filter_body(name, "true")), "name"),
        (post(probe, seen("a.net", :validated, registrar: name)), "registrar"),
      ] {
        expect reply.status() == if size == 100 { 201 } else { 400 }
        if size != 100 { expect reply.text_at("field") == field }
      }
    }
  })
}

test "a view refuses a bad query of its own before it looks for the filter" {
  with_server(() => {
    ann = add_account("ann", "operator")
    for (query, field, refused_by) in [
      ("", "", ""),
      ("sort=x", "sort", "results results.csv"),
      ("from=2026-12-02T00:00:00Z&to=2026-12-01T00:00:00Z", "from", "changes changes.csv"),
    ] {
      for view in ["results", "results.csv", "summary", "changes", "changes.csv"] {
        reply = ann.get("/filters/9999/{view}?{query}")
        is_refused = refused_by.words().has(view)
        expect (view, query, reply.status()) == (view, query, if is_refused { 400 } else { 404 })
        if is_refused { expect reply.text_at("field") == field }
      }
    }
  })
}

test "only an operator reads a zone's history, or a filter and its results" {
  with_server(() => {
    (probe, ann) = (add_account("probe", "probe"), add_account("ann", "operator"))
    _ = observe(probe, seen("a.net", :orphaned_ds))
    filter = save_filter(ann, "true")
    for path in [
      "/observations?zone=a.net",
      "/observations/1",
      "/filters",
      filter,
      "{filter}/results",
      "{filter}/results.csv",
      "{filter}/summary",
      "{filter}/changes",
      "{filter}/changes.csv",
    ] {
      statuses = [ann, probe, admin(), anonymous()].map(client => client.get(path).status())
      expect (path, statuses) == (path, [200, 403, 403, 401])
    }
  })
}

fn set_up_operator(name: Str) -> Customer {
  (operator, probe) = (add_account(name, "operator"), add_account("probe of {name}", "probe"))
  _ = observe(probe, seen("a.net", :validated, at_minute(1)))  // It's not the latest.

  // The two operators' filters have different counts, so a summary shows whose filter it's of.
  label = if name == access_test.names[0] { "bogus" } else { "insecure" }
  filter = "registrar != '{name}' and label = '{label}'"
  path = save_filter(operator, filter, "first of {name}")
  _ = operator.put(path, filter_body("renamed by {name}", filter))
  _ = save_filter(operator, "true", "second of {name}")
  for list in ["/filters?", "{path}/results?", "{path}/changes?", "/observations?zone=a.net&"] {
    _ = operator.get("{list}after={operator.get("{list}limit=1").text_at("next")}")
  }

  Customer {
    people: [operator, probe],
    staff: [admin()],
    staff_only: ["/accounts/*"],
    refused: [
      (operator, "POST PUT PATCH DELETE /* except /filters/*"),
      (probe, "GET PUT PATCH DELETE /* except /healthz"),
      (probe, "POST /* except /observations"),
      (admin(), "/* except /accounts/* /healthz"),
    ],
    never_changes: [
      ([operator, admin()], "select * from observation"),
      ([operator, admin()], "select * from delegation"),
      ([operator, admin()], "select * from label_change"),
      ([operator, admin()], "select * from label_since_move"),
      ([probe, admin()], "select * from saved_filter"),
    ],
    never_sees: [([probe, admin()], "select name, expression from saved_filter")],
  }
}

fn with_four_zones(scene: fn()) {
  with_server(() => {
    probe = add_account("probe", "probe")
    for name in ["a.net", "b.net"] { _ = observe(probe, seen(name, :orphaned_ds)) }
    for name in ["c.net", "d.net"] { _ = observe(probe, seen(name, :no_ds)) }
    scene()
  })
}

// This finds each route by itself, including any that's added later.
test "each route keeps operators apart, and each role to its own job" {
  set_time_limit(5m)
  access_test.run(with_four_zones, set_up_operator, read_rows: test_db.rows, except: [
    :shared("/observations/*"),  // These belong to no operator.
  ])
}

// Filters take their ids from one counter, so others can tell that one was saved, but not what it
// is.
test "nobody else can tell what an operator's filter says, or what it's called" {
  set_time_limit(5m)
  two_worlds.run(with_four_zones, worlds => {
    (ann, bo) = (add_account("ann", "operator"), add_account("bo", "operator"))
    _ = save_filter(bo, "true", "watch")
    _ = worlds.secretly_either(
      owner: ann,
      outsiders: [bo, add_account("west", "probe"), admin(), anonymous()],
      () => ann.post("/filters", filter_body("takeover", "suffix = 'a.net'")),
      () => ann.post("/filters", filter_body("routine", "label = 'insecure'")),
    )

    expect bo.post("/filters", filter_body("takeover", "suffix = 'a.net'")).status() == 201
    worlds.also_get(["/observations?zone=a.net"])
  })
}

test "no sequence of requests breaks one of the database's rules, or gets a 500" (
  seed: request_search.Seed,
) {
  set_time_limit(5m)
  request_search.run(with_four_zones, seed, set_up_operator)
}
