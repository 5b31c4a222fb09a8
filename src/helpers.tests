// What the scenes in main.tests share: clients, observations, stored rows, and ways to read the
// lists.
import csv
import json
import sql
import server/db
import server/scenarios { Reply, TestClient, as_user }
import server/test_db
import ./dnssec { Ds, Key }
import ./labels { Label, Reason }
import ./names

// ## Clients

pub const admin_token: Str = "the admin's token for tests"

pub fn with_token(name: Str, token: Str) -> TestClient {
  as_user(name).with_header("authorization", "Bearer {token}")
}

pub fn admin() -> TestClient { with_token("admin", admin_token) }

// Has the admin issue a token for this account.
pub fn with_new_token(name: Str, id: Int) -> TestClient {
  with_token(name, admin().post("/accounts/{id}/token", "").text_at("token"))
}

pub fn add_account(name: Str, role: Str) -> TestClient {
  body = json.object().put("name", name).put("role", role).finish()
  with_new_token(name, admin().post("/accounts", body).int_at("id"))
}

pub fn filter_body(name: Str, filter: Str) -> Text {
  json.object().put("name", name).put("filter", filter).finish()
}

// Returns the new filter's path.
pub fn save_filter(operator: TestClient, filter: Str, name: Str = "mine") -> Text {
  "/filters/{operator.post("/filters", filter_body(name, filter)).int_at("id")}"
}

// ## Times

// A minute before a scene begins.
pub const recently: Str = "2027-03-01T08:59:00.000Z"

// A time such as 01:00, on a day that's well before that.
pub fn on_the_day(clock: Str) -> Text { "2026-12-01T{clock}:00.000Z" }

// A time in that day's first hour.
pub fn at_minute(minute: Int) -> Text { on_the_day("00:{minute.zero_pad(2)}") }

// A time on that day as in 01:00, or a null as it is.
pub fn clock_of(written: Str) -> Text { written.trim_prefix("2026-12-01T").trim_suffix(":00.000Z") }

// ## Observations

pub fn zone(text: Str) -> names.ZoneName {
  names.parse(text) else panic("the test's name is invalid")
}

// An observation, and the reason that it should get. Unless it has `records` of its own, it's
// posted with some that give that reason.
pub data Seen { zone: Text, reason: Reason, at: Text, registrar: Text, records: Records? = none }

pub data Records { parent_status: Label = :secure, ds: List<Ds> = [], keys: List<Key> = [] }

pub fn seen(name: Str, reason: Reason, at: Str = recently, registrar: Str = "north") -> Seen {
  Seen { zone: name, reason, at, registrar }
}

// The zone has one key. An orphan stands beside a good DS record.
fn records_for(name: Str, reason: Reason) -> Records {
  key = Key {
    flags: if reason == :key_unusable { 385 } else { 257 },
    algorithm: 13,
    public_key: [1, 2, 3],
    signature: match reason {
      :signature_failed => :failed
      :signature_unchecked => :unchecked
      else => :verified
    },
  }

  (good, orphan) = (key.matching_ds(zone(name))[1], key.matching_ds(zone("other.{name}"))[1])
  Records {
    parent_status: match reason {
      :parent_insecure => :insecure
      :parent_bogus => :bogus
      else => :secure
    },
    ds: match reason {
      :no_ds => []
      :orphaned_ds => [good, orphan]
      else => [good]
    },
    keys: [key],
  }
}

pub fn Seen.body(self) -> Text {
  records = @records else records_for(@zone, @reason)
  json.object()
    .put("zone", @zone)
    .put("observed_at", @at)
    .put("registrar", @registrar)
    .put("parent_status", records.parent_status)
    .put("ds", records.ds)
    .put("keys", records.keys)
    .finish()
}

// Posts an observation that may be refused.
pub fn post(probe: TestClient, one: Seen) -> Reply { probe.post("/observations", one.body()) }

// Posts one that has to be stored with its reason, and returns its id.
pub fn observe(probe: TestClient, one: Seen) -> Int {
  reply = post(probe, one)
  expect reply.status() == 201 and reply.text_at("reason") == one.reason.name
  reply.int_at("id")
}

// ## Rows that no route wrote

// Commits statements that no route would send. If the database refuses them, returns why.
pub fn refusal_of(statements: [Sql]) -> Text? {
  with db.Pool = db.new_pool(), db.Db = test_db.of_scene() {
    db.transaction(
      tx => for statement in statements { tx.execute(db.unchecked(statement)) }
    ) catch e {
      return "{e.code} {e}"
    }
  }

  none
}

// Adds these observations in order, as account 2's, and nothing else. Each gets its own reason and
// that reason's label. Its records are empty unless it has its own, so only that label can count.
pub fn insert_observations(all: [Seen]) -> Sql {
  rows = all.map(observation_row)
  """
    insert into observation
      (probe_id, zone, observed_at, registrar, parent_status, ds, keys, label, reason, explanation)
    values {Sql.join(rows, ", ")}
    returning *
    """
}

fn observation_row(one: Seen) -> Sql {
  at = json.try_decode<Moment>(json.quote(one.at)) else panic("the test's time is invalid")
  records = one.records else Records {}
  """
    (2, {one.zone}, {at}, {one.registrar}, {records.parent_status}, {json.AsText(records.ds)},
      {json.AsText(records.keys)}, {one.reason.label}, {one.reason}, '')
    """
}

// Adds them with their zones' results, as a version that had no changes did.
pub fn insert_before_changes(all: [Seen]) -> Sql {
  (zones, tree_keys) = (all.map(one => one.zone), all.map(one => zone(one.zone).tree_key()))
  """
    with added as ({insert_observations(all)})
    insert into delegation
    select distinct on (zone) tree_key, zone, label, reason, explanation, registrar, parent_status,
      observed_at, id
    from added join unnest({zones}::text[], {tree_keys}::text[]) as named (zone, tree_key) using (zone)
    order by zone, observed_at desc, label = 'bogus' desc, label = 'insecure' desc, id desc
    """
}

// Adds a zone's first observation, at any time at all, with its result and its change.
pub fn insert_first(one: Seen) -> Sql {
  """
    with added as ({insert_observations([one])}), noted as (
      insert into delegation
      select {zone(one.zone).tree_key()}, zone, label, reason, explanation, registrar, parent_status,
        observed_at, id, observed_at
      from added
      returning *)
    insert into label_change select * from noted
    """
}

// ## Reading lists

// A value without its quotes, its day, or the example.net that a zone is below.
pub fn briefly(value: Str) -> Text { clock_of(value.trim_chars("\"")).trim_suffix(".example.net") }

// These fields of a list's item, briefly and with spaces between them.
pub fn fields_of(item: json.Tree, fields: [Str]) -> Text {
  fields.map(field => briefly(item.at(field).json())).join(" ")
}

// Returns the items on each page of a list, whose path and query are `asked`. Between two pages, it
// calls `between` with the number that have been read so far.
fn pages_of(operator: TestClient, asked: Str, between: fn(Int)) -> List<List<json.Tree>> {
  var pages = List<List<json.Tree>>(), after = ""
  loop {
    page = json.parse(operator.get("{asked}&after={after}").body)
    pages.push(page.at("items").items().map(item => item.tree()))
    after = page.at("next").opt_text() else return pages
    between(pages.size)
  }
}

// The items of all its pages.
pub fn items_of(operator: TestClient, asked: Str) -> List<json.Tree> {
  pages_of(operator, asked, _ => {}).flat_map(page => page)
}

// The ids in a zone's history.
pub fn history_of(operator: TestClient, name: Str, limit: Int) -> List<Int> {
  items_of(operator, "/observations?zone={name}&limit={limit}").map(item => item.at("id").int())
}

// Each zone in a filter's results, with its label.
pub fn results_of(operator: TestClient, path: Str, query: Str = "") -> List<Text> {
  items_of(operator, "{path}/results?limit=4&{query}")
    .map(item => "{item.at("zone").text()} {item.at("label").text()}")
}

// The same, from the download.
pub fn download_of(operator: TestClient, path: Str, query: Str = "") -> List<Text> {
  sheet = operator.get("{path}/results.csv?{query}").body
  csv.rows(sheet, ',')[1..].map(cells => "{cells[0]} {cells[1]}")
}

// The results on each page, as their zone, label and label_since. `between` is as for `pages_of`.
pub fn result_pages(operator: TestClient, asked: Str, between: fn(Int)) -> List<List<Text>> {
  pages_of(operator, asked, between)
    .map(page => page.map(item => fields_of(item, ["zone", "label", "label_since"])))
}

// The zones of some results, briefly.
pub fn zones_in(results: [Text]) -> Text {
  results.map(result => briefly(result.cut(' ').0)).join(" ")
}

// The first result's label, observed_at, label_since and previous_label.
pub fn first_result(operator: TestClient, path: Str) -> Text {
  first = items_of(operator, "{path}/results?")[0]
  fields_of(first, ["label", "observed_at", "label_since", "previous_label"])
}

// These fields of each of a filter's changes. The download has to say the same.
pub fn changes_of(
  operator: TestClient,
  path: Str,
  fields: [Str] = ["zone", "observed_at"],
  query: Str = "limit=4",
) -> List<Text> {
  found = items_of(operator, "{path}/changes?{query}").map(item => fields_of(item, fields))
  sheet = csv.rows(operator.get("{path}/changes.csv?{query}").body, ',')
  columns = fields.map(field => sheet[0].find(field) else panic("the sheet has every field"))
  expect found == sheet[1..].map(cells => {
    columns.map(at => if cells[at].is_empty() { "null" } else { briefly(cells[at]) }).join(" ")
  })

  found
}
