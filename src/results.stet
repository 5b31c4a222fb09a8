// A saved filter's labelled zones and their changes: in pages, as counts, and as downloads.
import error
import json { Json }
import settings
import sql { Row }
import server/db { Page }
import server/db_query
import server/http
import server/owned
import server/row
import server/row_ids { Id }
import server/sheets
import server/slots
import server/verbs { Verbs }
import ./access { Bearer, Operator, SavedFilters }
import ./changes { Change }
import ./delegations { Delegation }
import ./labels { Label }
import ./saved_filters
import ./sorting
import ./zone_filters { Subject }
import ./zone_sheet

pub fn add_routes(edit router: http.Router<Bearer>) {
  router.read("GET /filters/:id/results", list_results)
  router.read("GET /filters/:id/summary", summarize)
  router.read("GET /filters/:id/changes", list_changes)

  // A sheet is built in memory, and is copied as it grows and when it's sent. For the largest,
  // that takes longer than the usual CPU limit.
  roomy = http.Options {
    time_limit: 5m,
    cpu: 10s,
    memory: 4 * zone_sheet.max_bytes,
    priority: :low,
  }

  router.with(roomy, downloads => {
    downloads.read("GET /filters/:id/results.csv", download)
    downloads.read("GET /filters/:id/changes.csv", download_changes)
  })
}

// As in ?label=bogus.
data Only is http.Query { label: Label? = none }

// As in ?from=2026-12-01T00:00:00Z.
data Period is http.Query { from: Moment? = none, to: Moment? = none }

fn Period.subject(self) -> Subject {
  if @from is some(from) and @to is some(to) and from > to {
    fail error.with_field(error.bad_request("from is later than to"), "from")
  }

  :changes(@from, @to)
}

// How many filters may be running at once, in all and for one operator.
pub data Turns { in_all: Int, per_operator: Int }

// Any filter may be slow. So filters leave half of the database's connections for probes and for
// signing in, and one operator leaves room for the others, even in the quarter that downloads get.
pub fn Turns.of(connections: Int) -> Turns {
  Turns { in_all: max(connections / 2, 1), per_operator: max(connections / 8, 1) }
}

// Waits for the operator's turn, for as long as the request may take, and then calls `read_rows`.
fn with_saved_query<R: Owned>(
  operator: Operator,
  id: Id<SavedFilters>,
  subject: Subject,
  label: Label?,
  read_rows: fn(db_query.Query) -> R fails error.Error,
) -> R {
  query =
    zone_filters.query(operator, saved_filters.show_filter(operator, id).filter, subject, label)
  turns = settings.Given<Turns>.get()
  slots.run_when_free(
    "filters",
    () => turns.in_all,
    forever,
    turns.per_operator,
    () => read_rows(query),
  ) else fail error.unavailable("too many filters are running", code: "busy")
}

// A zone's place in a list never changes, so it can't be on two pages.
fn list_results(
  operator: Operator,
  id: Id<SavedFilters>,
  only: Only,
  asked: sorting.Asked,
  paging: owned.Wanted<1000>,
) -> Page<Delegation> {
  sort = asked.direction()
  with_saved_query(operator, id, :results, only.label, query => {
    direction = sort else return query.page<Delegation>(paging.page())
    sorting.page(operator, query, direction, paging.page())
  })
}

// A change's place in the order is its time and zone, and neither is ever altered.
fn list_changes(
  operator: Operator,
  id: Id<SavedFilters>,
  only: Only,
  period: Period,
  paging: owned.Wanted<1000>,
) -> Page<changes.Listed> {
  with_saved_query(operator, id, period.subject(), only.label, query => {
    query.page<changes.Listed>(paging.page())
  })
}

data Labelled is Row { label: Label }
data Summary is Json, Row { secure: Int, insecure: Int, bogus: Int }

fn summarize(operator: Operator, id: Id<SavedFilters>) -> Summary {
  with_saved_query(operator, id, :results, none, query => {
    row.required(db.one<Summary>("""
      select
        count(*) filter (where label = 'secure') as secure,
        count(*) filter (where label = 'insecure') as insecure,
        count(*) filter (where label = 'bogus') as bogus
      from {query.rows<Labelled>()}
      """))
  })
}

// The batches all come from one snapshot.
fn download(
  operator: Operator,
  id: Id<SavedFilters>,
  only: Only,
  asked: sorting.Asked,
) -> http.Response {
  sort = asked.direction()
  var sheet = zone_sheet.new()
  with_saved_query(operator, id, :results, only.label, query => {
    all = if sort is some(direction) {
      sorting.all(query, direction)
    } else {
      query.select<Delegation>()
    }

    db.each_batch(all, zones => zone_sheet.add(edit sheet, zones))
  })

  sheets.download("filter-{id.value}.csv", sheet)
}

fn download_changes(
  operator: Operator,
  id: Id<SavedFilters>,
  only: Only,
  period: Period,
) -> http.Response {
  var sheet = zone_sheet.new_for_changes()
  with_saved_query(operator, id, period.subject(), only.label, query => {
    db.each_batch(query.select<Change>(), batch => zone_sheet.add_changes(edit sheet, batch))
  })

  sheets.download("filter-{id.value}-changes.csv", sheet)
}
