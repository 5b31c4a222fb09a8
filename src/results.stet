// A saved filter's labelled zones: in pages, as counts, and as a download.
import json { Json }
import sql { Row }
import server/db { Page }
import server/db_query
import server/http
import server/owned
import server/row
import server/row_ids { Id }
import server/sheets
import server/verbs { Verbs }
import ./access { Operator, SavedFilters }
import ./delegations { Delegation }
import ./labels { Label }
import ./saved_filters
import ./zone_filters
import ./zone_sheet

pub fn add_routes(edit router: http.Router<Text>) {
  router.read("GET /filters/:id/results", list_results)
  router.read("GET /filters/:id/summary", summarize)

  // A sheet is built in memory, and is copied as it grows and when it's sent. For the largest,
  // that takes longer than the usual CPU limit.
  roomy = http.Options {
    time_limit: 5m,
    cpu: 10s,
    memory: 4 * zone_sheet.max_bytes,
    priority: :low,
  }

  router.with(roomy, downloads => downloads.read("GET /filters/:id/results.csv", download))
}

// As in ?label=bogus.
data Only is http.Query { label: Label? = none }

fn saved_query(operator: Operator, id: Id<SavedFilters>, label: Label?) -> db_query.Query {
  zone_filters.query(operator, saved_filters.show_filter(operator, id).filter, label)
}

// A zone's place in the order never changes, so it can't be on two pages.
fn list_results(
  operator: Operator,
  id: Id<SavedFilters>,
  only: Only,
  paging: owned.Wanted<1000>,
) -> Page<Delegation> {
  saved_query(operator, id, only.label).page<Delegation>(paging.page())
}

data Labelled is Row { label: Label }
data Summary is Json, Row { secure: Int, insecure: Int, bogus: Int }

fn summarize(operator: Operator, id: Id<SavedFilters>) -> Summary {
  zones = saved_query(operator, id, none).rows<Labelled>()
  row.required(db.one<Summary>("""
    select
      count(*) filter (where label = 'secure') as secure,
      count(*) filter (where label = 'insecure') as insecure,
      count(*) filter (where label = 'bogus') as bogus
    from {zones}
    """))
}

// The batches all come from one snapshot.
fn download(operator: Operator, id: Id<SavedFilters>, only: Only) -> http.Response {
  var sheet = zone_sheet.new()
  query = saved_query(operator, id, only.label)
  db.each_batch(query.select<Delegation>(), zones => zone_sheet.add(edit sheet, zones))
  sheets.download("filter-{id.value}.csv", sheet)
}
