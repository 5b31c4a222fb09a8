// A saved filter's labelled zones.
import json { Json }
import sql { Row }
import server/db { Page }
import server/db_query
import server/http
import server/owned
import server/row
import server/row_ids { Id }
import server/verbs { Verbs }
import ./access { Operator, SavedFilters }
import ./delegations { Delegation }
import ./labels { Label }
import ./saved_filters
import ./zone_filters

pub fn add_routes(edit router: http.Router<Text>) {
  router.read("GET /filters/:id/results", list_results)
  router.read("GET /filters/:id/summary", summarize)
}

// As in ?label=bogus.
data Only is http.Query { label: Label? = none }

fn saved_query(operator: Operator, id: Id<SavedFilters>, label: Label?) -> db_query.Query {
  zone_filters.query(operator, saved_filters.show_filter(operator, id).filter, label)
}

// A zone's place in the order never changes, so it can't be on two pages.
fn list_results(
  operator: Operator,
  id: Id<SavedFilters>,
  only: Only,
  paging: owned.Wanted<1000>,
) -> Page<Delegation> {
  saved_query(operator, id, only.label).page<Delegation>(paging.page())
}

data Labelled is Row { label: Label }
data Summary is Json, Row { secure: Int, insecure: Int, bogus: Int }

fn summarize(operator: Operator, id: Id<SavedFilters>) -> Summary {
  zones = saved_query(operator, id, none).rows<Labelled>()
  row.required(db.one<Summary>("""
    select
      count(*) filter (where label = 'secure') as secure,
      count(*) filter (where label = 'insecure') as insecure,
      count(*) filter (where label = 'bogus') as bogus
    from {zones}
    """))
}
