// Each operator's saved filters. One is kept as the text that they wrote, and is parsed at each
// use.
import error
import json { Json }
import sql { Row }
import server/db { Page, Tx }
import server/http { Created }
import server/owned
import server/row
import server/row_ids { Id }
import server/verbs { Verbs }
import ./access { Bearer, Operator, SavedFilters }
import ./zone_filters { FilterText }

pub fn add_routes(edit router: http.Router<Bearer>) {
  router.change("POST /filters", add_filter)
  router.read("GET /filters", list_filters)
  router.read("GET /filters/:id", show_filter)
  router.change("PUT /filters/:id", replace_filter)
  router.change("DELETE /filters/:id", delete_filter)
}

const max_filters_per_operator = 1000

type Name = Text where 1 <= it.char_count() <= 100

data NewFilter is Json { name: Name, filter: FilterText }
pub data SavedFilter is Json { id: Id<SavedFilters>, name: Text, filter: FilterText }
pub SavedFilter is Row { filter as "expression" }

// Building a filter's query shows that it can be applied. A name that's taken gets a 409 from the
// unique key.
fn add_filter(operator: Operator, edit tx: Tx, new: NewFilter) -> Created<SavedFilter> {
  own = access.hold_token_to_change_own_filters(operator, edit tx)
  _ = zone_filters.query(operator, new.filter)
  if row.required(tx.one<Int>("select count(*) from {own}")) >= max_filters_per_operator {
    fail error.conflict("an operator may save {max_filters_per_operator} filters", code: "quota")
  }

  Created(
    row.required(
      tx.execute_one<SavedFilter>(
        "insert into {own} (name, expression) values ({new.name}, {new.filter}) returning *"
      )
    )
  )
}

fn replace_filter(
  operator: Operator,
  edit tx: Tx,
  id: Id<SavedFilters>,
  new: NewFilter,
) -> SavedFilter {
  own = access.hold_token_to_change_own_filters(operator, edit tx)
  _ = zone_filters.query(operator, new.filter)
  error.found(tx.execute_one<SavedFilter>("""
    update {own} set name = {new.name}, expression = {new.filter}
    where id = {id} returning *
    """))
}

fn delete_filter(operator: Operator, edit tx: Tx, id: Id<SavedFilters>) {
  own = access.hold_token_to_change_own_filters(operator, edit tx)
  tx.must_change("delete from {own} where id = {id}")
}

fn list_filters(operator: Operator, paging: owned.Wanted<100>) -> Page<SavedFilter> {
  db.page<SavedFilter>(access.own_filters(operator), "id", paging.page())
}

// Someone else's filter gets 404, as if it didn't exist.
pub fn show_filter(operator: Operator, id: Id<SavedFilters>) -> SavedFilter {
  error.found(db.find<SavedFilter>(access.own_filters(operator), id))
}
