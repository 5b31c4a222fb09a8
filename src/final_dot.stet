// `contains` and `starts_with` look for a text in a zone's name with its final dot. Names are
// stored without it, and no test of the stored name says the same: there's no `ends_with`, and to
// `like` an `_` in a name is a wildcard. So a query has one more field, which only this module
// knows of.
import error
import filters { Filter }
import sql { Row }
import server/db_query
import ./zone_filters

const field: Str = "dotted_zone"

// A result or a change.
pub data Dotted<R> { tree_key: Text, dotted_zone: Text, row: R }

pub Dotted<R: Row> is Row

// Like `db_query.table`, with that field beside the others.
pub fn searchable<T: sql.Named, R: Row>(
  rows: sql.Rows<T>,
  take fields: List<db_query.FieldOf<Dotted<R>>>,
  take rule: Filter,
  take key: List<Text>,
) -> db_query.Table {
  from constants

  dotted: sql.Rows<Dotted<R>> = "select *, zone || '.' as dotted_zone from {rows}"
  db_query.table(dotted, fields + [db_query.column("dotted_zone", :text)], rule, key)
}

// An operator's filter can't use the field itself.
pub fn check_is_not_named(filter: Filter) {
  if filter.paths() is some(paths) and paths.any(path => path.has(Text(field))) {
    fail error.bad_request("there's no field named dotted_zone")
  }
}

// Points a search of `zone` at that field. Only a text that ends with a dot could reach the name's
// own.
pub fn redirected(take condition: Filter) -> Filter {
  match condition {
    :compare(searched, comparison, :value(:text(part)))
      if zone_filters.is_zone(searched)
        and comparison is :contains | :starts_with
        and part.ends_with(".") => filters.compare(field, comparison, :text(part))
    else => condition
  }
}
