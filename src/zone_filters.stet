// What an operator's filter means, and the queries that find its zones and their changes.
import error
import filters { Filter, Name, Operand, Value }
import sql { Row }
import server/db_query
import ./access { Operator }
import ./changes { Change }
import ./delegations { Delegation }
import ./final_dot { Dotted }
import ./labels { Label, Reason }
import ./names { ZoneName }

const max_filter_chars = 4000

pub type FilterText = Text where 1 <= it.char_count() <= max_filter_chars

// What a filter is applied to: each zone's result, or the changes from one time and before another.
pub type Subject = results | changes(from: Moment?, to: Moment?)

// The rows that match, and have `label` if that's given. Results are in tree order, and
// src/sorting.stet puts them in any other. This sends nothing to the database, and fails with a 400
// that says what's wrong with the filter.
pub fn query(
  operator: Operator,
  text: FilterText,
  subject: Subject = :results,
  label: Label? = none,
) -> db_query.Query {
  // Each term takes at least a character, so a filter's length is the only limit on them.
  limits = db_query.Limits { max_terms: max_filter_chars }
  db_query.build("zones", parse(text), [], _ => table_of(operator, subject, label), limits)
}

// The label is the table's rule, so that it doesn't count toward the limits on a saved filter.
// That filter can't use `until`, since it's tried on results when it's saved.
fn table_of(operator: Operator, subject: Subject, label: Label?) -> db_query.Table {
  from constants

  rule = label.map(wanted => filters.compare("label", :equal, :text(wanted.name)))
    else filters.everything()
  :changes(from, to) = subject else {
    fields = result_fields<Delegation>()
    return final_dot.searchable(access.delegations(operator), fields, rule, key: ["suffix"])
  }

  // A rule can't hold a time in the year 0, though `from` and `to` can be then.
  var rows = access.changes(operator)
  if from is some(start) { rows = rows.where("observed_at >= {start}") }
  if to is some(end) { rows = rows.where("observed_at < {end}") }
  fields = result_fields<Change>() + [db_query.column("until", :time)]
  final_dot.searchable(rows, fields, rule, key: ["observed_at", "suffix"])
}

fn result_fields<R: sql.Named + Row>() -> List<db_query.FieldOf<Dotted<R>>> {
  from constants

  [
    db_query.column("tree_key", :text, named: "suffix"),
    db_query.column("zone", :text),
    db_query.column("label", :text),
    db_query.column("reason", :text),
    db_query.column("explanation", :text),
    db_query.column("registrar", :text),
    db_query.column("parent_status", :text),
    db_query.column("observed_at", :time),
    db_query.column("observation_id", :int),
    db_query.column("label_since", :time),
    db_query.column("previous_label", :text),
  ]
}

fn parse(text: Str) -> Filter {
  filter = filters.parse(text)
  final_dot.check_is_not_named(filter)
  translate(filter)
}

const suffix = Name { text: "suffix" }
const zone_field = Name { text: "zone" }

// Each condition has its values checked, a zone respelled, a final dot redirected and its suffixes
// turned into ranges. The parser has limited the depth.
fn translate(filter: Filter, is_negated: Bool = false) -> Filter {
  match filter {
    :all_of(parts) => :all_of(parts.map(part => translate(part, is_negated)))
    :any_of(parts) => :any_of(parts.map(part => translate(part, is_negated)))
    :none_of(parts) => :none_of(parts.map(part => translate(part, not is_negated)))
    :compare(_, _, _) | :one_of(_, _) | :is_null(_) | :exists(_, _) => {
      condition = equality_as_list(filter)
      check_values(condition)
      with_suffix_ranges(final_dot.redirected(with_zone_respelled(condition)), is_negated)
    }
  }
}

// Gives those steps just one way of testing a field for a value. A list stays a list where it can,
// since Postgres tests that far faster than as many comparisons.
fn equality_as_list(condition: Filter) -> Filter {
  match condition {
    :compare(:field(name), :equal, :value(value)) | :compare(:value(value), :equal, :field(name)) =>
      :one_of(:field(name), [value])
    else => condition
  }
}

// ## Values that no zone could have

// These are refused, since a typo would look like a clean audit. A suffix is checked as it's read.
fn check_values(condition: Filter) {
  match condition {
    :one_of(:field(name), values) => for value in values { check_value(name, value) }
    :is_null(:field(name)) => check_value(name, :null)
    else => {}
  }
}

fn check_value(field: Name, value: Value) {
  is_label = value is :text(word) and Label.from_name(word) is not none
  match field.text {
    "label" | "parent_status" =>
      error.check(is_label, "a label or a parent_status is secure, insecure or bogus")
    "previous_label" =>
      error.check(is_label or value is :null, "a previous_label is secure, insecure, bogus or null")
    "reason" => error.check(
      value is :text(word) and Reason.from_name(word) is not none,
      "that isn't a reason that a label can have",
    )
    else => if field.text == zone_field.text and zone_name(value) is none { fail not_a_name() }
  }
}

fn zone_name(value: Value) -> ZoneName? {
  :text(written) = value else return none
  names.parse(written)
}

fn not_a_name() -> error.Error {
  error.bad_request("a zone or a suffix must be a domain name in ASCII, such as example.net")
}

// ## The spelling of a zone

// Whatever is compared with a whole `zone` is spelled as a name is, even a bound or a pattern.
fn with_zone_respelled(take condition: Filter) -> Filter {
  match condition {
    :one_of(field, values) if is_zone(field) => :one_of(field, values.map(respelled))
    :compare(_, :contains | :starts_with, _) => condition
    :compare(left, comparison, :value(value)) if is_zone(left) =>
      :compare(left, comparison, :value(respelled(value)))
    :compare(:value(value), comparison, right) if is_zone(right) =>
      :compare(:value(respelled(value)), comparison, right)
    else => condition
  }
}

pub fn is_zone(operand: Operand) -> Bool { operand is :field(name) and name == zone_field }

fn respelled(value: Value) -> Value {
  if value is :text(written) { :text(names.respelled(written)) } else { value }
}

// ## Suffixes

// `suffix` isn't one value, since a zone has a suffix for each of its labels. In the query that
// name stands for the zone's tree key. So each suffix becomes a range of keys, and any other use of
// the field is refused.
fn with_suffix_ranges(take condition: Filter, is_negated: Bool) -> Filter {
  // No suffix in a list is dropped or changed.
  claim if succeeds and condition is :one_of(:field(field), values) and field == suffix {
    result is :any_of(parts) and parts.size == values.size and every at, value in values {
      value is :text(written)
        and names.parse(written) is some(top)
        and identical(parts[at], at_or_below(top, is_negated))
    }
  }

  match condition {
    :one_of(field, values) if is_suffix(field) =>
      :any_of(values.map(value => at_or_below(zone_name(value) else fail not_a_name(), is_negated)))
    :compare(left, _, right) if is_suffix(left) or is_suffix(right) => fail misused_suffix()
    :is_null(field) if is_suffix(field) => fail misused_suffix()
    else => condition
  }
}

fn is_suffix(operand: Operand) -> Bool { operand is :field(name) and name == suffix }

fn misused_suffix() -> error.Error {
  error.bad_request("suffix can only be compared with a domain name, by =, !=, in or not in")
}

// Whether a filter on `suffix` alone selects the zone whose row has this tree key.
spec fn passes(filter: Filter, tree_key: Text) -> Bool? {
  filters.meaning(
    filter,
    name => if name == suffix { some(Value.text(tree_key)) } else { none },
    (_, _) => none,
  )
}

fn at_or_below(top: ZoneName, is_negated: Bool) -> Filter {
  claim every zone: ZoneName {
    if zone.tree_key() returns key { passes(result, key) == some(zone.is_at_or_below(top)) }
  } by {
    names.range_has_just_the_subtree(top, zone)
  }

  (first, after) = top.subtree_range()
  lower = filters.compare(suffix.text, :at_least, :text(first))
  upper = filters.compare(suffix.text, :less, :text(after))
  if not is_negated { return :all_of([lower, upper]) }

  // Under a `not`, Postgres takes the bounds to be unrelated, and guesses that a range has up to a
  // quarter of the zones. After dozens it expects none to be left, and sorts the whole table for
  // each page. The third test is always true, but Postgres guesses that few rows pass it.
  hint: Filter = :compare(:field(suffix), :equal, :field(suffix))

  // The hint adds nothing, so the three together mean just what the bounds do.
  prove every key: Text { passes(hint, key) == some(true) }
  prove every key: Text { passes(lower, key) == some(top.subtree_range().0 <= key) }
  prove every key: Text { passes(upper, key) == some(key < top.subtree_range().1) }
  hinted: Filter = :all_of([lower, upper, hint])
  prove every key: Text {
    passes(hinted, key) == some(top.subtree_range().0 <= key < top.subtree_range().1)
  }

  hinted
}
