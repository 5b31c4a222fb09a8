// Results in order of how long each zone has had its label. A filter's query only picks the
// zones. A download sorts them by `label_since`, and a page by the place that they had when its
// list began.
import error
import sql { Row }
import server/db { Page, PageRequest }
import server/db_query
import server/http
import ./access { Moves, Operator }
import ./delegations { Delegation }

pub type Direction = earliest_first | latest_first

// As in ?sort=-label_since. It's a text, since an optional could be sent empty twice.
pub data Asked is http.Query { sort: Text = "" }

pub fn Asked.direction(self) -> Direction? {
  match @sort {
    "" => none
    "label_since" => :earliest_first
    "-label_since" => :latest_first
    else => fail error.with_field(error.bad_request("sort is label_since or -label_since"), "sort")
  }
}

// `suffix` is the zone's tree key, which settles ties whichever the direction is.
data Match is Row { suffix: Text, delegation: Delegation }

// ## Downloads

type MatchOrder {}

// All of the query's results. One statement sees one moment, so no zone can move.
pub fn all(query: db_query.Query, direction: Direction) -> sql.Statement<Delegation> {
  order: sql.Fragment<MatchOrder> = match direction {
    :earliest_first => "label_since, suffix"
    :latest_first => "label_since desc, suffix"
  }

  "select * from {query.rows<Match>()} found order by {order}"
}

// ## Pages
//
// A post can alter a zone's `label_since` between two pages, which would list the zone twice or not
// at all. So the database records each such *move*, and `next` says when the list began. A zone
// that has moved since then keeps the place that it had.

// The moves that a statement didn't see. They're those of the transactions numbered from
// `first_unseen` on, and of some earlier ones that were `running`. A time or an id wouldn't do,
// since posts don't commit in that order.
//
// A restored dump has another cluster's numbers, which may lie ahead. The statement saw those moves
// all the same, and `last_restored` is the id of the last, or 0.
type Snapshot { last_restored: Int, first_unseen: Int, running: List<Int> }

// Reads what `current_snapshot` writes.
fn Snapshot.read(text: Str) -> Snapshot? {
  var numbers = List<Int>()
  for number in text.split('.') { numbers.push(try number.to_int()) }
  [last_restored, first_unseen, ..] = numbers else return none
  Snapshot { last_restored, first_unseen, running: numbers[2..] }
}

data Transactions is Row { first_unseen: Int, running: List<Int> }
data Written is Row { snapshot: Text }

// One row, with the snapshot of the statement that it's in, written as in 0.20.14.15. It's one text
// because it's sorted with every match, and three columns made a large page about 5% slower.
fn current_snapshot(operator: Operator) -> sql.Rows<Written> {
  // Postgres writes its own as in 14:20:14,15, where the first number adds nothing.
  own: sql.Rows<Transactions> = """
    select split_part(whole, ':', 2)::bigint as first_unseen,
      string_to_array(split_part(whole, ':', 3), ',')::bigint[] as running
    from (select pg_current_snapshot()::text as whole) postgres
    """

  """
    select array_to_string(array[last_restored, first_unseen] || running, '.') as snapshot
    from (
      select own.*,
        (select coalesce(max(move.id), 0) from {access.moves(operator)} move
          where move.moved_by >= own.first_unseen or move.moved_by = any(own.running)) as last_restored
      from {own} own) numbers
    """
}

// `snapshot` is that of the statement which reads the row.
data Placed is Row { suffix: Text, delegation: Delegation, place: Duration, snapshot: Text }

// Each match as it now is, and its place in a list that `began` earlier, or else begins now.
//
// No index has these places, so a page sorts all the matches. One on label_since would make the
// oldest bogus zones far slower to find, as Postgres would walk it past all the older secure ones.
fn placed(
  operator: Operator,
  matches: sql.Rows<Match>,
  direction: Direction,
  began: Snapshot?,
) -> sql.Rows<Placed> {
  unseen = access.moves(operator).where(
    if began is some(at) {
      "id > {at.last_restored} and (moved_by >= {at.first_unseen} or moved_by = any({at.running}))"
    } else {
      "false"
    }
  )

  // A page's keys all run the same way, so a place is the time since 1970, negated for the latest
  // first.
  sign = if direction == :latest_first { -1 } else { 1 }

  // This means a left join. But Postgres may run that by going through all the moves for each
  // match, if it expects few matches. It never does so for a full join, and can't see through the
  // coalesce.
  """
    select found.*, (coalesce(moved.was, label_since) - timestamptz 'epoch') * {sign} as place,
      (select snapshot from {current_snapshot(operator)}) as snapshot
    from {matches} found
      full join (select distinct on (tree_key) tree_key, was from {unseen} order by tree_key, id) moved
        on moved.tree_key = found.suffix
    where coalesce(found.suffix, '') <> ''
    """
}

// A page of the query's results. Its `next` is the direction, the first page's snapshot and the
// library's own `next`, with `~` between them.
pub fn page(
  operator: Operator,
  query: db_query.Query,
  direction: Direction,
  wanted: PageRequest,
) -> Page<Delegation> {
  var written: Text? = none, request = PageRequest { limit: wanted.limit }
  if wanted.after is some(after) {
    [way, snapshot, own] = after.split('~').list() else fail wrong_after()
    if way != direction.name or own.is_empty() { fail wrong_after() }
    (written, request.after) = (Text(snapshot), Text(own))
  }

  began = written.map(text => Snapshot.read(text) else fail wrong_after())
  found = db.page<Placed>(
    placed(operator, query.rows<Match>(), direction, began),
    "place, suffix",
    request,
  )
  next = found.next.map(own => "{direction.name}~{written else found.items[0].snapshot}~{own}")
  Page { items: found.items.map(row => row.delegation), next }
}

fn wrong_after() -> error.Error {
  error.bad_request("after has to be the value of next from an earlier page in this order")
}
