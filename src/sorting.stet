// Results in order of how long each zone has had its label.
//
// A post can alter a zone's `label_since` between two pages, which would list the zone twice or not
// at all. So the database records each such *move*, and `next` says when the list began. A zone
// that has moved since then keeps the place that it had.
import error
import filters { Sort }
import sql { Row }
import server/db { Page, PageRequest }
import server/db_query
import server/http
import ./access { Moves, Operator }
import ./delegations { Delegation }

pub type Direction = earliest_first | latest_first

// As in ?sort=-label_since. It's a text, since an optional could be sent empty twice.
pub data Asked is http.Query { sort: Text = "" }

pub fn Asked.direction(self) -> Direction? {
  match @sort {
    "" => none
    "label_since" => :earliest_first
    "-label_since" => :latest_first
    else => fail error.with_field(error.bad_request("sort is label_since or -label_since"), "sort")
  }
}

// Left to itself, the query would reverse the ties as well.
pub fn Direction.keys(self) -> List<Sort> {
  [Sort { path: ["place"], descending: self == :latest_first }, Sort { path: ["suffix"] }]
}

// The moves that a statement didn't see. They're those of the transactions numbered from
// `first_unseen` on, and of some earlier ones that were `running`. A time or an id wouldn't do,
// since posts don't commit in that order.
//
// A restored dump has another cluster's numbers, which may lie ahead. The statement saw those moves
// all the same, and `last_restored` is the id of the last, or 0.
pub type Snapshot { last_restored: Int, first_unseen: Int, running: List<Int> }

// As in 0.20.14.15.
fn Snapshot.read(text: Str) -> Snapshot? {
  var numbers = List<Int>()
  for number in text.split('.') { numbers.push(try number.to_int()) }
  [last_restored, first_unseen, ..] = numbers else return none
  Snapshot { last_restored, first_unseen, running: numbers[2..] }
}

fn Snapshot.written(self) -> Text {
  ([@last_restored, @first_unseen] + @running).map(number => "{number}").join(".")
}

// `snapshot` is that of the statement which reads the row.
pub data Placed is Row { tree_key: Text, delegation: Delegation, place: Moment, snapshot: Text }

// Each zone's present result, and its place in a list that `began` earlier, or else begins now.
//
// No index has these places, so a page sorts all the matches. One on label_since would make the
// oldest bogus zones far slower to find, as Postgres would walk it past all the older secure ones.
pub fn placed(operator: Operator, began: Snapshot?) -> sql.Rows<Placed> {
  from constants

  unseen = access.moves(operator).where(
    if began is some(at) {
      "id > {at.last_restored} and (moved_by >= {at.first_unseen} or moved_by = any({at.running}))"
    } else {
      "false"
    }
  )

  // Postgres writes its snapshot as in 14:20:14,15, where the first number adds nothing.
  restored = access.moves(operator).where("""
    moved_by >= split_part(pg_current_snapshot()::text, ':', 2)::bigint
      or moved_by = any(string_to_array(split_part(pg_current_snapshot()::text, ':', 3), ',')::bigint[])
    """)

  """
    select delegation.*, coalesce(moved.was, label_since) as place,
      (select concat_ws('.', coalesce(max(id), 0), split_part(pg_current_snapshot()::text, ':', 2),
          nullif(replace(split_part(pg_current_snapshot()::text, ':', 3), ',', '.'), ''))
        from {restored}) as snapshot
    from {access.delegations(operator)}
      left join (select distinct on (tree_key) tree_key, was from {unseen} order by tree_key, id) moved
        using (tree_key)
    """
}

// A request for a sorted page. Its `after` is the direction, the first page's snapshot and the
// query's own `next`, with `~` between them. The query's wouldn't tell the directions apart.
pub type Wanted { direction: Direction, pub readonly began: Snapshot?, request: PageRequest }

pub fn Wanted.of(direction: Direction, request: PageRequest) -> Wanted {
  after = request.after else return Wanted { direction, began: none, request }
  [way, written, own] = after.split('~').list() else fail wrong_after()
  if way != direction.name or own.is_empty() { fail wrong_after() }
  began = Snapshot.read(written) else fail wrong_after()
  Wanted { direction, began, request: PageRequest { after: Text(own), limit: request.limit } }
}

fn wrong_after() -> error.Error {
  error.bad_request("after has to be the value of next from an earlier page in this order")
}

data Seen is Row { delegation: Delegation, snapshot: Text }

pub fn Wanted.page_of(self, query: db_query.Query) -> Page<Delegation> {
  page = query.page<Seen>(@request)
  next = page.next.map(own => {
    began = @began.map(at => at.written()) else page.items[0].snapshot
    "{@direction.name}~{began}~{own}"
  })

  Page { items: page.items.map(seen => seen.delegation), next }
}
