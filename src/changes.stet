// The times at which each zone's label changed. They're stored as observations arrive, so reading
// them never touches the observations that changed nothing.
import format
import json { Json }
import sql { Row }
import server/db { Tx }
import ./access { Observations, Probe }
import ./delegations { Delegation }
import ./labels { Label }
import ./names { ZoneName }

// What a zone's result would be if this observation were its latest, and the time of its next
// change.
pub data Change is Row { delegation: Delegation, until: Moment? }

// In JSON, the result's fields stand beside `until`.
pub data Listed { delegation: format.Flat<Delegation>, until: Moment? }
pub Listed is Json { writes_null = true }
pub Listed is Row

data Stored { tree_key: Text, change: Change }
Stored is Row { keyed_by = ["zone", "observed_at"] }

// The changes among some of a zone's observations, which are oldest first. `previous` is the label
// before them, and `until` is the time of the first change after them.
fn changes_among(counted: [Delegation], previous: Label?, until: Moment?) -> List<Change> {
  var changes = List<Change>()
  for at, seen in reverse counted {
    before: Label? = if at == 0 { previous } else { counted[at - 1].label }
    if before == seen.label { continue }
    delegation = Delegation { ..seen, label_since: seen.observed_at, previous_label: before }
    next = changes.first()?.delegation.observed_at else until
    changes.insert(0, Change { delegation, until: next })
  }

  changes
}

// What the `nearby` changes become, given the observation that `counts` at an arrival's time, and
// the `next` one. They run up to that next one, from before the arrival or from the zone's first.
fn revised(nearby: [Change], counts: Delegation, next: Delegation?) -> List<Change> {
  // A change stands for all the observations that repeat its label.
  var counted = nearby
    .map(change => change.delegation)
    .filter(earlier => earlier.observed_at < counts.observed_at)
  counted.push(counts)
  if next is some(following) { counted.push(following) }
  changes_among(counted, nearby.first()?.delegation.previous_label, nearby.last()?.until)
}

// A zone's first observation is its only change.
pub fn note_first(probe: Probe, edit tx: Tx, first: Delegation) {
  change = Change { delegation: first, until: none }
  tx.insert(access.changes_to_update(probe), Stored { tree_key: first.zone.tree_key(), change })
}

// Brings a zone's changes up to date with an observation that has just been stored, whose time is
// `at`. It returns the zone's last change, unless that's too far on to be affected.
pub fn revise(probe: Probe, edit tx: Tx, zone: ZoneName, at: Moment) -> Change? {
  // Each read below takes a few rows from an index. Postgres mustn't scan or sort instead, as it
  // may if its statistics say that a history is short. This lasts until the commit.
  tx.execute("""
    select set_config('enable_seqscan', 'off', true), set_config('enable_sort', 'off', true),
      set_config('enable_incremental_sort', 'off', true)
    """)

  counts = first_counted(probe, edit tx, zone, "observed_at >= {at}")
    else panic("the observation has been stored")
  next = first_counted(probe, edit tx, zone, "observed_at > {at}")

  // At most two are at those times, so the third is from before the arrival. Given `zone =`,
  // Postgres may walk back through all zones' changes by time. This order needs the primary key.
  rows = access.changes_to_update(probe)
  nearby = tx.all<Change>("""
    select * from {rows}
    where zone >= {zone} and (zone, observed_at) <= ({zone}, {next?.observed_at else at})
    order by zone desc, observed_at desc limit 3
    """)
    .reversed()

  wanted = revised(nearby, counts, next)
  for change in nearby {
    if not wanted.has(change) {
      tx.delete(rows, Stored { tree_key: zone.tree_key(), change })
    }
  }

  for change in wanted {
    if not nearby.has(change) {
      tx.insert(rows, Stored { tree_key: zone.tree_key(), change })
    }
  }

  wanted.last_where(change => change.until is none)
}

// The observation that counts at the first of these times, as if it were its zone's only one.
fn first_counted(
  probe: Probe,
  edit tx: Tx,
  zone: ZoneName,
  times: sql.Where<Observations>,
) -> Delegation? {
  tx.one<Delegation>("""
    select zone, label, reason, explanation, registrar, parent_status, observed_at,
      id as observation_id, observed_at as label_since, null::text as previous_label
    from {access.observations_to_compare(probe).where(times)} where zone = {zone}
    order by observed_at, label = 'bogus' desc, label = 'insecure' desc, id desc limit 1
    """)
}
