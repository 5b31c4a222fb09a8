// The times at which each zone's label changed. They're stored as observations arrive, so reading
// them never touches the observations that changed nothing.
part proofs/changes

import format
import json { Json }
import sql { Row }
import server/db { Tx }
import ./access { Probe }
import ./delegations { Delegation }
import ./labels { Label }
import ./names { ZoneName }
import ./ties

// What a zone's result would be if this observation were its latest, and the time of its next
// change.
pub data Change is Row { delegation: Delegation, until: Moment? }

// In JSON, the result's fields stand beside `until`.
pub data Listed { delegation: format.Flat<Delegation>, until: Moment? }
pub Listed is Json { writes_null = true }
pub Listed is Row

data Stored { tree_key: Text, change: Change }
Stored is Row { keyed_by = ["zone", "observed_at"] }

// README.md's meaning of a change, for the observations that count, oldest first.
spec fn changes_of(counted: [Delegation], previous: Label?, until: Moment?) -> [Change] {
  seen = counted.first() else return []
  later = changes_of(counted[1..], seen.label, until)
  if previous == seen.label { return later }
  delegation = Delegation { ..seen, label_since: seen.observed_at, previous_label: previous }
  [Change { delegation, until: first_time(later, until) }] + later
}

spec fn first_time(changes: [Change], otherwise: Moment?) -> Moment? {
  if changes.size == 0 { otherwise } else { changes[0].delegation.observed_at }
}

// The changes among some of a zone's observations, which are oldest first. `previous` is the label
// before them, and `until` is the time of the first change after them.
fn changes_among(counted: [Delegation], previous: Label?, until: Moment?) -> List<Change> {
  claim result == changes_of(counted, previous, until)

  var changes = List<Change>()
  for at, seen in reverse counted {
    invariant changes == changes_of(counted[at..], label_after(counted[..at], previous), until)

    before: Label? = if at == 0 { previous } else { counted[at - 1].label }
    if before == seen.label { continue }
    delegation = Delegation { ..seen, label_since: seen.observed_at, previous_label: before }
    next = changes.first()?.delegation.observed_at else until
    changes.insert(0, Change { delegation, until: next })
  }

  changes
}

// What the `nearby` changes become, given the observation that `counts` at an arrival's time, and
// the `next` one. They run up to that next one, from before the arrival or from the zone's first.
fn revised(nearby: [Change], counts: Delegation, next: Delegation?) -> List<Change> {
  claim result == changes_of(
    before_time(nearby, counts.observed_at) + [counts] + if next is some(one) { [one] } else { [] },
    nearby.first()?.delegation.previous_label,
    nearby.last()?.until,
  )

  // A change stands for all the observations that repeat its label.
  var counted = nearby
    .map(change => change.delegation)
    .filter(earlier => earlier.observed_at < counts.observed_at)
  counted.push(counts)
  if next is some(following) { counted.push(following) }
  changes_among(counted, nearby.first()?.delegation.previous_label, nearby.last()?.until)
}

// A zone's first observation is its only change.
pub fn note_first(probe: Probe, edit tx: Tx, first: Delegation) {
  rows = access.changes_once_token_is_held(probe)
  change = Change { delegation: first, until: none }
  tx.insert(rows, Stored { tree_key: first.zone.tree_key(), change })
}

// Brings a zone's changes up to date with an observation that has just been stored, whose time is
// `at`. It returns the zone's last change, unless that's too far on to be affected.
pub fn revise(probe: Probe, edit tx: Tx, zone: ZoneName, at: Moment) -> Change? {
  // Each read below takes a few rows from an index. Postgres mustn't scan or sort instead, as it
  // may if its statistics say that a history is short. This lasts until the commit.
  tx.execute("""
    select set_config('enable_seqscan', 'off', true), set_config('enable_sort', 'off', true),
      set_config('enable_incremental_sort', 'off', true)
    """)

  history = access.observations_to_compare(probe).where("zone = {zone}")
  counts = ties.first_counted(edit tx, history.where("observed_at >= {at}"))
    else panic("the observation has been stored")
  next = ties.first_counted(edit tx, history.where("observed_at > {at}"))

  // At most two are at those times, so the third is from before the arrival. Given `zone =`,
  // Postgres may walk back through all zones' changes by time. This order needs the primary key.
  rows = access.changes_once_token_is_held(probe)
  nearby = tx.all<Change>("""
    select * from {rows}
    where zone >= {zone} and (zone, observed_at) <= ({zone}, {next?.observed_at else at})
    order by zone desc, observed_at desc limit 3
    """)
    .reversed()

  wanted = revised(nearby, counts, next)
  for change in nearby {
    if not wanted.has(change) {
      tx.delete(rows, Stored { tree_key: zone.tree_key(), change })
    }
  }

  for change in wanted {
    if not nearby.has(change) {
      tx.insert(rows, Stored { tree_key: zone.tree_key(), change })
    }
  }

  wanted.last_where(change => change.until is none)
}

// ## Whole histories

// Revising the nearby changes gives just what working out the whole history again would. Its parts
// are `older`, `earlier`, any that's `tied` with the arrival, and `later`.
pub proof fn revising_is_exact(
  older: [Delegation],
  earlier: [Delegation],
  tied: [Delegation],
  counts: Delegation,
  later: [Delegation],
  nearby: [Change],
) {
  require every seen in earlier { seen.observed_at < counts.observed_at }
  require every seen in tied { seen.observed_at == counts.observed_at }
  require every seen in later { seen.observed_at > counts.observed_at }

  // The nearby changes begin with the zone's first, or with one from before the arrival.
  require earlier.size + tied.size + later.size > 0
  require older.size == 0 or (earlier.size > 0 and older.last()?.label != earlier[0].label)

  spec next = later[..min(later.size, 1)]
  spec head = changes_of(older, none, earlier.first()?.observed_at)
  spec tail = changes_of(later[next.size..], later.first()?.label, none)

  require nearby == changes_of(earlier + tied + next, older.last()?.label, first_time(tail, none))

  claim changes_of(older + earlier + tied + later, none, none) == head + nearby + tail
  claim changes_of(older + earlier + [counts] + later, none, none)
    == head + revised(nearby, counts, later.first()) + tail

  spec previous = label_after(older, none)
  spec until = first_time(tail, none)
  splits(older, earlier, tied, later)
  splits(older, earlier, [counts], later)
  ends_of_changes(earlier + tied + next, previous, until)
  changes_stand_in(earlier, tied + next, [counts] + next, previous, until, counts.observed_at)
}

// So an observation that only confirms its zone's label needn't revise anything.
pub proof fn confirming_alters_nothing(history: [Delegation], new: Delegation) {
  require history.last()?.label == new.label
  claim changes_of(history + [new], none, none) == changes_of(history, none, none)
}

// The harm: a zone was seen to be bogus at a time when its changes say that it wasn't, or the
// reverse, or a change was never observed.
pub proof fn no_spell_is_missed_or_made_up(history: [Delegation]) {
  require is_in_order(history)

  spec found = changes_of(history, none, none)
  claim every seen in history {
    any change in found { covers(change, seen.observed_at) }
  }

  claim every seen in history {
    every change in found {
      if covers(change, seen.observed_at) { change.delegation.label == seen.label }
    }
  }

  claim every change in found {
    any seen in history { is_made_by(change, seen) }
  }

  spells_fit(history, none)
}

spec fn is_in_order(history: [Delegation]) -> Bool {
  every j in 0..history.size {
    every i in 0..j { history[i].observed_at < history[j].observed_at }
  }
}

spec fn covers(change: Change, at: Moment) -> Bool {
  change.delegation.observed_at <= at and if change.until is some(end) { at < end }
}

spec fn is_made_by(change: Change, seen: Delegation) -> Bool {
  change.delegation.observation_id == seen.observation_id
    and change.delegation.observed_at == seen.observed_at
    and change.delegation.label == seen.label
}
