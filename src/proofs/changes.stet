// The lemmas behind the claims about changes.
part of changes

// A history can be cut anywhere. The first part passes on its last label, and the second the time
// of its first change.
proof fn changes_of_both(a: [Delegation], b: [Delegation], previous: Label?, until: Moment?) {
  spec of_b = changes_of(b, label_after(a, previous), until)
  claim changes_of(a + b, previous, until)
    == changes_of(a, previous, first_time(of_b, until)) + of_b

  if a.size > 0 { changes_of_both(a[1..], b, a[0].label, until) }
}

spec fn label_after(counted: [Delegation], previous: Label?) -> Label? {
  if counted.size == 0 { previous } else { counted[counted.size - 1].label }
}

// A run of changes remembers the label before it and the time after it.
proof fn ends_of_changes(counted: [Delegation], previous: Label?, until: Moment?) {
  spec found = changes_of(counted, previous, until)
  claim if found.size > 0 {
    found[0].delegation.previous_label == previous and found[found.size - 1].until == until
  }

  if counted.size > 0 { ends_of_changes(counted[1..], counted[0].label, until) }
}

spec fn before_time(changes: [Change], at: Moment) -> [Delegation] {
  changes.map(change => change.delegation).filter(earlier => earlier.observed_at < at)
}

proof fn none_are_before(counted: [Delegation], previous: Label?, until: Moment?, at: Moment) {
  require every seen in counted { seen.observed_at >= at }
  claim before_time(changes_of(counted, previous, until), at).size == 0

  if counted.size > 0 { none_are_before(counted[1..], counted[0].label, until, at) }
}

// The changes before a time can stand for all the observations before it, whatever follows.
proof fn changes_stand_in(
  earlier: [Delegation],
  was: [Delegation],
  now: [Delegation],
  previous: Label?,
  until: Moment?,
  at: Moment,
) {
  require every seen in earlier { seen.observed_at < at }
  require every seen in was { seen.observed_at >= at }

  spec kept = before_time(changes_of(earlier + was, previous, until), at)
  claim changes_of(kept + now, previous, until) == changes_of(earlier + now, previous, until)

  if earlier.size == 0 {
    none_are_before(was, previous, until, at)
  } else {
    prove (earlier + was)[1..] == earlier[1..] + was
    prove (earlier + now)[1..] == earlier[1..] + now
    changes_stand_in(earlier[1..], was, now, earlier[0].label, until, at)
  }
}

// The changes before `earlier` and after the first of `later` don't depend on what's `between`.
proof fn splits(
  older: [Delegation],
  earlier: [Delegation],
  between: [Delegation],
  later: [Delegation],
) {
  require older.size == 0 or (earlier.size > 0 and older.last()?.label != earlier[0].label)

  spec next = later[..min(later.size, 1)]
  spec tail = changes_of(later[next.size..], later.first()?.label, none)
  claim changes_of(older + earlier + between + later, none, none)
    == changes_of(older, none, earlier.first()?.observed_at)
      + changes_of(earlier + between + next, older.last()?.label, first_time(tail, none))
      + tail

  spec middle = earlier + between + next
  changes_of_both(older, middle + later[next.size..], none, none)
  changes_of_both(middle, later[next.size..], label_after(older, none), none)
}

// An observation before the first change has the `previous` label, and any other has a change's.
proof fn spells_fit(history: [Delegation], previous: Label?) {
  require is_in_order(history)

  spec found = changes_of(history, previous, none)
  claim every change in found {
    any seen in history { is_made_by(change, seen) }
  }

  claim every change in found {
    found[0].delegation.observed_at <= change.delegation.observed_at
  }

  claim every seen in history {
    if found.size == 0 or seen.observed_at < found[0].delegation.observed_at {
      previous == seen.label
    } else {
      any change in found { covers(change, seen.observed_at) }
    }
  }

  claim every seen in history {
    every change in found {
      if covers(change, seen.observed_at) { change.delegation.label == seen.label }
    }
  }

  if history.size > 0 { spells_fit(history[1..], history[0].label) }
}
