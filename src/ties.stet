// Which of a zone's observations counts. The later one wins. At the same time the worse label wins,
// and then the last to arrive, which has the higher id.
//
// A post, a revision of the changes and a history each apply that rule, and all three are here. The
// migrations in src/database.stet can't share this code, so they have it too, in check_delegation,
// check_observation, check_change, create_label_change and the two indexes that are named below.
import sql { Row }
import server/db { Page, PageRequest, Tx }
import ./access { Observations }
import ./delegations { Delegation, Finding }
import ./labels { Label }
import ./observations { Observation }

// ## In memory

table severity(label: Label) -> Int {
  :secure   => 0
  :insecure => 1
  :bogus    => 2
}

// Whether an observation that has just arrived takes over from the one that labels its zone.
pub fn supersedes(new: Delegation, current: Delegation) -> Bool {
  claim if new.observed_at != current.observed_at {
    result == (new.observed_at > current.observed_at)
  }

  claim if new.observed_at == current.observed_at {
    result == (new.label == current.label or new.label == :bogus or current.label == :secure)
  }

  // The harm: an alarm is cleared by something that's no newer than it.
  claim if result and current.label == :bogus and new.label != :bogus {
    new.observed_at > current.observed_at
  }

  if new.observed_at != current.observed_at { return new.observed_at > current.observed_at }
  severity(new.label) >= severity(current.label)
}

// ## In SQL

// The two flags sort as `severity` does.
data Ranked is Row { observation: Observation, is_bogus: Bool, is_insecure: Bool }

// Postgres only uses the indexes if the flags are written just as they are there.
fn ranked(of_zone: sql.Rows<Observations>) -> sql.Rows<Ranked> {
  "select *, label = 'bogus' as is_bogus, label = 'insecure' as is_insecure from {of_zone}"
}

// Of some of one zone's observations, the one that counts at the earliest of their times, as if it
// were the only one. It's their first entry in the index observation_by_rank.
pub fn first_counted(edit tx: Tx, of_zone: sql.Rows<Observations>) -> Delegation? {
  counts = try tx.one<Finding>("""
    select id, zone, label, reason, explanation, registrar, parent_status, observed_at
    from {ranked(of_zone)} ranked
    order by observed_at, is_bogus desc, is_insecure desc, id desc limit 1
    """)
  counts.as_delegation()
}

// A page of one zone's observations, each of which wins over the next. So a history begins with the
// result's observation. It's the index observation_by_history, read backward.
pub fn history(of_zone: sql.Rows<Observations>, wanted: PageRequest) -> Page<Observation> {
  found = db.page<Ranked>(
    ranked(of_zone),
    "observed_at desc, is_bogus desc, is_insecure desc, id desc",
    wanted,
  )
  Page { items: found.items.map(row => row.observation), next: found.next }
}
