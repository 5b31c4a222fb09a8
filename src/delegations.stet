// Each zone's current state, which is a copy of part of its latest observation. There's one row for
// each zone, so no filter can give a zone two labels.
import json { Json }
import sql { Row }
import server/db { Tx }
import ./access { Delegations, Probe }
import ./labels { Label, Reason }
import ./names { ZoneName }

pub data Delegation is Json, Row {
  zone: ZoneName,
  label: Label,
  reason: Reason,
  explanation: Text,
  registrar: Text,
  parent_status: Label,
  observed_at: Moment,
  observation_id: Int,
}

data Stored { tree_key: Text, delegation: Delegation }
Stored is Row { keyed_by = ["tree_key"] }

// Whether an observation that has just arrived takes over from the one that labels its zone.
fn supersedes(new: Delegation, current: Delegation) -> Bool {
  claim if new.observed_at != current.observed_at {
    result == (new.observed_at > current.observed_at)
  }

  claim if new.observed_at == current.observed_at {
    result == (new.label == current.label or new.label == :bogus or current.label == :secure)
  }

  // The harm: an alarm is cleared by something that's no newer than it.
  claim if result and current.label == :bogus and new.label != :bogus {
    new.observed_at > current.observed_at
  }

  if new.observed_at != current.observed_at { return new.observed_at > current.observed_at }
  Int(new.label) >= Int(current.label)
}

// Transactions are serializable, so of two that race for a zone, one runs again and sees the other.
pub fn note_observation(probe: Probe, edit tx: Tx, take new: Delegation) {
  // A zone's row is filed under its own key, or a filter on its suffix would miss it. The database
  // sees that the key then stays the same.
  claim before db.Tx.insert<Delegations, sql.Everyone, Stored>(_, _, first) {
    first.tree_key == first.delegation.zone.tree_key()
  }

  rows = access.delegations_to_update(probe)
  stored = Stored { tree_key: new.zone.tree_key(), delegation: new }
  current = tx.find_for_update<Stored>(rows, stored.tree_key) else return tx.insert(rows, stored)
  if supersedes(stored.delegation, current.delegation) { tx.save(rows, current, stored) }
}
