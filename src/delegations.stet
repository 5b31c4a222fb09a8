// Each zone's current state, which is a copy of parts of its latest observation and its last
// change. There's one row for each zone, so no filter can give a zone two labels.
import json { Json }
import sql { Row }
import server/db { Tx }
import ./access { Delegations, Probe }
import ./changes
import ./labels { Label, Reason }
import ./names { ZoneName }
import ./ties

pub data Delegation is Row {
  zone: ZoneName,
  label: Label,
  reason: Reason,
  explanation: Text,
  registrar: Text,
  parent_status: Label,
  observed_at: Moment,
  observation_id: Int,
  label_since: Moment,
  previous_label: Label?,
}

pub Delegation is Json { writes_null = true }

// The parts of an observation that a result shows. They can be read without its records.
pub data Finding is Row {
  id: Int,
  zone: ZoneName,
  label: Label,
  reason: Reason,
  explanation: Text,
  registrar: Text,
  parent_status: Label,
  observed_at: Moment,
}

// The result that it would give if it were its zone's only observation.
pub fn Finding.as_delegation(take self) -> Delegation {
  Delegation {
    zone: take @zone,
    label: @label,
    reason: @reason,
    explanation: take @explanation,
    registrar: take @registrar,
    parent_status: @parent_status,
    observed_at: @observed_at,
    observation_id: @id,
    label_since: @observed_at,
    previous_label: none,
  }
}

data Stored { tree_key: Text, delegation: Delegation }
Stored is Row { keyed_by = ["tree_key"] }

// Transactions are serializable, so of two that race for a zone, one runs again and sees the other.
pub fn note_observation(probe: Probe, edit tx: Tx, take new: Delegation) {
  // A zone's row is filed under its own key, or a filter on its suffix would miss it. The database
  // sees that the key then stays the same.
  claim before db.Tx.insert<Delegations, sql.Everyone, Stored>(_, _, first) {
    first.tree_key == first.delegation.zone.tree_key()
  }

  rows = access.delegations_once_token_is_held(probe)
  tree_key = new.zone.tree_key()
  stored = tx.find_for_update<Stored>(rows, tree_key) else {
    // The row that was looked for goes first, so the loser of a race runs again and doesn't
    // get 409.
    tx.insert(rows, Stored { tree_key, delegation: new })
    return changes.note_first(probe, edit tx, new)
  }

  // Most observations only confirm their zone's label, and so have no need of its history.
  current = stored.delegation
  confirms = new.observed_at > current.observed_at and new.label == current.label
  last_change = if confirms {
    none
  } else {
    changes.revise(probe, edit tx, new.zone, new.observed_at)
  }

  delegation = updated(current, new, last_change?.delegation else current)
  tx.save(rows, stored, Stored { tree_key, delegation })
}

// A zone's result once `new` has arrived, where `since` has its last change.
fn updated(current: Delegation, new: Delegation, since: Delegation) -> Delegation {
  latest = if ties.supersedes(new, current) { new } else { current }
  Delegation { ..latest, label_since: since.label_since, previous_label: since.previous_label }
}
