// Probes post observations, which are labelled as they arrive and never changed. Operators read
// them to see the evidence for a label.
import error
import json { Json }
import sql { Row }
import time
import server/db { Page, Tx }
import server/http { Created }
import server/owned
import server/row
import server/row_ids { Id }
import server/verbs { Verbs }
import ./access { Bearer, Observations, Operator, Probe }
import ./delegations { Finding }
import ./dnssec { Ds, Key }
import ./labels { Label, Reason, Verdict }
import ./names { ZoneName }
import ./ties

pub fn add_routes(edit router: http.Router<Bearer>) {
  // There's room for a DS set and a key set that each fill a DNS message, and time to compare them.
  router.with(http.Options { max_body: 256 << 10, cpu: 2s }, large => {
    large.change("POST /observations", add_observation)
  })

  router.read("GET /observations", list_observations)
  router.read("GET /observations/:id", show_observation)
}

type Registrar = Text where 1 <= it.char_count() <= 100

// No field has a default. A probe that left out `ds` would turn a bogus zone into an insecure one.
data NewObservation is Json {
  zone: ZoneName,
  observed_at: Moment,
  registrar: Registrar,
  parent_status: Label,
  ds: List<Ds>,
  keys: List<Key>,
}

pub data Observation is Json, Row {
  id: Id<Observations>,
  probe_id: Int,
  received_at: Moment,
  zone: ZoneName,
  observed_at: Moment,
  registrar: Text,
  parent_status: Label,
  ds: json.AsText<List<Ds>>,
  keys: json.AsText<List<Key>>,
  label: Label,
  reason: Reason,
  explanation: Text,
}

fn Observation.finding(self) -> Finding {
  Finding {
    id: @id.value,
    zone: @zone,
    label: @label,
    reason: @reason,
    explanation: @explanation,
    registrar: @registrar,
    parent_status: @parent_status,
    observed_at: @observed_at,
  }
}

// An observation from the future would stay the latest, and hide all that came after it.
const max_clock_skew = 5m

// A time before 2010 comes from a clock that was never set.
const earliest_time = time.parse("2010-01-01T00:00:00Z") else panic("it's a valid time")

fn add_observation(probe: Probe, edit tx: Tx, new: NewObservation) -> Created<Observation> {
  // What's stored is what was posted, with its own verdict. The reply shows the same.
  claim before db.Tx.insert<Observations, sql.Everyone, Observation>(_, _, stored) {
    is_as_posted(stored, new) and stored.probe_id == probe.account_id
  }

  claim before db.Tx.insert<Observations, sql.Everyone, Observation>(_, _, stored) {
    Verdict { label: stored.label, reason: stored.reason, explanation: stored.explanation }
      == labels.judge(stored.zone, stored.parent_status, stored.ds.value, stored.keys.value)
  }

  // The harm: a clock that was never set is believed. That's 2010-01-01T00:00:00Z.
  claim before db.Tx.insert<Observations, sql.Everyone, Observation>(_, _, stored) {
    stored.observed_at >= Moment.from_seconds(1_262_304_000)
  }

  claim if succeeds {
    any db.Tx.insert<Observations, sql.Everyone, Observation>(_, _, stored) returned _ {
      stored == result.value
    }
  }

  if new.observed_at > Clock.now() + max_clock_skew {
    fail error.with_field(error.bad_request("observed_at is in the future"), "observed_at")
  }

  if new.observed_at < earliest_time {
    fail error.with_field(
      error.bad_request("observed_at is before 2010, so check the probe's clock"),
      "observed_at",
    )
  }

  verdict = labels.judge(new.zone, new.parent_status, new.ds, new.keys)
  rows = access.hold_token_to_add_observations(probe, edit tx)
  arrival = row.required(
    tx.execute_one<Arrival>("select nextval('observation_id_seq') as id, now() as received_at")
  )
  added = Observation {
    id: arrival.id,
    probe_id: probe.account_id,
    received_at: arrival.received_at,
    zone: new.zone,
    observed_at: new.observed_at,
    registrar: new.registrar,
    parent_status: new.parent_status,
    ds: json.AsText(new.ds),
    keys: json.AsText(new.keys),
    label: verdict.label,
    reason: verdict.reason,
    explanation: verdict.explanation,
  }

  tx.insert(rows, added)
  delegations.note_observation(probe, edit tx, added.finding().as_delegation())
  Created(added)
}

// The columns that the database chooses are asked for first, so that the row can be written as a
// record. A claim can see a record's fields, but not which column a statement puts a value in.
data Arrival is Row { id: Id<Observations>, received_at: Moment }

spec fn is_as_posted(stored: Observation, posted: NewObservation) -> Bool {
  stored.zone == posted.zone
    and stored.observed_at == posted.observed_at
    and stored.registrar == posted.registrar
    and stored.parent_status == posted.parent_status
    and stored.ds.value == posted.ds
    and stored.keys.value == posted.keys
}

data OfZone is http.Query { zone: ZoneName }

fn list_observations(
  operator: Operator,
  of: OfZone,
  paging: owned.Wanted<20>,
) -> Page<Observation> {
  ties.history(access.observations(operator).where("zone = {of.zone}"), paging.page())
}

fn show_observation(operator: Operator, id: Id<Observations>) -> Observation {
  error.found(db.find<Observation>(access.observations(operator), id))
}
